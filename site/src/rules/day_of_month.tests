import ./setup { sent }

test "a day's ending may have come loose from it" {
  for day in ["9 th ", "9\nth\n", "9\r\nth "] {
    expect sent("She fell on {day}March 2021 and was seen on 12 March 2021.")
      == "She fell on [14th January 2020] and was seen on [17 January 2020]."
  }
}
