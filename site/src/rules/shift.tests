test "a shift changes the month, and differs from the one before" (roll: Size, day: u16) {
  shift = pick(roll)
  date = Date.from_day_number(day)
  expect shift.apply(date).month != date.month
  expect pick(roll, previous: shift) != shift
}

test "a shift counts leap days" {
  date = Date { year: 2021, month: 3, day: 9 }
  expect Shift { weeks: 60 }.apply(date) == Date { year: 2020, month: 1, day: 14 }
}
