import ./setup { reviewed, sent }

test "a document's dates show their order, or leave it open" {
  expect evidence(Prose("3/4/2021 and 3/25/2021"))
    == Evidence { shown: :month_first, example: "3/4/2021" }
  expect evidence(Prose("25/3/2021, 3/25/2021 and 3/4/2021")).shown is none
  expect evidence(Prose("4/4/2021 and 2021-03-04")) == Evidence { shown: none, example: none }
}

test "a date such as 25.3.21 doesn't settle the order for the others" {
  document = "Seen 25.3.21 and 12.3.21."
  expect sent(document) is none
  expect sent(document, order: :day_first) == "Seen [30.1.20] and [17.1.20]."
  expect sent(document, order: :month_first) == "Seen [1.30.20] and [10.9.20]."
  expect sent("Seen 25.3.21.") == "Seen [30.1.20]."
  expect reviewed("25.3.21, 03/25/2021 and 12.3.21").order == :month_first
  for settling in ["25.03.21", "25.3.2021", "25/3/21"] {
    expect reviewed("{settling} and 12.3.21").order == :day_first
  }
}
