test "titles, particles and suffixes are told from the name" {
  expect read("Dr. Anna M. van der Berg, Jr.")
    == Name { title: "dr", given: ["Anna", "M."], surname: "van der Berg", suffix: "Jr." }
  expect read("García Márquez, Gabriel")
    == Name { title: "", given: ["Gabriel"], surname: "García Márquez", suffix: "" }
  expect read("Al Reyes").given == ["Al"]
  expect read("Mrs Judge") == Name { title: "mrs", given: [], surname: "Judge", suffix: "" }
}

test "a suffix is found in either half of a reversed name" {
  for written in ["Smith Jr., John", "Smith, John Jr.", "Smith, John, Jr."] {
    expect read(written) == Name { title: "", given: ["John"], surname: "Smith", suffix: "Jr." }
  }
}

test "a missing space after a full stop doesn't change the surname" {
  expect read("Dr.Smith") == Name { title: "dr", given: [], surname: "Smith", suffix: "" }
  expect read("J.R.Smith Ph.D")
    == Name { title: "", given: ["J.R."], surname: "Smith", suffix: "Ph.D" }
}

test "anything can be read as a name" (written: Text) { _ = read(written) }
