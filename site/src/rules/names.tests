test "titles, particles and suffixes are told from the name" {
  expect read("Dr. Anna M. van der Berg, Jr.")
    == Name { title: "dr", given: ["Anna", "M."], surname: "van der Berg", suffix: "Jr." }
  expect read("García Márquez, Gabriel")
    == Name { title: "", given: ["Gabriel"], surname: "García Márquez", suffix: "" }
  expect read("Al Reyes").given == ["Al"]
  expect read("Mrs Judge") == Name { title: "mrs", given: [], surname: "Judge", suffix: "" }
}

test "anything can be read as a name" (written: Text) { _ = read(written) }
