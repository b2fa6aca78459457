import ./casts { cast_with }

test "a former label still keeps two labels from reading as it" {
  cast = cast_with("Heir", [("Email 1", 0), ("Son and Heir", 0)]) else panic("it's refused")
  expect labels_of(cast, [1, 2]) == "Son + Heir"
}
