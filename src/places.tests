test "any name can be tidied, and is then the same place" (name: PlaceName) {
  expect named(named(name).name) == named(name)
}

test "unusual spaces are tidied too" {
  expect named("\u{a0}New\u{3000}York\n") == Place { name: "New York", key: "new york" }
}
