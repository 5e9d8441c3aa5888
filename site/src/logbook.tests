test "lanes are listed as they would be in a sentence" {
  expect either_of([1]) == "B"
  expect either_of([0, 2]) == "A or C"
  expect either_of([1, 2, 5]) == "B, C or F"
}
