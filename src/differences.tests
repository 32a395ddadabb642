test "a difference in pointers names the lowest position that only one side has" {
  expect first_lone_number([0, 8], [0, 16]) == (8, true)
  expect first_lone_number([0, 16], [0, 8, 16]) == (8, false)
  expect first_lone_number([0, 8], [0]) == (8, true)
  expect first_lone_number([], [24]) == (24, false)
}
