test "the driver reaches the finish on the branch that was asked for" {
  expect race(:left, (_, _) => {}).stretch == 1
  expect race(:right, (_, _) => {}).stretch == 2
}
