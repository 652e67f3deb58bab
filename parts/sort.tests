test "any list ends up as std's sort would leave it" (items: List<Int>) {
  var sorted = copy items
  sort_in_place(edit sorted, (a, b) => a < b)
  expect sorted == items.sorted()
}
