// Nothing else gives it a list that's out of order.
test "it sorts as the standard sort does" (items: List<u32>) {
  var result = copy items
  sort(edit result, (a, b) => a < b)
  expect result == items.sorted()
}
