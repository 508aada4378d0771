test "sorting in halves is sorting" (given: List<Int>) {
  var keys = copy given
  sort_in_halves(edit keys, shortest: 1)
  expect keys == given.sorted()
}
