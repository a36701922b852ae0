test "each loss is cut to what the earlier ones left, and a gain is never cut" {
  var water: Number = 10
  expect take_from(edit water, [4, -3, 5]) == [4, -3, 5] and water == 1
  expect take_from(edit water, [4, 2, -3]) == [1, 0, -3] and water == 0
}
