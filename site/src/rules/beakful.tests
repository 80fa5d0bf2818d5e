test "two insects are enough beside the barn, but it takes twelve from across the meadow" {
  expect [wanted_load(5), wanted_load(45), wanted_load(90), wanted_load(500)] == [2, 7, 12, 12]
}

test "when the insects run out, a distant nester keeps trying for longer" {
  expect not is_worth_the_flight(3, 20, 5) and is_worth_the_flight(3, 20, 6)
  expect not is_worth_the_flight(3, 60, 12) and is_worth_the_flight(3, 60, 13)
}
