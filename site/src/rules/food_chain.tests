// In the order that the page shows them.
pub fn four_counts(census: Census) -> [Int; 4] {
  [census.in_grass, census.in_air, census.in_beaks, census.eaten]
}

// Every patch has one insect, and an insect's body is just its name.
fn thin_meadow(head_start: Size = 0) -> FoodChain<Text> {
  FoodChain.new(List.filled(patch_count, 1), List.filled(nest_count, Nest(head_start)))
}

test "an insect goes from the grass, through the air and a beak, to a chick" {
  var chain = thin_meadow()
  chain.flush(7, "gnat")
  expect chain.census() == Census { in_grass: 4095, in_air: 1 }
  expect chain.snap_up(5, 0)
  expect chain.census() == Census { in_grass: 4095, in_beaks: 1 }
  expect chain.deliver(5) == 0
  expect chain.census() == Census { in_grass: 4095, eaten: 1 }
  expect chain.nests[2].eaten == 1
}

test "when two swallows snap at one insect, only the first gets it" {
  var chain = thin_meadow()
  chain.flush(7, "gnat")
  expect chain.snap_up(5, 0)
  expect not chain.snap_up(6, 0)
  chain.settle(0, 7)
  expect chain.census() == Census { in_grass: 4095, in_beaks: 1 }
}

test "a swallow keeps its beakful until the next brood hatches" {
  var chain = thin_meadow(head_start: nest.full_growth)
  chain.flush(7, "gnat")
  expect chain.snap_up(0, 0)
  for _ in 0..4 { expect chain.age_nest(0) }
  expect chain.deliver(0) is none
  for _ in 0..12 { expect not chain.age_nest(0) }
  expect chain.deliver(0) == 0
}

test "an insect creeps next door, unless there's none to go or no room for it" {
  var chain = thin_meadow()
  chain.creep(7, 8)
  expect chain.grass[6..10] == [1, 0, 2, 1]
  chain.creep(7, 6)
  for _ in 0..patch_capacity { chain.hatch(9) }
  chain.creep(8, 9)
  expect chain.grass[6..10] == [1, 0, 2, 20]
}
