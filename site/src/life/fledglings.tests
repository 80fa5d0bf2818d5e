const wide_field = Field(1.8)

fn welcome_many(edit young: Fledglings, count: Int) {
  var rng = random.new(1)
  for k in 0..count { young.welcome(k % barn_count, wide_field, edit rng) }
  for _ in 0..40 * 60 { young.step(wide_field, 1.0 / 60.0) }
}

test "each fledgling finds a perch of its own, and one too many sends the flock south" {
  var young = Fledglings()
  welcome_many(edit young, 270)
  expect young.birds.all(bird => bird.is_sitting() and bird.flight.at.y == 0 and bird.height > 5)
  expect Set.of(young.birds.map(bird => bird.perch)).size == 270

  welcome_many(edit young, 1)
  expect young.birds.size == 1 and young.birds[0].is_sitting()
  expect young.raised == [91, 90, 90]
}

test "the flock is seen to leave, and no bird vanishes until it's past the edge" {
  var young = Fledglings(), rng = random.new(1)
  welcome_many(edit young, 270)
  young.welcome(0, wide_field, edit rng)
  for _ in 0..40 * 60 {
    in_view = young.birds.count(bird => bird.flight.at.x < wide_field.size.x)
    young.step(wide_field, 1.0 / 60.0)
    expect young.birds.size >= in_view
  }

  expect young.birds.size == 1
}
