// Returns how many times a hoof struck.
fn ride(edit horse: Horse, field: Field, to: Vec2, seconds: Int, pace: Pace = :trot) -> Int {
  var hoofbeats = 0
  for _ in 0..seconds * 30 {
    if horse.step(field, to, pace, 1.0 / 30.0) { hoofbeats += 1 }
  }

  hoofbeats
}

test "the horse goes where it's led, and then stands and grazes" {
  var horse = Horse { at: vec2(60, 40) }
  goal = each(vec2(90, 55), vec2(35, 40), vec2(60, 46))
  expect ride(edit horse, Field(1.8), goal, 14) > 0
  expect (horse.at - goal).length() < 3
  expect ride(edit horse, Field(1.8), goal, 5) == 0 and horse.grazing > 0.9
}

test "urging it on turns a trot into a canter" {
  var horse = Horse { at: vec2(30, 50) }
  _ = ride(edit horse, Field(1.8), vec2(115, 50), 3)
  expect horse.speed.is_near(7.5, 0.1)
  _ = ride(edit horse, Field(1.8), vec2(115, 50), 3, pace: :canter)
  expect horse.speed.is_near(14, 0.1)
}

test "it finds its way past each barn from every side, in a meadow of any shape" {
  field = Field(each(0.4, 0.55, 1, 1.8, 3, 8.8))
  (yard, outward) = (field.yard(each(0..barn_count)), direction(F32(each(0..25)) * 0.25))
  goal = field.within_reach(yard - outward * 20)
  var horse = Horse { at: field.within_reach(yard + outward * 20) }
  for _ in 0..30 {
    _ = ride(edit horse, field, goal, 1)
    expect (horse.at - yard).length() > yard_radius - 0.01
  }

  expect (horse.at - goal).length() < 3
}

test "it pulls up from a canter without overshooting and turning back" {
  var horse = Horse { at: vec2(30, 50) }
  _ = ride(edit horse, Field(1.8), vec2(90, 50), 12, pace: :canter)
  expect 87 < horse.at.x < 90 and horse.heading.x > 0.99
}
