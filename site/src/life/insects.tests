const wide_field = Field(1.8)

fn kicked(speed: F32, times: Int = 1) -> Insects {
  var rng = random.new(1)
  var insects = new(wide_field, edit rng)
  for _ in 0..times {
    kick_up(
      edit insects,
      wide_field,
      Horse { at: vec2(60, 40), speed },
      edit rng,
      is_raining: false,
    )
  }

  insects
}

test "a hoofbeat puts up insects around the horse, and a harder one puts up more" {
  expect 10 < kicked(5).air.size < kicked(14).air.size / 2
  expect kicked(5).air.all((_, midge) => (midge.at - vec2(60, 40)).length() < 7)
}

test "riding on one spot runs out of insects" {
  expect kicked(7, times: 40).grass[wide_field.patch_at(vec2(60, 40))] == 0
  expect kicked(7, times: 40).air.size < kicked(7).air.size * 8
}

test "insects that nobody catches dance for a while, and then all go back to the grass" {
  var insects = kicked(14, times: 5)
  flushed = insects.air.size
  for _ in 0..8 * 30 { fly(edit insects, wide_field, 1.0 / 30.0, is_raining: false) }
  expect insects.air.size == flushed
  for _ in 0..40 * 30 { fly(edit insects, wide_field, 1.0 / 30.0, is_raining: false) }
  expect insects.census().in_grass == insects.hatched
}

test "as many insects hatch as have been eaten, and they fill the grass that was emptied" {
  var insects = kicked(7, times: 40), rng = random.new(2)
  at_first = insects.hatched
  hatch_for_a_second(edit insects, wide_field, edit rng)
  expect insects.hatched == at_first

  for id in insects.air.keys() {
    expect insects.snap_up(0, id) and insects.deliver(0) is not none
  }

  for _ in 0..2000 { hatch_for_a_second(edit insects, wide_field, edit rng) }
  expect at_first - 30 < insects.census().in_grass <= at_first
  expect insects.grass[wide_field.patch_at(vec2(60, 40))] >= 8
}

test "a tired insect lands in the patch that's under it" {
  var insects = kicked(0), rng = random.new(1)
  (patch, before) = (wide_field.patch_at(vec2(30, 20)), insects.grass)
  place = wide_field.middle_of(patch)
  insects.flush(0, Midge { ..Midge(place, place, edit rng), stamina: 0.01 })
  fly(edit insects, wide_field, 1.0 / 60.0, is_raining: false)
  expect insects.air.is_empty() and insects.grass[patch] == before[patch] + 1
}

test "an insect that finds no room to land sets off again from down in the grass" {
  var insects = kicked(0), rng = random.new(1)
  patch = wide_field.patch_at(vec2(30, 20))
  for _ in 0..patch_capacity { insects.hatch(patch) }
  place = wide_field.middle_of(patch)
  insects.flush(0, Midge { ..Midge(place, place, edit rng), age: 10, stamina: 10.01 })
  for _ in 0..2 { fly(edit insects, wide_field, 1.0 / 60.0, is_raining: false) }
  expect insects.air.values()[0].height() < 0.1
}

test "every insect rises from the grass and sinks back to it smoothly, however crowded it is" (
  seed: u8,
  stock: Stock,
  dry_steps: u8,
  is_showery: Bool,
) {
  var insects = kicked(0), rng = random.new(seed)
  for patch in 0..patch_count {
    for _ in insects.grass[patch]..stock { insects.hatch(patch) }
  }

  kick_up(
    edit insects,
    wide_field,
    Horse { at: vec2(60, 40), speed: 1 },
    edit rng,
    is_raining: is_showery and dry_steps == 0,
  )
  expect insects.air.all((_, midge) => midge.height() == 0)
  for step in 0..25 * 60 {
    before = insects.air
    fly(edit insects, wide_field, 1.0 / 60.0, is_raining: is_showery and step >= Int(dry_steps) * 4)
    for id, midge in before {
      expect (insects.air.get(id)?.height() else 0).is_near(midge.height(), 0.06)
    }
  }
}

test "insects hatch everywhere but in the barnyards" {
  var rng = random.new(1)
  var insects: Insects =
    FoodChain.new(List.filled(patch_count, 0), List.filled(nest_count, Nest(0)))
  for _ in 0..300 { hatch_for_a_second(edit insects, wide_field, edit rng) }
  for patch, stock in insects.grass {
    is_in_a_yard =
      [0, 1, 2].any(barn => (wide_field.middle_of(patch) - wide_field.yard(barn)).length() < 8.5)
    expect (stock == 0) == is_in_a_yard
  }
}

// Flies for three seconds, in which each insect has to land, or find no room and rise again.
fn expect_all_try_to_land(edit insects: Insects, rainy_steps: Int) {
  var yet_to_try = insects.air.keys()
  expect yet_to_try.size > 100
  for step in 0..180 {
    fly(edit insects, wide_field, 1.0 / 60.0, is_raining: step < rainy_steps)
    yet_to_try.retain(id => insects.air.get(id) is some(midge) and not midge.is_tired())
  }

  expect yet_to_try.is_empty()
}

test "an insect that's up when the rain starts tries to land within three seconds" {
  var insects = kicked(14, times: 5)
  for _ in 0..each(0, 20, 300, 530) { fly(edit insects, wide_field, 1.0 / 60.0, is_raining: false) }
  expect_all_try_to_land(edit insects, 180)
}

test "one that rises in the rain tries within three seconds too, even if the rain then stops" {
  var insects = kicked(0), rng = random.new(1)
  kick_up(
    edit insects,
    wide_field,
    Horse { at: vec2(60, 40), speed: 14 },
    edit rng,
    is_raining: true,
  )
  expect_all_try_to_land(edit insects, each(1, 180))
}

test "in the rain, insects stay half as high, and keep by the hooves of a horse that trots on" (
  seed: u8,
) {
  var insects = kicked(0), rng = random.new(seed)
  kick_up(
    edit insects,
    wide_field,
    Horse { at: vec2(60, 40), speed: 7.5 },
    edit rng,
    is_raining: true,
  )
  for step in 0..70 {
    fly(edit insects, wide_field, 1.0 / 60.0, is_raining: true)
    midges = insects.air.values()
    expect midges.all(midge => midge.height() * midge.ceiling <= 0.6)
    hooves = vec2(60 + F32(step) / 60 * 7.5, 40)
    expect midges.all(midge => (midge.at - hooves).length() < 16)
    expect midges.count(midge => (midge.at - hooves).length() < 10) > midges.size * 8 / 10
  }
}

test "one that finds no room in the rain tries elsewhere, until it has landed" {
  var insects = kicked(0), rng = random.new(1)
  place = vec2(30, 20)
  for patch in 0..patch_count {
    if (wide_field.middle_of(patch) - place).length() > 3 { continue }
    for _ in 0..patch_capacity { insects.hatch(patch) }
  }

  insects.flush(0, Midge.in_rain(place, Vec2.zero(), edit rng))
  for _ in 0..3 * 60 { fly(edit insects, wide_field, 1.0 / 60.0, is_raining: true) }
  expect insects.air.size == 1
  for _ in 0..9 * 60 { fly(edit insects, wide_field, 1.0 / 60.0, is_raining: true) }
  expect insects.census().in_grass == insects.hatched
}
