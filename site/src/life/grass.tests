// How hatching and creeping keep the grass stocked, and undo a horse's tracks.
import random
import shading { vec2 }
import ./creepers { expect_recovered }
import ./field { Field }
import ./insects { natural_stock }
import ./meadow { Meadow, run_for, stand_for }

// The patches that have under half their usual insects.
fn trodden_patches(meadow: Meadow) -> List<Int> {
  List
    .filled_by(4096, patch => patch)
    .filter(patch => meadow.insects.grass[patch] * 2 < natural_stock(meadow.field, patch))
}

test "through a whole day, hatching keeps up with what's eaten, and never gets ahead of it" {
  set_time_limit(5m)
  var meadow = Meadow(Field(1.8), 1)
  at_first = meadow.insects.grass.sum()
  for _ in 0..600 {
    run_for(edit meadow, 1)
    census = meadow.insects.census()
    expect at_first * 98 / 100 < census.in_grass + census.in_air + census.in_beaks <= at_first
  }

  expect meadow.insects.census().eaten > at_first / 2
}

test "one canter's track still shows after 20 seconds, and has gone after three minutes" {
  set_time_limit(2m)
  var meadow = Meadow(Field(1.94), each(1..=3))
  meadow.reins.lead(vec2(100, 48), :canter)
  run_for(edit meadow, 7)
  track = trodden_patches(meadow)
  stand_for(edit meadow, 20)
  expect track.size > 300
    and trodden_patches(meadow).count(patch => track.has(patch)) > track.size / 3
  stand_for(edit meadow, 160)
  expect_recovered(meadow.insects, meadow.creepers, meadow.field)
}

test "insects creep out of the yards and back to old tracks while the horse is still moving" {
  set_time_limit(2m)
  var meadow = Meadow(Field(1.94), 1)
  for _ in 0..7 {
    run_for(edit meadow, 60)
    in_yards = List
      .filled_by(4096, patch => patch)
      .filter(patch => natural_stock(meadow.field, patch) == 0)
      .sum(patch => meadow.insects.grass[patch])
    expect meadow.horse.speed > 1 and in_yards < 700 and trodden_patches(meadow).size < 700
  }
}

test "three minutes' rest undoes a ride of ten minutes, or of an hour" {
  set_time_limit(10m)
  var meadow = Meadow(Field(1.94), 1)
  run_for(edit meadow, each(600, 3600))
  stand_for(edit meadow, 180)
  expect_recovered(meadow.insects, meadow.creepers, meadow.field)
}

test "three minutes' rest undoes a random ride in which the meadow keeps changing shape" {
  set_time_limit(5m)
  seed = each(1..=8)
  var meadow = Meadow(Field(1.94), seed), rng = random.new(seed)
  for _ in 0..6 {
    (x, y) = rng.float32_pair()
    meadow.reshape(Field(0.4 + F32(rng.float()).powi(2) * 8))
    meadow.reins.lead(vec2(x, y) * meadow.field.size, if rng.chance(0.5) { :canter } else { :trot })
    run_for(edit meadow, 8)
  }

  stand_for(edit meadow, 180)
  expect_recovered(meadow.insects, meadow.creepers, meadow.field)
}
