import ./midge { Midge }

const wide_field = Field(1.8)

const still_air = Outlook {
  field: wide_field,
  horse: Horse { at: vec2(60, 40) },
  airborne: [],
  is_roosting_time: false,
  is_raining: false,
  called_nest: none,
}

// Each of these birds has `load` insects in its beak, and there are none left in the air.
fn after_catching(load: Int, birds: [SwallowId]) -> Insects {
  var rng = random.new(1)
  var chain = insects.new(wide_field, edit rng)
  for k, id in birds {
    place = vec2(60, F32(30 + k * 5))
    for _ in 0..load {
      chain.flush(wide_field.patch_at(place), Midge(place, place, edit rng))
    }

    for insect in chain.air.keys() { expect chain.snap_up(id, insect) }
  }

  chain
}

// A bird that's this many meters from its barn, and is about to look around.
fn hunter(id: SwallowId, meters: F32, seconds_since_catch: F32 = 0) -> Swallow {
  door = wide_field.door(id / 72)
  heading = (wide_field.size / 2 - door).normalize_or_zero()
  flight = Flight { at: door + heading * meters, heading, speed: 12 }
  Swallow { id, flight, pace: 1, pause: 0, errand: :searching, seconds_since_catch }
}

fn turns_for_home(take bird: Swallow, load: Int) -> Bool {
  var chain = after_catching(load, [bird.id]), rng = random.new(1)
  bird.step(edit chain, still_air, edit rng, 1.0 / 60.0)
  bird.errand == :homing
}

test "a bird weighs its load against the distance to its own barn" {
  id = each(0, 71, 72, 143, 144, 215)
  expect not turns_for_home(hunter(id, 20), 3) and turns_for_home(hunter(id, 20), 4)
  expect not turns_for_home(hunter(id, 60), 7) and turns_for_home(hunter(id, 60), 8)
}

test "a bird that catches nothing more gives up, and sooner if it's near home" {
  id = each(0, 100, 215)
  expect not turns_for_home(hunter(id, 20, 5.9), 3) and turns_for_home(hunter(id, 20, 6), 3)
  expect not turns_for_home(hunter(id, 60, 12.9), 3) and turns_for_home(hunter(id, 60, 13), 3)
  expect not turns_for_home(hunter(id, 80, 39.9), 1) and turns_for_home(hunter(id, 80, 40), 1)
  expect not turns_for_home(hunter(id, 20, 100_000), 0)
}

test "even one insect gets to a chick within a minute, and the mate's stays in its beak" (
  id: SwallowId,
  seed: u8,
) {
  mate = if id % 2 == 0 { id + 1 } else { id - 1 }
  var bird = hunter(id, 40), chain = after_catching(1, [id, mate]), rng = random.new(seed)
  for _ in 0..60 * 60 { bird.step(edit chain, still_air, edit rng, 1.0 / 60.0) }
  expect (chain.beaks[id], chain.beaks[mate], chain.nests[id / 2].eaten) == (0, 1, 1)
}

test "time at the nest doesn't count against the next hunt" {
  var bird = Swallow { ..hunter(0, 0, 500), errand: :at_nest(none) }
  var chain = after_catching(0, []), rng = random.new(1)
  bird.step(edit chain, still_air, edit rng, 1.0 / 60.0)
  expect bird.errand == :searching and bird.seconds_since_catch == 0
}

// A bird that's flying east after the only insect in the air, which is `offset` away from it.
fn mid_chase(offset: Vec2, velocity: Vec2) -> (Swallow, Insects) {
  var chain = after_catching(0, []), rng = random.new(1)
  flight = Flight { at: vec2(60, 40), heading: vec2(1, 0), speed: 12.5 }
  place = flight.at + offset
  chain.flush(wide_field.patch_at(place), Midge { ..Midge(place, place, edit rng), velocity })
  (Swallow { id: 0, flight, pace: 1, pause: 0, errand: :chasing(chain.air.keys()[0]) }, chain)
}

test "a bird steers for where its insect will be, and not for where it is" {
  side: F32 = each(-1, 1)
  var (bird, chain) = mid_chase(vec2(12, -side), vec2(0, side * 4))
  var rng = random.new(1)
  bird.step(edit chain, still_air, edit rng, 1.0 / 60.0)
  expect bird.flight.heading.y * side > 0 and bird.errand is :chasing(_)
}

test "a swoop comes down to hoof height, and ends a meter from the insect" (seed: u8) {
  var (bird, chain) = mid_chase(vec2(20, 0), Vec2.zero())
  var rng = random.new(seed)
  while bird.errand is :chasing(_) { bird.step(edit chain, still_air, edit rng, 1.0 / 60.0) }
  expect 79 < bird.flight.at.x < 79.25 and bird.height.is_near(hoof_height, 0.1)
}

test "a bird goes for an insect that's 23 m off, and doesn't see one at 25" {
  (meters, way) = (each(23, 25), each(vec2(1, 0), vec2(0, 1), vec2(-1, 0)))
  var (bird, chain) = mid_chase(way * F32(meters), Vec2.zero())
  var rng = random.new(1)
  bird.errand = :searching
  outlook = Outlook { ..still_air, airborne: chain.air.keys() }
  bird.step(edit chain, outlook, edit rng, 1.0 / 60.0)
  expect (bird.errand is :chasing(_)) == (meters == 23)
}
