// The helpers for every test of a whole meadow, and then its tests of the rider and of changes of
// shape. The helpers are here since only this file may set a Meadow's fields. The other subjects
// are in hunt.tests, broods.tests, grass.tests, showers.tests and whistle.tests.
import shading { Vec2, direction }
import ../report
import ../rules/food_chain
import ./midge { Midge }

// ## Passing time

pub fn run_for(edit meadow: Meadow, seconds: Int) {
  for _ in 0..seconds * steps_per_second { meadow.step() }
}

// Here and below, a second is counted from the first sunrise, which is 90 before a meadow begins.
pub fn run_until(edit meadow: Meadow, second: Int) {
  while meadow.steps < (second - 90) * steps_per_second { meadow.step() }
}

// Nothing else moves.
pub fn set_clock(edit meadow: Meadow, steps_since_sunrise: Int) {
  meadow.steps = steps_since_sunrise - 90 * steps_per_second
}

// ## Riding

// The rider doesn't take over while the reins are held like this.
pub fn hold_still(edit meadow: Meadow) { meadow.reins.lead(meadow.horse.at, :canter) }

pub fn stand_for(edit meadow: Meadow, seconds: Int) {
  hold_still(edit meadow)
  run_for(edit meadow, seconds)
}

// `route` gives the horse's goal at each step. `watch` is shown each bird before and after each
// one.
pub fn trot_along(
  edit meadow: Meadow,
  seconds: Int,
  route: fn(F32) -> Vec2,
  watch: fn(Swallow, Swallow, Insects),
) {
  for step in 0..seconds * steps_per_second {
    before = meadow.swallows
    meadow.reins.lead(route(F32(step)), :trot)
    meadow.step()
    for id, bird in meadow.swallows { watch(before[id], bird, meadow.insects) }
  }
}

// Leads the horse around an oval of 64 by 36 m, at a trot, for one step.
pub fn step_around_oval(edit meadow: Meadow) {
  (middle, radii) = (meadow.field.size * vec2(0.5, 0.6), vec2(32, 18))
  around = ((meadow.horse.at - middle) / radii).normalize_or_zero()
  meadow.reins.lead(middle + around.rotate(direction(0.6)) * radii * 1.08, :trot)
  meadow.step()
}

// ## Setting a scene

// It's this second of the first day, the horse is held still, and every nest is like this one.
pub fn meadow_of(home: Nest, second: Int) -> Meadow {
  var meadow = Meadow(Field(1.8), 1)
  meadow.insects = food_chain.FoodChain.new(meadow.insects.grass, List.filled(nest_count, home))
  set_clock(edit meadow, second * steps_per_second)
  hold_still(edit meadow)
  meadow
}

// This is for a test to change.
pub fn bird_in(edit meadow: Meadow, id: Int) -> edit Swallow { meadow.swallows[id] }

pub fn fill_beak(edit meadow: Meadow, id: Int, load: Int) {
  for patch in 0..load {
    meadow.insects.flush(patch, Midge(Vec2.zero(), Vec2.zero(), edit meadow.rng))
  }

  for insect in meadow.insects.air.keys() { expect meadow.insects.snap_up(id, insect) }
}

// The bird is this far out, has just caught the last of this load, and is about to look around.
pub fn send_out(edit meadow: Meadow, id: Int, load: Int, meters: F32 = 60) {
  fill_beak(edit meadow, id, load)
  meadow.swallows[id].flight.at += vec2(meters, 0)
  (meadow.swallows[id].errand, meadow.swallows[id].pause) = (:searching, 0)
}

// The bird is chasing the only insect that's in the air, which is within its reach.
pub fn put_in_reach(edit meadow: Meadow, id: Int) {
  place = meadow.swallows[id].flight.at + vec2(0, 0.5)
  meadow.insects.flush(0, Midge(place, place, edit meadow.rng))
  meadow.swallows[id].errand = :chasing(meadow.insects.air.keys()[0])
}

// ## Reading what happened

pub fn is_hunting(bird: Swallow) -> Bool { bird.errand is :searching | :chasing(_) }

pub fn words_on_signs(meadow: Meadow) -> List<Text> {
  report.Report(meadow, none).barns.map(sign => sign.beakful?.words() else "")
}

pub fn first_caption(meadow: Meadow) -> List<Text> {
  report.Report(meadow, 0).nest?.errands else panic("it has no caption")
}

// ## The rider

test "a horse that's left standing grazes for a while, and then the rider moves it on" {
  var meadow = Meadow(Field(1.8), 1)
  start = meadow.horse.at
  meadow.reins.lead(start, :trot)
  run_for(edit meadow, 11)
  expect meadow.horse.at == start and meadow.insects.air.is_empty()
  run_for(edit meadow, 6)
  expect (meadow.horse.at - start).length() > 10 and meadow.insects.air.size > 100
}

test "left to herself, the rider keeps insects in the air, even as the window changes shape" {
  var meadow = Meadow(Field(1.8), each(1, 2))

  // The first ride ends in a shower, and the second is all dry.
  set_clock(edit meadow, each(90, 230) * steps_per_second)
  for aspect in [F32(1.8), 0.45, 4, 1] {
    meadow.reshape(Field(aspect))
    run_for(edit meadow, 25)

    // In the rain, an insect is only up for a fifth as long.
    expect meadow.insects.air.size > if meadow.is_raining() { 60 } else { 300 }
    expect meadow.swallows.all(
      bird => (meadow.field.confine(bird.flight.at, 0) - bird.flight.at).length() < 30
    )
  }
}

// ## Changing shape

test "a bird that's at its nest moves with its barn when the meadow changes shape" {
  var meadow = Meadow(Field(1.8), 1)
  meadow.reshape(Field(0.5))
  meadow.step()
  expect meadow.swallows.all(bird => bird.flight.at == Field(0.5).door(bird.id / 72))
}

test "every swallow finds the horse again after a wide meadow has become a narrow one" {
  set_time_limit(2m)
  var meadow = Meadow(Field(2.4), 1), have_caught = Set<Int>()

  // With the horse held still, there's nothing to catch, and the birds spread out.
  stand_for(edit meadow, 20)
  meadow.reshape(Field(0.6))
  trot_along(
    edit meadow,
    60,
    step => vec2(40, 96) + direction(step * 0.01) * 12,
    (_, bird, chain) => {
      if chain.beaks[bird.id] > 0 { _ = have_caught.add(bird.id) }
    },
  )

  expect have_caught.size == 216
}

// Half a minute is twice what it takes to fly the longest meadow from end to end.
test "whatever shape the meadow takes, a bird on the wing gets somewhere within half a minute" (
  shapes: [u8; 2],
  seed: u8,
  is_horse_held: Bool,
) {
  set_time_limit(5m)
  fields = shapes.map(shape => Field(0.4 + F32(shape) / 57))
  var meadow = Meadow(fields[0], seed)
  if is_horse_held { hold_still(edit meadow) }
  run_for(edit meadow, 8)
  meadow.reshape(fields[1])

  var on_their_way = meadow.swallows.filter(bird => bird.errand is not :at_nest(_))
  for _ in 0..30 * steps_per_second {
    if on_their_way.is_empty() { break }
    meadow.step()
    on_their_way.retain(then => {
      now = meadow.swallows[then.id]
      now.errand == then.errand and now.waypoint == then.waypoint
    })
  }

  expect on_their_way.size == 0
}
