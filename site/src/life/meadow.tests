import shading { Vec2, direction }
import ../report
import ../rules/colony { nest_of }
import ../rules/food_chain
import ../rules/nest
import ./horse { Pace }
import ./midge { Midge }
import ./flight { Flight }

// ## Passing time

fn run_for(edit meadow: Meadow, seconds: Int) {
  for _ in 0..seconds * steps_per_second { meadow.step() }
}

// Here and below, a second is counted from the first sunrise, which is 90 before a meadow begins.
fn run_until(edit meadow: Meadow, second: Int) {
  while meadow.steps < (second - 90) * steps_per_second { meadow.step() }
}

// Nothing else moves.
fn set_clock(edit meadow: Meadow, steps_since_sunrise: Int) {
  meadow.steps = steps_since_sunrise - 90 * steps_per_second
}

// ## Riding

// The rider doesn't take over while the reins are held like this.
fn hold_still(edit meadow: Meadow) { meadow.reins.lead(meadow.horse.at, :canter) }

fn stand_for(edit meadow: Meadow, seconds: Int) {
  hold_still(edit meadow)
  run_for(edit meadow, seconds)
}

// `route` gives the horse's goal at each step. `watch` is shown each bird before and after each
// one.
fn trot_along(
  edit meadow: Meadow,
  seconds: Int,
  route: fn(F32) -> Vec2,
  watch: fn(Swallow, Swallow, Insects),
) {
  for step in 0..seconds * steps_per_second {
    before = meadow.swallows
    meadow.reins.lead(route(F32(step)), :trot)
    meadow.step()
    for id, bird in meadow.swallows { watch(before[id], bird, meadow.insects) }
  }
}

// Leads the horse around an oval of 64 by 36 m, at a trot, for one step.
fn step_around_oval(edit meadow: Meadow) {
  (middle, radii) = (meadow.field.size * vec2(0.5, 0.6), vec2(32, 18))
  around = ((meadow.horse.at - middle) / radii).normalize_or_zero()
  meadow.reins.lead(middle + around.rotate(direction(0.6)) * radii * 1.08, :trot)
  meadow.step()
}

// ## Setting a scene

// It's this second of the first day, the horse is held still, and every nest is like this one.
fn meadow_of(home: Nest, second: Int) -> Meadow {
  var meadow = Meadow(Field(1.8), 1)
  meadow.insects = food_chain.FoodChain.new(meadow.insects.grass, List.filled(nest_count, home))
  set_clock(edit meadow, second * steps_per_second)
  hold_still(edit meadow)
  meadow
}

// This is for a test to change.
fn bird_in(edit meadow: Meadow, id: Int) -> edit Swallow { meadow.swallows[id] }

fn fill_beak(edit meadow: Meadow, id: Int, load: Int) {
  for patch in 0..load {
    meadow.insects.flush(patch, Midge(Vec2.zero(), Vec2.zero(), edit meadow.rng))
  }

  for insect in meadow.insects.air.keys() { expect meadow.insects.snap_up(id, insect) }
}

// The bird is this far out, has just caught the last of this load, and is about to look around.
fn send_out(edit meadow: Meadow, id: Int, load: Int, meters: F32 = 60) {
  fill_beak(edit meadow, id, load)
  meadow.swallows[id].flight.at += vec2(meters, 0)
  (meadow.swallows[id].errand, meadow.swallows[id].pause) = (:searching, 0)
}

// The bird is chasing the only insect that's in the air, which is within its reach.
fn put_in_reach(edit meadow: Meadow, id: Int) {
  place = meadow.swallows[id].flight.at + vec2(0, 0.5)
  meadow.insects.flush(0, Midge(place, place, edit meadow.rng))
  meadow.swallows[id].errand = :chasing(meadow.insects.air.keys()[0])
}

// ## Reading what happened

fn is_hunting(bird: Swallow) -> Bool { bird.errand is :searching | :chasing(_) }

fn words_on_signs(meadow: Meadow) -> List<Text> {
  report.Report(meadow, none).barns.map(sign => sign.beakful?.words() else "")
}

fn first_caption(meadow: Meadow) -> List<Text> {
  report.Report(meadow, 0).nest?.errands else panic("it has no caption")
}

// ## The hunt

// A ring beside the first barn, which widens as the ride goes on.
fn spiral(step: F32) -> Vec2 { vec2(34, 46) + direction(step * 0.007) * (8 + step * 0.003) }

fn new_meadow(in_rain: Bool) -> Meadow {
  var meadow = Meadow(Field(1.8), 1)
  if in_rain { meadow.skip_a_minute() }
  meadow
}

test "a ride gets food to every nest, and more to the nearest barn than to the farthest" {
  var meadow = Meadow(Field(1.8), each(1..=4))
  trot_along(edit meadow, 70, spiral, (_, _, _) => {})
  expect meadow.insects.nests.all(home => home.eaten > 0)
  eaten = meadow.insects.nests.map(home => home.eaten)
  expect eaten[..36].sum() > eaten[72..].sum() * 115 / 100
}

test "birds from the far barn bring home bigger loads, and fewer of them" {
  var meadow = Meadow(Field(1.8), 1), loads = [List<Int>(), List<Int>(), List<Int>()]
  trot_along(edit meadow, 70, spiral, (before, after, chain) => {
    if before.errand is :homing and after.errand is :at_nest(_) {
      loads[barn_of(nest_of(after.id))].push(chain.beaks[after.id])
      expect (after.flight.at - Field(1.8).door(after.id / 72)).length() < 1
    }
  })

  [near, _, far] = loads
  expect far.size > 30 and near.size > far.size * 3 / 2
  expect far.sum() / far.size >= near.sum() / near.size + 3
}

// `steps_in_beaks` adds up the time that each insect spent being carried.
data Catering { eaten: Int = 0, trips: Int = 0, steps_in_beaks: Int = 0 }

fn Catering.wait(self) -> F64 { F64(@steps_in_beaks) / F64(@eaten) }
fn Catering.load(self) -> F64 { F64(@eaten) / F64(@trips) }

fn catering_from_ring(
  field: Field,
  seed: Int,
  middle: Vec2,
  radius: F32,
  seconds: Int,
) -> List<Catering> {
  var meadow = Meadow(field, seed), barns = List.filled(3, Catering {})
  trot_along(
    edit meadow,
    seconds,
    step => middle + direction(step / 60 * 7 / radius) * radius,
    (before, after, chain) => {
      edit barn = barns[after.id / 72]
      barn.steps_in_beaks += chain.beaks[after.id]
      if before.errand is :homing and after.errand is :at_nest(_) { barn.trips += 1 }
    },
  )

  for id, home in meadow.insects.nests { barns[id / 36].eaten += home.eaten }
  barns
}

test "whichever barn is ridden around gets its food soonest, and in the smallest loads" {
  set_time_limit(5m)
  (field, near, seed) = (Field(each(0.4, 1.94, 4.85)), each(0..3), each(2, 3))
  barns = catering_from_ring(field, seed, field.yard(near), 13, 60)
  for id, other in barns {
    if id == near { continue }
    expect barns[near].wait() * 1.5 < other.wait()
    expect barns[near].load() * 1.25 < other.load() and barns[near].trips > other.trips * 3 / 2
  }
}

// The white barn is twice as far from this ring, but its bigger loads make up for the flight.
test "a barn that's nearer is fed sooner, even where the next one eats as much" {
  set_time_limit(2m)
  field = Field(1.94)
  barns = catering_from_ring(field, 2, field.yard(0) + vec2(14, -8), 16, 120)
  (red, white, green) = (barns[0], barns[1], barns[2])
  expect red.wait() * 1.15 < white.wait() and white.wait() * 1.5 < green.wait()
  expect red.load() < white.load() < green.load()
  expect min(red.eaten, white.eaten) > green.eaten * 11 / 10
}

test "in a real hunt, no bird picks an insect that's inside its tightest turn" {
  var meadow = new_meadow(each(false, true)), picks = 0, good_guesses = 0
  trot_along(edit meadow, 25, spiral, (before, after, chain) => {
    :chasing(insect) = after.errand else return
    midge = chain.air.get(insect) else return
    if before.errand == after.errand { return }

    picks += 1

    // It aims at where the insect will be after the time that it takes to fly there.
    meeting = after.aim(chain) else panic("it has no aim")
    flying_time = (meeting - after.flight.at).length() / after.flight.speed
    if (midge.at + midge.velocity * flying_time - meeting).length() < 0.1 { good_guesses += 1 }

    radius = after.flight.speed.powi(2) / 32
    for side in [-radius, radius] {
      center = after.flight.at + after.flight.heading.perpendicular() * side
      expect (midge.at - center).length() >= radius
      expect (meeting - center).length() >= radius
    }
  })

  expect picks > 500 and good_guesses > picks * 9 / 10
}

test "no bird on the wing stalls, or turns more tightly than its speed allows" {
  var meadow = new_meadow(each(false, true))
  trot_along(edit meadow, 25, spiral, (before, after, _) => {
    if before.errand is :at_nest(_) { return }
    flown = (after.flight.at - before.flight.at).length()
    turned = before.flight.heading.cross(after.flight.heading).abs()
    expect flown > 0.05 and turned * after.flight.speed.powi(2) / 32 < flown * 1.001
  })
}

test "a horse that's left standing grazes for a while, and then the rider moves it on" {
  var meadow = Meadow(Field(1.8), 1)
  start = meadow.horse.at
  meadow.reins.lead(start, :trot)
  run_for(edit meadow, 11)
  expect meadow.horse.at == start and meadow.insects.air.is_empty()
  run_for(edit meadow, 6)
  expect (meadow.horse.at - start).length() > 10 and meadow.insects.air.size > 100
}

test "left to herself, the rider keeps insects in the air, even as the window changes shape" {
  var meadow = Meadow(Field(1.8), each(1, 2))

  // The first ride ends in a shower, and the second is all dry.
  set_clock(edit meadow, each(90, 230) * steps_per_second)
  for aspect in [F32(1.8), 0.45, 4, 1] {
    meadow.reshape(Field(aspect))
    run_for(edit meadow, 25)

    // In the rain, an insect is only up for a fifth as long.
    expect meadow.insects.air.size > if meadow.is_raining() { 60 } else { 300 }
    expect meadow.swallows.all(
      bird => (meadow.field.confine(bird.flight.at, 0) - bird.flight.at).length() < 30
    )
  }
}

test "every swallow is home for the night with its catch handed over, and is out again at dawn" {
  var meadow = Meadow(Field(each(0.5, 1.9)), 1)
  set_clock(edit meadow, 500 * steps_per_second)
  run_for(edit meadow, 60)
  expect meadow.swallows.all(bird => bird.errand is :at_nest(_))
  expect meadow.insects.census().in_beaks == 0 and meadow.insects.census().eaten > 1000
  run_for(edit meadow, 50)
  expect meadow.swallows.count(bird => bird.errand is :at_nest(_)) < 40
}

test "a chick that leaves its nest flies from the door of that barn to the wires" {
  var meadow = Meadow(Field(1.8), 1), barns = Set<Int>()
  for _ in 0..50 {
    (nests, flown) = (meadow.insects.nests, meadow.fledglings.birds.size)
    run_for(edit meadow, 1)
    var homes = List<Int>()
    for id, home in meadow.insects.nests {
      if home.chicks.size < nests[id].chicks.size { homes.push(id / 36) }
    }

    expect meadow.fledglings.birds[flown..].map(bird => bird.flight.at)
      == homes.map(barn => meadow.field.door(barn))
    for barn in homes { _ = barns.add(barn) }
  }

  expect barns.size == 3

  so_far = meadow.fledglings.birds.size
  run_for(edit meadow, 30)
  expect meadow.fledglings.birds[..so_far].all(bird => bird.is_sitting())
}

test "through a whole day, hatching keeps up with what's eaten, and never gets ahead of it" {
  set_time_limit(5m)
  var meadow = Meadow(Field(1.8), 1)
  at_first = meadow.insects.grass.sum()
  for _ in 0..600 {
    run_for(edit meadow, 1)
    census = meadow.insects.census()
    expect at_first * 98 / 100 < census.in_grass + census.in_air + census.in_beaks <= at_first
  }

  expect meadow.insects.census().eaten > at_first / 2
}

test "a bird that's at its nest moves with its barn when the meadow changes shape" {
  var meadow = Meadow(Field(1.8), 1)
  meadow.reshape(Field(0.5))
  meadow.step()
  expect meadow.swallows.all(bird => bird.flight.at == Field(0.5).door(bird.id / 72))
}

test "every nest ages once a second" {
  var meadow = Meadow(Field(1.8), 1)
  meadow.reins.lead(meadow.horse.at, :trot)
  run_for(edit meadow, 10)
  expect meadow.insects.nests.all(
    home => home.chicks.map(chick => chick.hunger) == [290, 310, 280, 300]
  )
}

test "every swallow finds the horse again after a wide meadow has become a narrow one" {
  set_time_limit(2m)
  var meadow = Meadow(Field(2.4), 1), have_caught = Set<Int>()

  // With the horse held still, there's nothing to catch, and the birds spread out.
  stand_for(edit meadow, 20)
  meadow.reshape(Field(0.6))
  trot_along(
    edit meadow,
    60,
    step => vec2(40, 96) + direction(step * 0.01) * 12,
    (_, bird, chain) => {
      if chain.beaks[bird.id] > 0 { _ = have_caught.add(bird.id) }
    },
  )

  expect have_caught.size == 216
}

// Half a minute is twice what it takes to fly the longest meadow from end to end.
test "whatever shape the meadow takes, a bird on the wing gets somewhere within half a minute" (
  shapes: [u8; 2],
  seed: u8,
  is_horse_held: Bool,
) {
  set_time_limit(5m)
  fields = shapes.map(shape => Field(0.4 + F32(shape) / 57))
  var meadow = Meadow(fields[0], seed)
  if is_horse_held { hold_still(edit meadow) }
  run_for(edit meadow, 8)
  meadow.reshape(fields[1])

  var on_their_way = meadow.swallows.filter(bird => bird.errand is not :at_nest(_))
  for _ in 0..30 * steps_per_second {
    if on_their_way.is_empty() { break }
    meadow.step()
    on_their_way.retain(then => {
      now = meadow.swallows[then.id]
      now.errand == then.errand and now.waypoint == then.waypoint
    })
  }

  expect on_their_way.size == 0
}

test "three minutes' rest undoes a ride of ten minutes, or of an hour" {
  set_time_limit(10m)
  var meadow = Meadow(Field(1.94), 1)
  run_for(edit meadow, each(600, 3600))
  stand_for(edit meadow, 180)
  creepers.expect_recovered(meadow.insects, meadow.creepers, meadow.field)
}

test "three minutes' rest undoes a random ride in which the meadow keeps changing shape" {
  set_time_limit(5m)
  seed = each(1..=8)
  var meadow = Meadow(Field(1.94), seed), rng = random.new(seed)
  for _ in 0..6 {
    (x, y) = rng.float32_pair()
    meadow.reshape(Field(0.4 + F32(rng.float()).powi(2) * 8))
    meadow.reins.lead(vec2(x, y) * meadow.field.size, if rng.chance(0.5) { :canter } else { :trot })
    run_for(edit meadow, 8)
  }

  stand_for(edit meadow, 180)
  creepers.expect_recovered(meadow.insects, meadow.creepers, meadow.field)
}

// The patches that have under half their usual insects.
fn trodden_patches(meadow: Meadow) -> List<Int> {
  List
    .filled_by(4096, patch => patch)
    .filter(patch => meadow.insects.grass[patch] * 2 < insects.natural_stock(meadow.field, patch))
}

test "one canter's track still shows after 20 seconds, and has gone after three minutes" {
  set_time_limit(2m)
  var meadow = Meadow(Field(1.94), each(1..=3))
  meadow.reins.lead(vec2(100, 48), :canter)
  run_for(edit meadow, 7)
  track = trodden_patches(meadow)
  stand_for(edit meadow, 20)
  expect track.size > 300
    and trodden_patches(meadow).count(patch => track.has(patch)) > track.size / 3
  stand_for(edit meadow, 160)
  creepers.expect_recovered(meadow.insects, meadow.creepers, meadow.field)
}

test "insects creep out of the yards and back to old tracks while the horse is still moving" {
  set_time_limit(2m)
  var meadow = Meadow(Field(1.94), 1)
  for _ in 0..7 {
    run_for(edit meadow, 60)
    in_yards = List
      .filled_by(4096, patch => patch)
      .filter(patch => insects.natural_stock(meadow.field, patch) == 0)
      .sum(patch => meadow.insects.grass[patch])
    expect meadow.horse.speed > 1 and in_yards < 700 and trodden_patches(meadow).size < 700
  }
}

test "a parent moves off when its chick fledges, and then feeds the hungriest that's left" {
  // Each chick is one insect from flying, and the first bird is home with three.
  var meadow = meadow_of(Nest(39), 90)
  fill_beak(edit meadow, 0, 3)

  // It hands one over just before the nest ages, or in that very step.
  bird_in(edit meadow, 0).pause = each(0.9, 0.99)
  run_for(edit meadow, 1)
  expect meadow.insects.nests[0].chicks.map(chick => (chick.seat, chick.hunger))
    == [(1, 211), (2, 208), (3, 210)]
  expect meadow.swallows[0].errand == :at_nest(none) and meadow.insects.beaks[0] == 2

  for _ in 0..30 { meadow.step() }
  expect meadow.swallows[0].errand == :at_nest(1) and meadow.insects.beaks[0] == 1
  expect meadow.insects.nests[0].chicks.map(chick => chick.meals) == [1, 0, 0]
}

test "beakfuls of 3 from 10 m, 5 from 30 m and 10 from 83 m make 6.0 a beakful, from 41 m" {
  // It's time to roost, so each of these birds turns for home at once. The last two are cut short.
  var meadow = Meadow(Field(1.8), 1)
  set_clock(edit meadow, 535 * steps_per_second)
  for (id, load, meters) in [(0, 3, 10), (2, 5, 30), (4, 10, 83), (6, 0, 100), (8, 2, 70)] {
    send_out(edit meadow, id, load, meters: F32(meters))
    bird_in(edit meadow, id).seconds_since_catch = 4
  }

  meadow.step()
  expect words_on_signs(meadow) == ["", "", ""]
  for _ in 0..2 {
    start = meadow.horse.at
    run_for(edit meadow, 20)
    expect meadow.swallows[6].errand is :at_nest(_) and meadow.horse.at != start
    expect meadow.insects.nests[4].eaten == 2
    expect words_on_signs(meadow) == ["6.0 a beakful, from 41 m", "", ""]
  }
}

// ## Showers

test "20 seconds into a shower, a horse that's held still has under 50 insects in the air" {
  set_time_limit(2m)
  var meadow = Meadow(Field(1.94), each(1..=6))
  is_led = each(true, false)
  while not meadow.is_raining() {
    if is_led { step_around_oval(edit meadow) } else { meadow.step() }
  }

  expect meadow.insects.air.size > 1000
  stand_for(edit meadow, 20)
  census = meadow.insects.census()
  expect census.in_air < 50
  expect census.in_grass + census.in_air + census.in_beaks + census.eaten == meadow.insects.hatched
}

test "three minutes' rest undoes a ride through a shower" {
  set_time_limit(2m)
  var meadow = Meadow(Field(1.94), 1)
  for _ in 0..each(90, 120) * steps_per_second { step_around_oval(edit meadow) }
  stand_for(edit meadow, 180)
  creepers.expect_recovered(meadow.insects, meadow.creepers, meadow.field)
}

test "in a shower's last 50 seconds, over half of the catches are within 12 m of a trotting horse" {
  set_time_limit(5m)
  (aspect, is_led) = each((1.94, true), (1.94, false), (0.6, false), (4.85, false))
  var meadow = Meadow(Field(F32(aspect)), each(1..=3)), near = 0, far = 0, trotted: F32 = 0
  for step in 1..120 * steps_per_second {
    beaks = meadow.insects.beaks
    if is_led { step_around_oval(edit meadow) } else { meadow.step() }
    if step < 70 * steps_per_second { continue }
    trotted += meadow.horse.speed / 60
    for id, bird in meadow.swallows {
      if meadow.insects.beaks[id] <= beaks[id] { continue }
      if (bird.flight.at - meadow.horse.at).length() <= 12 { near += 1 } else { far += 1 }
    }
  }

  expect 300 < trotted < 375 and near > far and near > 500
}

test "in the rain, the hunters keep up with the horse and skim the grass, and rise again after it" {
  var meadow = Meadow(Field(1.94), 1)
  for (second, is_wet) in [(140, false), (170, true), (190, true), (209, true), (230, false)] {
    run_until(edit meadow, second)
    hunters = meadow.swallows.filter(is_hunting)
    expect (hunters.count(bird => bird.height < 0.9) > hunters.size / 2) == is_wet
    if is_wet {
      beside = hunters.count(bird => (bird.flight.at - meadow.horse.at).length() < 20)
      expect beside > hunters.size / 2
    }
  }
}

test "rain brings a mother home with three insects, to feed and brood, while her mate hunts on" {
  var meadow = meadow_of(nest.brood_of([10, 11, 11, 12], hungers: [300, 2000, 100, 900]), 150)
  for id in [0, 1] { send_out(edit meadow, id, 3) }
  meadow.step()
  expect meadow.swallows[0].errand == :homing and is_hunting(meadow.swallows[1])

  // He's kept from looking around again, since he'd soon give up with nothing to catch.
  bird_in(edit meadow, 1).pause = 12
  run_for(edit meadow, 11)
  expect words_on_signs(meadow) == ["", "", ""]
  expect meadow.insects.nests[0].chicks.map(chick => chick.meals) == [0, 2, 0, 1]
  expect first_caption(meadow)[0] == "is keeping the chicks dry"
  expect is_hunting(meadow.swallows[1]) and meadow.insects.beaks[..2] == [0, 3]

  // He still feeds them, and then goes out again.
  run_until(edit meadow, 209)
  expect meadow.insects.nests[0].eaten == 6 and is_hunting(meadow.swallows[1])
  expect meadow.is_brooding(0)
  run_until(edit meadow, 211)
  expect is_hunting(meadow.swallows[0])
}

test "a mother's beakful goes on the sign if it was worth the flight anyway" {
  (load, words) = each((7, ""), (8, "8.0 a beakful, from 60 m"))
  var meadow = meadow_of(nest.brood_of([10, 11, 11, 12]), 150)
  send_out(edit meadow, 0, load)
  run_for(edit meadow, 14)
  expect meadow.insects.nests[0].eaten == load and words_on_signs(meadow) == [words, "", ""]
}

test "a mother who has turned for home goes all the way, though the rain stops" {
  var meadow = meadow_of(Nest(10), 209)
  send_out(edit meadow, 0, each(0, 3))
  meadow.step()
  while meadow.swallows[0].errand == :homing { meadow.step() }
  expect meadow.swallows[0].errand is :at_nest(_) and not meadow.is_raining()
}

test "a mother goes out in the rain once the father has fed her last unfeathered chick" {
  var meadow = meadow_of(nest.brood_of([15, 16, 17, 17], hungers: [900, 200, 200, 200]), 150)
  fill_beak(edit meadow, 1, 1)
  bird_in(edit meadow, 1).pause = 10
  run_for(edit meadow, 9)
  expect meadow.is_brooding(0)
  run_for(edit meadow, 2)
  expect meadow.insects.nests[0].chicks.map(chick => chick.growth()) == [16, 16, 17, 17]
  expect is_hunting(meadow.swallows[0]) and meadow.is_raining() and meadow.is_brooding(2)
}

test "a mother whose chicks are all feathered doesn't come home early" {
  var meadow = meadow_of(Nest(16), 150)
  send_out(edit meadow, 0, 3)
  run_for(edit meadow, 3)
  expect is_hunting(meadow.swallows[0])
}

test "when eggs hatch in the rain, he goes out and she stays" {
  var meadow = meadow_of(nest.brood_of([]), 150)
  run_for(edit meadow, 11)
  expect first_caption(meadow) == ["is keeping the eggs dry", "is sitting at the nest"]
  run_for(edit meadow, 2)
  expect first_caption(meadow)[0] == "is keeping the chicks dry" and is_hunting(meadow.swallows[1])
}

test "a skip lands in the rain at once, and another lets the brooding mothers out" {
  var meadow = Meadow(Field(1.94), 1)
  run_until(edit meadow, 120)
  before = meadow.insects
  meadow.skip_a_minute()
  expect meadow.is_raining() and meadow.insects == before

  run_until(edit meadow, 185)
  brooders = meadow.swallows.filter(bird => meadow.is_brooding(bird.id))
  meadow.skip_a_minute()
  expect meadow.weather() == :fair and brooders.size > 10
  expect brooders.all(bird => not meadow.is_brooding(bird.id))

  // Those with eggs sit on, as they do in any weather.
  run_for(edit meadow, 1)
  with_chicks = brooders.filter(bird => not before.nests[bird.id / 2].chicks.is_empty())
  expect with_chicks.size > 10
  expect with_chicks.all(bird => meadow.swallows[bird.id].errand is not :at_nest(_))
}

// Half a minute is twice what it takes to fly the longest meadow from end to end.
test "in a real shower, no mother leaves young that need her, or is long in getting to them" {
  set_time_limit(2m)
  var meadow = Meadow(Field(each(0.6, 1.94, 4.85)), each(1, 2)), steps_away = List.filled(108, 0)
  run_until(edit meadow, 150)
  while meadow.is_raining() {
    (birds, nests) = (meadow.swallows, meadow.insects.nests)
    meadow.step()
    for id, home in nests {
      if not home.chicks.is_empty() and home.chicks.all(chick => chick.growth() >= 16) { continue }
      if meadow.swallows[id * 2].errand is :at_nest(_) or not meadow.is_raining() { continue }
      steps_away[id] += 1
      expect birds[id * 2].errand is not :at_nest(_) and steps_away[id] < 30 * steps_per_second
    }
  }

  expect steps_away.count(steps => steps > 0) > 20
}

fn notice(meadow: Meadow) -> Text? { report.Report(meadow, none).weather_notice }

// Takes a step, in which the bird catches an insect.
fn catch_one(edit meadow: Meadow, id: Int) {
  put_in_reach(edit meadow, id)
  meadow.step()
  expect meadow.insects.beaks[id] == 1
}

test "the tally counts what's caught while it rains, whenever it's delivered" {
  (step, counted) = each((150 * 60 - 1, 0), (150 * 60, 1), (210 * 60 - 1, 1), (210 * 60, 0))
  var meadow = meadow_of(Nest(20), 90)
  set_clock(edit meadow, step - 1)
  catch_one(edit meadow, 1)
  bird_in(edit meadow, 1).errand = :homing
  run_until(edit meadow, 229)
  expect meadow.insects.nests[0].eaten == 1
  expect notice(meadow) == "The swallows caught {counted} in that shower."
}

test "each shower's tally agrees with a count of the beaks, and only shows under its rainbow" {
  set_time_limit(2m)
  var meadow = Meadow(Field(1.94), 1), caught = [0, 0, 0]
  for second in 90..840 {
    // The second shower finds the horse standing for half of its minute.
    if second == 390 { hold_still(edit meadow) }
    if second == 420 { meadow.reins.let_go() }
    words = caught.map(count => "The swallows caught {count.with_commas()} in that shower.")
    expect notice(meadow) == match second {
      140..=149 | 350..=359 | 740..=749 =>
        some("Rain is coming. Keep the horse moving through fresh grass.")
      210..=229 => words[0]
      420..=439 => "{words[1]} Your best is {caught[0].with_commas()}."
      810..=829 => words[2]
        + (if caught[0] > caught[2] { " Your best is {caught[0].with_commas()}." } else { "" })
      else => none
    }

    for step in second * 60 + 1..=second * 60 + 60 {
      beaks = meadow.insects.beaks
      meadow.step()
      shower =
        [150, 360, 750].find_where(start => start * 60 <= step < (start + 60) * 60) else continue
      for id, load in meadow.insects.beaks { caught[shower] += max(load - beaks[id], 0) }
    }
  }

  expect caught.all(count => count > 500)
}

test "a shower that's skipped has no catches, and one that's cut short can still be the best" {
  var meadow = meadow_of(Nest(20), 185)
  catch_one(edit meadow, 1)
  meadow.skip_a_minute()
  expect notice(meadow) is none
  for _ in 0..3 { meadow.skip_a_minute() }
  expect notice(meadow) == "The swallows caught 0 in that shower. Your best is 1."
}

// ## The whistle

const with_the_horse: List<Text> = ["is flying with the horse", "is flying with the horse"]

// The horse trots around the oval, or is held still.
fn step_horse(edit meadow: Meadow, is_trotting: Bool) {
  if is_trotting { step_around_oval(edit meadow) } else { meadow.step() }
}

// Puts the bird 60 m from the horse, somewhere over the meadow, and flying any way at all.
fn send_far_from_horse(edit meadow: Meadow, id: Int, edit rng: Rng) {
  loop {
    (bearing, heading) = rng.float32_pair()
    at = meadow.horse.at + direction(bearing * 7) * 60
    if meadow.field.confine(at, 0) != at { continue }
    edit bird = bird_in(edit meadow, id)
    bird.flight = Flight { at, heading: direction(heading * 7), speed: 14 }
    (bird.errand, bird.pause) = (:searching, 0)
    return
  }
}

test "hunters 60 m off are with the horse in ten seconds, keep their loads, and then hunt again" {
  set_time_limit(5m)
  (is_trotting, seed) = (each(false, true), each(0..20))
  var meadow = meadow_of(Nest(20), 220 + seed), rng = random.new(seed)

  // These are the slowest and the quickest that a bird can be.
  for (id, pace) in [(0, F32(0.88)), (1, 1.12)] { bird_in(edit meadow, id).pace = pace }
  for id in [0, 1] { bird_in(edit meadow, id).pause = 100 }
  for (id, load) in [(0, 2), (1, 1)] { fill_beak(edit meadow, id, load) }
  while meadow.steps < 150 * steps_per_second { step_horse(edit meadow, is_trotting) }
  for id in [0, 1] {
    send_far_from_horse(edit meadow, id, edit rng)
    bird_in(edit meadow, id).seconds_since_catch = 0
  }

  meadow.whistle(0)
  for step in 1..=20 * steps_per_second {
    step_horse(edit meadow, is_trotting)
    expect meadow.insects.beaks[..2] == [2, 1]
    expect meadow.swallows[2..].all(bird => bird.errand != :with_horse)
    expect (first_caption(meadow) == with_the_horse) == (step < 20 * steps_per_second)
    if step < 10 * steps_per_second { continue }
    for bird in meadow.swallows[..2] {
      expect (bird.flight.at - meadow.horse.at).length() < 15 and bird.height < 0.7
    }
  }

  expect meadow.swallows[..2].all(is_hunting)
  expect meadow.swallows[..2].all(bird => bird.seconds_since_catch.is_near(20, 0.01))

  // After 20 seconds with no catch, two insects are worth any flight.
  meadow.step()
  expect meadow.swallows[0].errand == :homing and meadow.swallows[0].had_enough
}

test "a called bird drops its chase, even with the insect in reach" {
  var meadow = meadow_of(Nest(20), 240)
  put_in_reach(edit meadow, 0)
  meadow.whistle(0)
  meadow.step()
  expect meadow.swallows[0].errand == :with_horse and meadow.insects.beaks[0] == 0
}

test "a father who's flying home with five feeds them all, is on the sign, and then comes" {
  var meadow = meadow_of(nest.brood_of([20, 20, 20, 20], hungers: [300, 4000, 100, 1500]), 240)
  send_out(edit meadow, 1, 5, meters: 30)
  meadow.step()
  expect first_caption(meadow)[1] == "is flying home with 5"

  var uncalled = copy meadow
  meadow.whistle(0)
  while meadow.swallows[1].errand != :with_horse {
    expect meadow.swallows[1].errand is :homing | :at_nest(_)
    meadow.step()
    uncalled.step()
  }

  expect meadow.insects.nests[0].chicks.map(chick => chick.meals) == [0, 3, 0, 2]
  expect words_on_signs(meadow) == ["5.0 a beakful, from 30 m", "", ""]
  expect words_on_signs(meadow) == words_on_signs(uncalled)
  run_until(edit meadow, 260)
  expect (meadow.swallows[1].flight.at - meadow.horse.at).length() < 15
  expect first_caption(meadow) == with_the_horse
  meadow.step()  // The whistle came one step after second 240.
  expect is_hunting(meadow.swallows[1])
}

test "both parents come off their eggs, which hatch on time" {
  var meadow = meadow_of(nest.brood_of([]), 257)
  run_until(edit meadow, 260)
  expect first_caption(meadow) == ["is sitting at the nest", "is sitting at the nest"]
  meadow.whistle(0)
  for step in 260 * 60 + 1..=280 * 60 {
    meadow.step()
    expect (first_caption(meadow) == with_the_horse) == (step < 280 * 60)
    expect meadow.insects.nests[0].chicks.size == if step < 269 * 60 { 0 } else { 4 }
  }
}

test "a parent that's home with food for eggs waits to hand it over, and then comes" {
  var meadow = meadow_of(nest.brood_of([]), 257)
  fill_beak(edit meadow, 1, 2)
  meadow.whistle(0)
  run_until(edit meadow, 269)
  expect first_caption(meadow) == ["is flying with the horse", "is sitting at the nest"]
  run_until(edit meadow, 271)
  expect first_caption(meadow) == with_the_horse and meadow.insects.nests[0].eaten == 2
}

test "a parent that's still dozing after sunrise comes out at once" {
  var meadow = meadow_of(Nest(20), 600)
  for id in [0, 1] { bird_in(edit meadow, id).pause = 8 }
  meadow.whistle(0)
  meadow.step()
  expect first_caption(meadow) == with_the_horse
}

test "roosting time ends a call, and a whistle in the night calls nobody, even at dawn" {
  var meadow = meadow_of(Nest(20), 510)
  run_until(edit meadow, 520)
  meadow.whistle(0)
  for step in 520 * 60 + 1..=532 * 60 {
    meadow.step()
    expect (first_caption(meadow) == with_the_horse) == (step < 532 * 60)
  }

  meadow.step()
  expect first_caption(meadow) == ["is flying home with 0", "is flying home with 0"]

  run_until(edit meadow, 570)
  var uncalled = copy meadow
  for second in 570..615 {
    if second is 570 | 595 { meadow.whistle(0) }
    run_for(edit meadow, 1)
    run_for(edit uncalled, 1)
    expect meadow.swallows == uncalled.swallows
    if second < 599 {
      expect meadow.swallows[..2].all(bird => bird.errand is :at_nest(_))
    }
  }

  expect meadow.swallows[..2].all(is_hunting)
}

test "a brooding mother stays through a whistle, and comes if it's still on when the rain stops" {
  (home, young) = each((nest.brood_of([]), "eggs"), (Nest(10), "chicks"))
  var meadow = meadow_of(home, 200)
  meadow.whistle(0)
  run_until(edit meadow, 209)
  expect first_caption(meadow) == ["is keeping the {young} dry", "is flying with the horse"]
  run_until(edit meadow, 210)
  expect first_caption(meadow) == with_the_horse
}

test "when the rain begins, a mother leaves the horse if her young need her, whistle as you may" {
  (growth, hers) = each((15, "is keeping the chicks dry"), (16, "is flying with the horse"))
  var meadow = meadow_of(Nest(growth), 140)
  for second in 140..165 {
    meadow.whistle(0)
    run_for(edit meadow, 1)
    if second < 149 { expect first_caption(meadow) == with_the_horse }
  }

  expect first_caption(meadow) == [hers, "is flying with the horse"]
}

test "in a real ride, a called bird flies as any other must, and catches nothing" {
  set_time_limit(2m)
  var meadow = Meadow(Field(each(0.6, 1.94, 4.85)), each(1, 2)), steps_with_horse = 0
  for step in 0..140 * steps_per_second {
    if step % 700 == 0 { meadow.whistle(step / 1400 * 17) }
    if step % 500 == 0 {
      pace: Pace = if step % 1000 == 0 { :canter } else { :trot }
      meadow.reins.lead(meadow.field.middle_of(step % 4096), pace)
    }

    (birds, beaks) = (meadow.swallows, meadow.insects.beaks)
    meadow.step()
    for id, after in meadow.swallows {
      before = birds[id]
      if before.errand != :with_horse and after.errand != :with_horse { continue }
      steps_with_horse += 1
      expect meadow.insects.beaks[id] == beaks[id]
      if before.errand is :at_nest(_) {
        expect after.flight.at == after.home(meadow.field)
        continue
      }

      flown = (after.flight.at - before.flight.at).length()
      turned = before.flight.heading.cross(after.flight.heading).abs()
      expect 0.05 < flown < 16.01 * after.pace / 60
      expect turned * after.flight.speed.powi(2) / 32 < flown * 1.001
    }
  }

  expect steps_with_horse > 150 * steps_per_second
}
