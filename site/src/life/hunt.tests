// How the whole flock hunts, and what it brings home to each barn.
import shading { Vec2, direction, vec2 }
import ../rules/colony { barn_of, nest_of }
import ./field { Field }
import ./meadow {
  Meadow, bird_in, run_for, send_out, set_clock, steps_per_second, trot_along, words_on_signs,
}

// A ring beside the first barn, which widens as the ride goes on.
fn spiral(step: F32) -> Vec2 { vec2(34, 46) + direction(step * 0.007) * (8 + step * 0.003) }

fn new_meadow(in_rain: Bool) -> Meadow {
  var meadow = Meadow(Field(1.8), 1)
  if in_rain { meadow.skip_a_minute() }
  meadow
}

// ## Flying and picking targets

test "in a real hunt, no bird picks an insect that's inside its tightest turn" {
  var meadow = new_meadow(each(false, true)), picks = 0, good_guesses = 0
  trot_along(edit meadow, 25, spiral, (before, after, chain) => {
    :chasing(insect) = after.errand else return
    midge = chain.air.get(insect) else return
    if before.errand == after.errand { return }

    picks += 1

    // It aims at where the insect will be after the time that it takes to fly there.
    meeting = after.aim(chain) else panic("it has no aim")
    flying_time = (meeting - after.flight.at).length() / after.flight.speed
    if (midge.at + midge.velocity * flying_time - meeting).length() < 0.1 { good_guesses += 1 }

    radius = after.flight.speed.powi(2) / 32
    for side in [-radius, radius] {
      center = after.flight.at + after.flight.heading.perpendicular() * side
      expect (midge.at - center).length() >= radius
      expect (meeting - center).length() >= radius
    }
  })

  expect picks > 500 and good_guesses > picks * 9 / 10
}

test "no bird on the wing stalls, or turns more tightly than its speed allows" {
  var meadow = new_meadow(each(false, true))
  trot_along(edit meadow, 25, spiral, (before, after, _) => {
    if before.errand is :at_nest(_) { return }
    flown = (after.flight.at - before.flight.at).length()
    turned = before.flight.heading.cross(after.flight.heading).abs()
    expect flown > 0.05 and turned * after.flight.speed.powi(2) / 32 < flown * 1.001
  })
}

// ## Loads and distances

test "a ride gets food to every nest, and more to the nearest barn than to the farthest" {
  var meadow = Meadow(Field(1.8), each(1..=4))
  trot_along(edit meadow, 70, spiral, (_, _, _) => {})
  expect meadow.insects.nests.all(home => home.eaten > 0)
  eaten = meadow.insects.nests.map(home => home.eaten)
  expect eaten[..36].sum() > eaten[72..].sum() * 115 / 100
}

test "birds from the far barn bring home bigger loads, and fewer of them" {
  var meadow = Meadow(Field(1.8), 1), loads = [List<Int>(), List<Int>(), List<Int>()]
  trot_along(edit meadow, 70, spiral, (before, after, chain) => {
    if before.errand is :homing and after.errand is :at_nest(_) {
      loads[barn_of(nest_of(after.id))].push(chain.beaks[after.id])
      expect (after.flight.at - Field(1.8).door(after.id / 72)).length() < 1
    }
  })

  [near, _, far] = loads
  expect far.size > 30 and near.size > far.size * 3 / 2
  expect far.sum() / far.size >= near.sum() / near.size + 3
}

// `steps_in_beaks` adds up the time that each insect spent being carried.
data Catering { eaten: Int = 0, trips: Int = 0, steps_in_beaks: Int = 0 }

fn Catering.wait(self) -> F64 { F64(@steps_in_beaks) / F64(@eaten) }
fn Catering.load(self) -> F64 { F64(@eaten) / F64(@trips) }

fn catering_from_ring(
  field: Field,
  seed: Int,
  middle: Vec2,
  radius: F32,
  seconds: Int,
) -> List<Catering> {
  var meadow = Meadow(field, seed), barns = List.filled(3, Catering {})
  trot_along(
    edit meadow,
    seconds,
    step => middle + direction(step / 60 * 7 / radius) * radius,
    (before, after, chain) => {
      edit barn = barns[after.id / 72]
      barn.steps_in_beaks += chain.beaks[after.id]
      if before.errand is :homing and after.errand is :at_nest(_) { barn.trips += 1 }
    },
  )

  for id, home in meadow.insects.nests { barns[id / 36].eaten += home.eaten }
  barns
}

test "whichever barn is ridden around gets its food soonest, and in the smallest loads" {
  set_time_limit(5m)
  (field, near, seed) = (Field(each(0.4, 1.94, 4.85)), each(0..3), each(2, 3))
  barns = catering_from_ring(field, seed, field.yard(near), 13, 60)
  for id, other in barns {
    if id == near { continue }
    expect barns[near].wait() * 1.5 < other.wait()
    expect barns[near].load() * 1.25 < other.load() and barns[near].trips > other.trips * 3 / 2
  }
}

// The white barn is twice as far from this ring, but its bigger loads make up for the flight.
test "a barn that's nearer is fed sooner, even where the next one eats as much" {
  set_time_limit(2m)
  field = Field(1.94)
  barns = catering_from_ring(field, 2, field.yard(0) + vec2(14, -8), 16, 120)
  (red, white, green) = (barns[0], barns[1], barns[2])
  expect red.wait() * 1.15 < white.wait() and white.wait() * 1.5 < green.wait()
  expect red.load() < white.load() < green.load()
  expect min(red.eaten, white.eaten) > green.eaten * 11 / 10
}

test "beakfuls of 3 from 10 m, 5 from 30 m and 10 from 83 m make 6.0 a beakful, from 41 m" {
  // It's time to roost, so each of these birds turns for home at once. The last two are cut short.
  var meadow = Meadow(Field(1.8), 1)
  set_clock(edit meadow, 535 * steps_per_second)
  for (id, load, meters) in [(0, 3, 10), (2, 5, 30), (4, 10, 83), (6, 0, 100), (8, 2, 70)] {
    send_out(edit meadow, id, load, meters: F32(meters))
    bird_in(edit meadow, id).seconds_since_catch = 4
  }

  meadow.step()
  expect words_on_signs(meadow) == ["", "", ""]
  for _ in 0..2 {
    start = meadow.horse.at
    run_for(edit meadow, 20)
    expect meadow.swallows[6].errand is :at_nest(_) and meadow.horse.at != start
    expect meadow.insects.nests[4].eaten == 2
    expect words_on_signs(meadow) == ["6.0 a beakful, from 41 m", "", ""]
  }
}
