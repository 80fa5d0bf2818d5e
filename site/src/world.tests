import shading { vec2 }
import ./life/weather
import ./rules/food_chain { four_counts }
import ./viewer { arrow_ways }

test "letting go and choosing a nest both leave the horse on its way" {
  var world = World(1.6)
  world.respond(:lead(vec2(0.5, 0.48), :canter))
  expect (world.meadow.reins.goal - world.meadow.field.size / 2).length() < 0.01
  expect world.meadow.reins.pace == :canter and world.watched is none

  world.respond(:let_go)
  world.respond(:watch_nest_at(vec2(0.99, 0.99)))
  expect (world.meadow.reins.goal - world.meadow.field.size / 2).length() < 0.01
  expect world.meadow.reins.pace == :trot and world.watched == 107
  world.respond(:watch_next)
  expect world.watched == 0
}

type Whim = drag(x: i8, y: i8) | resize(width: u8, height: u8) | later

fn indulge(edit world: World, whim: Whim) {
  match whim {
    :drag(x, y) => {
      point = vec2(F32(x), F32(y)) / 64
      world.respond(if point.y <= 0.76 { :lead(point, :canter) } else { :watch_nest_at(point) })
    }
    :resize(width, height) => world.resize(F32(width) / F32(max(height, 1)))
    :later => world.respond(:later)
  }
}

test "the horse stays in the meadow, whatever is done to the pointer and the window" (
  whims: [Whim; 6],
) {
  var world = World(1.6)
  for whim in whims {
    indulge(edit world, whim)
    for _ in 0..steps_per_second { world.step() }
    meadow = world.meadow
    expect meadow.field.confine(meadow.horse.at, 0) == meadow.horse.at
    expect meadow.swallows.all(bird => bird.flight.at.is_finite())
  }
}

// The page's tests can't check the rest of these, since their twin would have the same slip.

fn run_for(edit world: World, seconds: Int) {
  for _ in 0..seconds * steps_per_second { world.step() }
}

test "the horse trots after the pointer, canters while it's held down, and stops under it" {
  var world = World(1.6)
  world.respond(:lead(vec2(0.1, 0.34), :trot))
  run_for(edit world, 5)
  expect world.meadow.horse.speed.is_near(7.5, 0.3)
  run_for(edit world, 12)
  expect (world.meadow.horse.at - world.meadow.field.size * vec2(0.1, 0.25)).length() < 3

  world.respond(:lead(vec2(0.9, 0.704), :canter))
  run_for(edit world, 6)
  expect world.meadow.horse.speed.is_near(14, 0.3)
  run_for(edit world, 10)
  expect (world.meadow.horse.at - world.meadow.field.size * 0.9).length() < 3
}

test "the horse rides the way that it's asked to" {
  var world = World(1.6)
  (_, way) = each(arrow_ways)
  start = world.meadow.horse.at
  world.respond(:ride(way, :trot))
  run_for(edit world, 9)
  moved = world.meadow.horse.at - start
  expect moved.dot(way) > 15 and moved.cross(way).abs() < 3
}

test "the lofts run from the red barn to the green, and a nest is watched until that's stopped" {
  var world = World(each(0.5, 1.6, 3))
  for barn in 0..3 {
    world.respond(:watch_nest_at(vec2(F32(barn) / 3 + 0.005, 0.77)))
    expect world.watched == barn * 36
    world.respond(:watch_nest_at(vec2(F32(barn + 1) / 3 - 0.005, 0.999)))
    expect world.watched == barn * 36 + 35
  }

  world.respond(:stop_watching)
  expect world.watched is none
}

test "a skip moves only the clock, by a minute, and ten of them make a day" {
  var world = World(1.6)
  census = world.meadow.insects.census()
  for second in [159, 219, 279, 339, 399, 459, 519, 579, 39, 99] {
    world.respond(:later)
    expect world.meadow.time_of_day().is_near(F32(second), 0.01)
  }

  expect world.meadow.insects.census() == census
}

test "the meadow takes a new window's shape, and keeps its insects and the horse's place" {
  var world = World(1.6)
  before = world.meadow
  world.resize(0.5)
  after = world.meadow
  expect after.field.size.x < after.field.size.y
  expect (after.horse.at / after.field.size - before.horse.at / before.field.size).length() < 0.01
  expect after.insects.census() == before.insects.census()
}

test "a horse that's standing where it was led stays there when a phone is turned upright" {
  var world = World(2)
  world.respond(:lead(vec2(0.6, 0.62), :trot))
  run_for(edit world, 10)
  world.resize(0.5)
  run_for(edit world, 5)
  expect (world.meadow.horse.at - world.meadow.field.size * vec2(0.6, 0.75)).length() < 3
}

test "the horse ends up under a pointer that's held still, however the window changes meanwhile" (
  x: u8,
  y: u8,
  shapes: [u8; 2],
) {
  set_time_limit(5m)
  var world = World(1.6)
  share = vec2(F32(x), F32(y)) / 256
  world.respond(:lead(vec2(share.x, 0.2 + share.y * 0.56), :canter))
  for shape in shapes {
    run_for(edit world, 1)
    world.resize(0.33 + F32(shape) / 70)
  }

  run_for(edit world, 25)
  meadow = world.meadow
  expect (meadow.horse.at - meadow.field.within_reach(meadow.field.size * share)).length() < 3
}

test "the rider takes over after a canter, unless the pointer is still held down" {
  var world = World(1.6)
  world.respond(:lead(vec2(0.5, 0.5), :canter))
  run_for(edit world, 30)
  expect not world.meadow.reins.is_wandering

  world.respond(each(Request.ride(vec2(-1, 0), :canter), :lead(vec2(0.5, 0.5), :trot), :let_go))
  run_for(edit world, 30)
  expect world.meadow.reins.is_wandering and 1 < world.meadow.horse.speed < 7.6
}

test "a rider who's left to wander sets off at once, and never stops to graze" {
  set_time_limit(2m)
  var world = World(1.6)
  world.respond(:lead(vec2(each(0, 0.1, 0.4, 0.7, 1), each(0.2, 0.45, 0.62, 0.75)), :canter))
  run_for(edit world, 10)
  world.respond(:wander)
  run_for(edit world, 1)
  for _ in 0..19 * steps_per_second {
    world.step()
    expect world.meadow.horse.speed > 1 and world.meadow.reins.pace == :trot
  }
}

// A line lasts three seconds. Between two of its points, the quickest bird flies 0.6 m, and one
// that's coming home takes the last meter to its door all at once.
fn expect_only_flown_lines(edit world: World, seconds: Int) {
  for _ in 0..seconds {
    run_for(edit world, 1)
    expect flight_lines.longest_piece(world.lines) < 1.3
  }
}

test "turning a phone on its side draws no line from a barn's old place to its new one" {
  var world = World(390.0 / 780.0)
  run_for(edit world, 25)
  expect world.meadow.swallows.any(bird => bird.errand is :at_nest(_))
  world.resize(844.0 / 390.0)
  expect_only_flown_lines(edit world, 3)
}

test "only flight leaves a line, whatever is done to the pointer, the window and the clock" (
  whims: [Whim; 4],
) {
  set_time_limit(2m)
  var world = World(1.6)
  for whim in whims {
    indulge(edit world, whim)
    expect_only_flown_lines(edit world, 1)
  }
}

test "the horse ends up under the pointer, however much sky the words need" {
  var world = World(each(2.16, 4), each(0.1, 1))
  point = vec2(0.6, 0.65)
  world.respond(:lead(point, :canter))
  run_for(edit world, 20)
  view = world.layout.view()
  expect world.layout.sky_share > 0.25
  expect (stage.project(world.meadow.horse.at, 0) - view.top_left - point * view.size).length() < 3
}

test "left alone, the sky grays at 41 seconds, and it rains from 51 to 111 and from 261 to 321" {
  set_time_limit(5m)
  var world = World(1.6), changes = List<(Int, weather.Weather)>()
  for step in 1..=950 * steps_per_second {
    before = world.meadow.weather()
    world.step()
    if world.meadow.weather() != before { changes.push((step, world.meadow.weather())) }
  }

  expect changes.size == 16
  for shower, start in [51, 261, 651, 861] {
    expect changes[shower * 4..shower * 4 + 4] == [
      ((start - 10) * 60, :graying),
      (start * 60, :rain(shower)),
      ((start + 60) * 60, :rainbow(shower)),
      ((start + 80) * 60, :fair),
    ]
  }
}

// The next three pin the counts, so that any change to how an untouched ride goes is noticed.

test "an untouched ride has known counts at the last step before the first shower" {
  var world = World(1.6)
  for _ in 1..51 * steps_per_second { world.step() }
  expect four_counts(world.meadow.insects.census()) == [35_034, 1529, 579, 2570]
}

test "a ride that only watches a nest has known counts after a whole day" {
  set_time_limit(2m)
  var world = World(1.6)
  world.respond(:watch_next)
  run_for(edit world, 600)
  expect four_counts(world.meadow.insects.census()) == [33_878, 2722, 665, 26_844]
}

// The header is 30.8 pixels tall there.
test "an untouched ride at 1280x800 has known counts after five minutes" {
  set_time_limit(2m)
  var world = World(1.6, 30.8 / 800)
  run_for(edit world, 300)
  expect four_counts(world.meadow.insects.census()) == [36_342, 352, 639, 14_660]
}

test "a whistle with no nest watched does nothing" {
  var world = World(1.6), quiet = World(1.6)
  world.respond(:whistle)
  expect world.meadow.last_whistle is none
  run_for(edit world, 30)
  run_for(edit quiet, 30)
  expect world.meadow.insects.census() == quiet.meadow.insects.census()
}

// It's second 240, and the first nest's parents have just been whistled for.
fn after_whistling() -> World {
  var world = World(1.6)
  for request in [Request.later, :later, :watch_next] { world.respond(request) }
  run_for(edit world, 21)
  world.respond(:whistle)
  world
}

fn with_horse(world: World) -> List<Int> {
  world.meadow.swallows.filter(bird => bird.errand == :with_horse).map(bird => bird.id)
}

test "a second whistle starts the 20 seconds afresh" {
  var world = after_whistling()
  run_for(edit world, 10)
  world.respond(:whistle)
  for _ in 1..20 * steps_per_second { world.step() }
  expect with_horse(world) == [0, 1]
  world.step()
  expect with_horse(world) == [] and world.meadow.time_of_day().is_near(270, 0.001)
}

test "another nest, a closed caption or a skip ends the call for good" {
  var world = after_whistling()
  run_for(edit world, 5)
  expect with_horse(world) != []
  world.respond(each(Request.watch_next, :watch_nest_at(vec2(0.9, 0.9)), :stop_watching, :later))
  for step in 0..15 * steps_per_second {
    if step == 5 * steps_per_second { world.respond(:watch_nest_at(vec2(0.005, 0.77))) }
    world.step()
    expect with_horse(world) == []
  }

  expect world.watched == 0
}

test "the call goes on if the same nest is pressed again, or the window changes shape" {
  var world = after_whistling()
  world.respond(:watch_nest_at(vec2(0.005, 0.77)))
  world.resize(0.5)
  run_for(edit world, 19)
  expect with_horse(world) == [0, 1]
}
