// The picture as a whole. ../viewer.tests explains the time limits.
import shading { Vec2, random, vec2 }
import test_tabs { TestColor, css }
import ../life/midge { hoof_height }
import ../viewer {
  Viewer, around, is_bay, is_blue, is_gold, is_green, is_mud, is_navy, is_red, is_sky_blue,
  is_trodden, is_white,
}

with test_tabs

// ## The meadow and the horse

test "three barns stand in golden grass, under a hedge and a blue sky" {
  set_time_limit(12m)
  var page = Viewer()
  page.look()
  expect page.percent(around(vec2(860, 400), 40), is_gold) > 80
  expect page.percent(around(vec2(600, 103), 6), is_green) > 60
  expect page.percent(around(vec2(200, 20), 15), is_sky_blue) > 60
  expect page.percent(around(vec2(150, 365), 8), is_red) > 70
  expect page.percent(around(vec2(440, 172), 8), c => c.r > 130 and c.b > 130) > 70
  expect page.percent(around(vec2(810, 252), 8), is_green) > 70
  expect page.percent(around(vec2(850, 284), 4), c => c.r < 160) > 70  // This is a barn's shadow.

  // The tips of the farthest blades stand out against the hedge.
  expect 10 < page.percent(List.filled_by(25, k => vec2(F32(600 + k * 3), 116)), is_gold) < 100
}

test "the horse canters to a pointer that's held down, and leaves a wake" {
  set_time_limit(12m)
  var page = Viewer()
  page.point_at(vec2(900, 420), is_pressed: true)
  page.pass(4s)
  page.look()
  horse = page.twin.meadow.horse
  expect (page.pixel_of(horse.at, 0) - vec2(900, 420)).length() < 35
  expect page.percent(around(page.pixel_of(horse.at, 3.6), 12), is_bay) > 15
  expect page.percent(around(page.pixel_of(horse.at, 5.7), 2), is_red) > 50
  expect page.percent(around(vec2(800, 385), 10), is_trodden) > 40
  expect page.percent(around(vec2(700, 160), 10), is_trodden) < 10
}

test "the wake still shows 20 seconds after the horse has stopped, and then all is gold again" {
  set_time_limit(12m)
  var page = Viewer()
  page.point_at(vec2(900, 420), is_pressed: true)
  wake = List.filled_by(40, _ => {
    page.pass(100ms)
    page.pixel_of(page.twin.meadow.horse.at, 0.5)
  })

  // Some of it is hidden by the swallows and their lines.
  page.pass(20s)
  page.look()
  expect page.percent(wake, is_trodden) > 30
  page.pass(160s)
  page.look()
  expect page.percent(wake[..20], is_trodden) <= 10  // The rest is under the horse, or its shadow.
}

test "left alone for 25 seconds, the horse is at the left edge, and is whole" {
  set_time_limit(12m)
  var page = Viewer(1280, 800)
  page.pass(25s)
  page.look()
  horse = page.twin.meadow.horse
  expect horse.at.x < 1.5
  top = page.pixel_of(horse.at, 8).y
  edge = List.filled_by(45, k => vec2(0, top + F32(k * 2)))
  expect page.percent(edge, c => is_bay(c) or is_red(c)) == 0
  expect page.percent(edge.map(pixel => pixel + vec2(34, 0)), c => is_bay(c) or is_red(c)) > 25
}

// ## Swallows, insects and chicks

test "each swallow and insect is drawn where it is, and a blue line shows where a swallow was" {
  set_time_limit(12m)
  var page = Viewer(1440, 900)
  earlier = page.twin.meadow.swallows[..40].map(bird => page.pixel_of(bird.flight.at, bird.height))
  page.pass(300ms)
  page.look()
  meadow = page.twin.meadow
  birds = meadow.swallows.map(bird => page.pixel_of(bird.flight.at, bird.height))

  // A banking bird's pale belly begins at its middle, so this looks just inside the turn.
  backs = meadow.swallows[..40].map(bird => {
    birds[bird.id] + bird.flight.heading.perpendicular() * F32(0.7).copysign(bird.flight.bank)
  })

  expect page.percent(backs, is_navy) > 80
  expect page.percent(earlier, is_blue) > 40

  // A bird flies beak first, so the red of its face is ahead of its shoulders.
  faces = meadow.swallows[..40].map(bird => {
    forward = (
      page.pixel_of(bird.flight.at + bird.flight.heading, bird.height) - birds[bird.id]
    ).normalize_or_zero()
    birds[bird.id] + forward * 4.8
  })

  expect page.percent(faces, c => c.r > c.g * 3 / 2) > 25

  // An insect is faint while it rises or crosses the horse, and a swallow may cover it.
  in_plain_view = meadow.insects.air.values()
    .filter(midge => 1 < midge.age < 5 and (midge.at - meadow.horse.at).length() > 9)
    .map(midge => page.pixel_of(midge.at, hoof_height))
    .filter(pixel => birds.all(bird => (bird - pixel).length() > 14))
  expect page.percent(in_plain_view[..30], is_white) == 100
}

test "each barn's loft has rows of nests, with hungry chicks gaping in them" {
  set_time_limit(12m)
  var page = Viewer(1440, 900)
  page.look()
  expect page.percent(around(vec2(240, 700), 4), is_red) == 100
  expect page.percent(around(vec2(1200, 700), 4), is_green) == 100

  // These are the middles of the rims of the first nest and the last.
  for rim in [vec2(26.7, 745), vec2(1413.3, 878.6)] {
    expect page.percent(around(rim + vec2(0, 6), 3), is_mud) > 80
    expect page.percent(around(rim + vec2(5.5, -7), 4), is_gold) > 10
  }
}

test "after a minute there are chicks of every age, and those that have fledged sit on the wires" {
  set_time_limit(12m)
  var page = Viewer(1440, 900)

  // This skips the shower, whose drops would cross the fledglings, and whose mothers hide chicks.
  for _ in 0..2 { page.press("l", :later) }
  page.pass(1m)
  page.look()
  perched = page.twin.meadow.fledglings.birds.filter(bird => bird.is_sitting())
  expect perched.size > 10

  // Each has its back on one side and its breast on the other.
  for bird in perched {
    flanks =
      [F32(-0.13), 0.13].map(x => page.pixel_of(bird.flight.at + vec2(x, 0), bird.height + 0.3))
    expect page.percent(flanks, is_navy) == 50 and page.percent(flanks, is_white) == 50
  }

  expect page.percent([vec2(83, 90), vec2(462, 90)], c => c.b < 90) == 100  // These are poles.

  meadow = page.twin.meadow
  var eggs = List<Vec2>(), bare_crowns = List<Vec2>(), blue_crowns = List<Vec2>()
  for id, nest in meadow.insects.nests {
    if nest.chicks.is_empty() {
      eggs.push(page.pixel_on(page.in_loft(id), vec2(0.15, -0.12)))
    }

    for chick in nest.chicks.filter(other => other.hunger < 100) {
      x = (F32(chick.seat) - 1.5) * 0.42
      if chick.growth() < 7 {
        bare_crowns.push(page.pixel_on(page.in_loft(id), vec2(x, -0.2)))
      }

      if chick.growth() > 30 {
        blue_crowns.push(page.pixel_on(page.in_loft(id), vec2(x, -0.44)))
      }
    }
  }

  expect page.percent(eggs, is_white) > 60
  expect page.percent(bare_crowns, c => c.r > 210 and 110 < c.b < 180) > 60
  expect page.percent(blue_crowns, is_navy) > 80

  feeders = meadow.swallows.filter_map(bird => {
    :at_nest(some(seat)) = bird.errand else return none
    side: F32 = if bird.id % 2 == 0 { -0.36 } else { 0.36 }
    page.pixel_on(page.in_loft(bird.id / 2), vec2((F32(seat) - 1.5) * 0.42 + side, -0.57))
  })

  expect page.percent(feeders, is_navy) > 80
}

test "no parent's wing lies across a sign" {
  set_time_limit(12m)
  var page = Viewer(844, 390)
  page.pass(20s)

  // The white barn's words are dark, and these birds have its top row of nests.
  while page.twin.meadow.swallows[72..90].count(bird => bird.errand is :at_nest(some(_))) < 4 {
    page.pass(100ms)
  }

  page.look()
  expect page.percent(List.filled_by(90, k => vec2(F32(287 + k * 3), 310)), is_blue) == 0
}

// ## Night and weather

test "at night the meadow is blue, the doors and the rider are lit, and the insects glow" {
  set_time_limit(12m)
  var page = Viewer()
  for _ in 0..8 { page.press("l", :later) }
  page.look()
  meadow = page.twin.meadow
  midges = meadow.insects.air.values().filter(midge => 3 < midge.age < 6)[..40]
  expect page.percent(around(vec2(860, 400), 40), c => is_blue(c) and c.b < 140) > 90
  expect page.percent(around(page.pixel_of(meadow.field.door(2), 2.8), 5), is_gold) > 80
  expect page.percent(
    midges.map(midge => page.pixel_of(midge.at, hoof_height)),
    c => is_green(c) and c.g > 180,
  ) > 50
  expect page.percent(around(page.pixel_of(meadow.horse.at, 5.7), 2), c => c.r > c.b + 20) > 50
  expect page.tab.count(css("header.after-dark")) == 1

  // Insects that are still in the grass glimmer too, in the patches whose turn it is.
  glimmers = List
    .filled_by(640, k => 2560 + k)
    .filter(patch => (F32(meadow.steps) / 120 + random(patch) * 100).sin() > 0.995)
    .map(
      patch => meadow.field.middle_of(patch)
        + vec2(random(patch + 5000), random(patch + 10_000)) * 2
        - 1
    )
    .filter(ground => meadow.field.confine(ground, 1) == ground)
  expect page.percent(glimmers.map(ground => page.pixel_of(ground, 0.5)), is_green) > 50
}

fn is_gray(c: TestColor) -> Bool { 110 < c.r <= c.b < c.r + 35 }
fn is_bow_green(c: TestColor) -> Bool { c.g > c.r + 25 and c.g > c.b + 10 }

// The pixels of a row that crosses the sky, this many meters up.
fn across_the_sky(page: Viewer, height: F32) -> List<Vec2> {
  List.filled_by(120, k => vec2(page.size.x * F32(k) / 120, page.pixel_of(Vec2.zero(), height).y))
}

test "rain falls from a gray sky, insects show through it, and a rainbow stands after it" {
  set_time_limit(12m)
  var page = Viewer(1280, 800)
  page.press("l", :later)
  page.pass(8s)
  page.look()
  expect page.percent(across_the_sky(page, 11), is_gray) > 90
  expect page.percent(across_the_sky(page, 10), is_bow_green) == 0

  // Nothing but rain is pale in this stretch of the grass, which has no daisies or flight lines.
  grass = List.filled_by(150, k => vec2(F32(1030 + k), 545))
  expect 0 < page.percent(grass, c => c.b > 130) < 25

  // Even in the thick of the flock, these all show, unless they're faint for crossing the horse.
  meadow = page.twin.meadow
  middle = page.pixel_of(meadow.horse.at, 4.4)
  risen = meadow.insects.air.values()
    .filter(midge => midge.height() > 0.95)
    .map(midge => page.pixel_of(midge.at, 0.6))
    .filter(pixel => (pixel - middle).length() > 46)
  expect page.percent(risen[..30], is_white) > 90

  page.pass(47s)
  page.look()
  expect page.percent(across_the_sky(page, 10), is_bow_green) > 1
  expect page.percent(grass, c => c.b > 130) == 0
  page.pass(16s)
  page.look()
  expect page.percent(across_the_sky(page, 10), is_bow_green) == 0
}
