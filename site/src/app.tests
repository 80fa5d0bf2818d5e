import shading { Vec2, direction, random, vec2 }
import test_tabs { BrowserTab, TestColor, css, open_tab, wait }
import ./life/midge { hoof_height }
import ./viewer {
  Viewer, around, box_at, circle, counts_on, expect_apart_inside, is_bay, is_blue, is_gold,
  is_green, is_inside, is_mud, is_navy, is_red, is_sky_blue, is_trodden, is_white, lens_in,
  open_page, window_sizes,
}

with test_tabs

test "three barns stand in golden grass, under a hedge and a blue sky" {
  set_time_limit(12m)
  var page = Viewer()
  page.look()
  expect page.percent(around(vec2(860, 400), 40), is_gold) > 80
  expect page.percent(around(vec2(600, 103), 6), is_green) > 60
  expect page.percent(around(vec2(200, 20), 15), is_sky_blue) > 60
  expect page.percent(around(vec2(150, 365), 8), is_red) > 70
  expect page.percent(around(vec2(440, 172), 8), c => c.r > 130 and c.b > 130) > 70
  expect page.percent(around(vec2(810, 252), 8), is_green) > 70
  expect page.percent(around(vec2(850, 284), 4), c => c.r < 160) > 70  // This is a barn's shadow.

  // The tips of the farthest blades stand out against the hedge.
  expect 10 < page.percent(List.filled_by(25, k => vec2(F32(600 + k * 3), 116)), is_gold) < 100
}

test "the horse canters to a pointer that's held down, and leaves a wake" {
  set_time_limit(12m)
  var page = Viewer()
  page.point_at(vec2(900, 420), is_pressed: true)
  page.pass(4s)
  page.look()
  horse = page.twin.meadow.horse
  expect (page.pixel_of(horse.at, 0) - vec2(900, 420)).length() < 35
  expect page.percent(around(page.pixel_of(horse.at, 3.6), 12), is_bay) > 15
  expect page.percent(around(page.pixel_of(horse.at, 5.7), 2), is_red) > 50
  expect page.percent(around(vec2(800, 385), 10), is_trodden) > 40
  expect page.percent(around(vec2(700, 160), 10), is_trodden) < 10
}

test "the wake still shows 20 seconds after the horse has stopped, and then all is gold again" {
  set_time_limit(12m)
  var page = Viewer()
  page.point_at(vec2(900, 420), is_pressed: true)
  wake = List.filled_by(40, _ => {
    page.pass(100ms)
    page.pixel_of(page.twin.meadow.horse.at, 0.5)
  })

  // Some of it is hidden by the swallows and their lines.
  page.pass(20s)
  page.look()
  expect page.percent(wake, is_trodden) > 30
  page.pass(160s)
  page.look()
  expect page.percent(wake[..20], is_trodden) <= 10  // The rest is under the horse, or its shadow.
}

test "each swallow and insect is drawn where it is, and a blue line shows where a swallow was" {
  set_time_limit(12m)
  var page = Viewer(1440, 900)
  earlier = page.twin.meadow.swallows[..40].map(bird => page.pixel_of(bird.flight.at, bird.height))
  page.pass(300ms)
  page.look()
  meadow = page.twin.meadow
  birds = meadow.swallows.map(bird => page.pixel_of(bird.flight.at, bird.height))

  // A banking bird's pale belly begins at its middle, so this looks just inside the turn.
  backs = meadow.swallows[..40].map(bird => {
    birds[bird.id] + bird.flight.heading.perpendicular() * F32(0.7).copysign(bird.flight.bank)
  })

  expect page.percent(backs, is_navy) > 80
  expect page.percent(earlier, is_blue) > 40

  // A bird flies beak first, so the red of its face is ahead of its shoulders.
  faces = meadow.swallows[..40].map(bird => {
    forward = (
      page.pixel_of(bird.flight.at + bird.flight.heading, bird.height) - birds[bird.id]
    ).normalize_or_zero()
    birds[bird.id] + forward * 4.8
  })

  expect page.percent(faces, c => c.r > c.g * 3 / 2) > 25

  // An insect is faint while it rises or crosses the horse, and a swallow may cover it.
  in_plain_view = meadow.insects.air.values()
    .filter(midge => 1 < midge.age < 5 and (midge.at - meadow.horse.at).length() > 9)
    .map(midge => page.pixel_of(midge.at, hoof_height))
    .filter(pixel => birds.all(bird => (bird - pixel).length() > 14))
  expect page.percent(in_plain_view[..30], is_white) == 100
}

test "each barn's loft has rows of nests, with hungry chicks gaping in them" {
  set_time_limit(12m)
  var page = Viewer(1440, 900)
  page.look()
  expect page.percent(around(vec2(240, 700), 4), is_red) == 100
  expect page.percent(around(vec2(1200, 700), 4), is_green) == 100

  // These are the middles of the rims of the first nest and the last.
  for rim in [vec2(26.7, 745), vec2(1413.3, 878.6)] {
    expect page.percent(around(rim + vec2(0, 6), 3), is_mud) > 80
    expect page.percent(around(rim + vec2(5.5, -7), 4), is_gold) > 10
  }
}

test "after a minute there are chicks of every age, and those that have fledged sit on the wires" {
  set_time_limit(12m)
  var page = Viewer(1440, 900)

  // This skips the shower, whose drops would cross the fledglings, and whose mothers hide chicks.
  for _ in 0..2 { page.press("l", :later) }
  page.pass(1m)
  page.look()
  perched = page.twin.meadow.fledglings.birds.filter(bird => bird.is_sitting())
  expect perched.size > 10

  // Each has its back on one side and its breast on the other.
  for bird in perched {
    flanks =
      [F32(-0.13), 0.13].map(x => page.pixel_of(bird.flight.at + vec2(x, 0), bird.height + 0.3))
    expect page.percent(flanks, is_navy) == 50 and page.percent(flanks, is_white) == 50
  }

  expect page.percent([vec2(83, 90), vec2(462, 90)], c => c.b < 90) == 100  // These are poles.

  meadow = page.twin.meadow
  var eggs = List<Vec2>(), bare_crowns = List<Vec2>(), blue_crowns = List<Vec2>()
  for id, nest in meadow.insects.nests {
    if nest.chicks.is_empty() {
      eggs.push(page.pixel_on(page.in_loft(id), vec2(0.15, -0.12)))
    }

    for chick in nest.chicks.filter(other => other.hunger < 100) {
      x = (F32(chick.seat) - 1.5) * 0.42
      if chick.growth() < 7 {
        bare_crowns.push(page.pixel_on(page.in_loft(id), vec2(x, -0.2)))
      }

      if chick.growth() > 30 {
        blue_crowns.push(page.pixel_on(page.in_loft(id), vec2(x, -0.44)))
      }
    }
  }

  expect page.percent(eggs, is_white) > 60
  expect page.percent(bare_crowns, c => c.r > 210 and 110 < c.b < 180) > 60
  expect page.percent(blue_crowns, is_navy) > 80

  feeders = meadow.swallows.filter_map(bird => {
    :at_nest(some(seat)) = bird.errand else return none
    side: F32 = if bird.id % 2 == 0 { -0.36 } else { 0.36 }
    page.pixel_on(page.in_loft(bird.id / 2), vec2((F32(seat) - 1.5) * 0.42 + side, -0.57))
  })

  expect page.percent(feeders, is_navy) > 80
}

test "the page counts the insects, and each barn's sign says how it's doing" {
  set_time_limit(12m)
  var page = Viewer()
  expect page.tab.texts(css(".signs li:nth-child(3) span")) == ["0 fledged"]
  page.pass(25s)
  expect page.tab.texts(css("h1")) == ["Swallows at Hoof Height"]
  (meadow, insects) = (page.twin.meadow, page.twin.meadow.insects)
  expect page.tab.texts(css(".census li")) == [
    "{insects.grass.sum().with_commas()} insects in the grass",
    "{insects.air.size.with_commas()} in the air",
    "{insects.beaks.sum().with_commas()} in beaks",
    "{insects.nests.sum(nest => nest.eaten).with_commas()} eaten",
  ]

  expect page.tab.texts(css(".signs h2")) == ["Red barn", "White barn", "Green barn"]
  for barn in 0..3 {
    load = F64(meadow.latest_beakfuls[barn].sum(beakful => beakful.load)) / 16
    meters = meadow.latest_beakfuls[barn].sum(beakful => F64(beakful.meters)) / 16
    expect page.tab.texts(css(".signs li:nth-child({barn + 1}) span")) == [
      "{load.to_fixed(1)} a beakful, from {meters.to_fixed(0)} m",
      "{meadow.fledglings.raised[barn]} fledged",
    ]
  }
}

test "each sign shows its name, load, distance and fledglings whole, in a window of any size" {
  set_time_limit(12m)
  tab = open_page(390, 780)
  wait(25s)
  for (width, height) in window_sizes {
    tab.resize(width, height)
    for barn, board in tab.bounding_boxes(css(".signs li")) {
      parts = tab.bounding_boxes(css(".signs li:nth-child({barn + 1}) > *"))
      expect parts.size == 3
      expect_apart_inside(parts, board)
    }

    expect not tab.overflows_horizontally(css(".signs li, .signs li > *"))
  }
}

test "no parent's wing lies across a sign" {
  set_time_limit(12m)
  var page = Viewer(844, 390)
  page.pass(20s)

  // The white barn's words are dark, and these birds have its top row of nests.
  while page.twin.meadow.swallows[72..90].count(bird => bird.errand is :at_nest(some(_))) < 4 {
    page.pass(100ms)
  }

  page.look()
  expect page.percent(List.filled_by(90, k => vec2(F32(287 + k * 3), 310)), is_blue) == 0
}

test "pressing a nest shows it close up, with its parents' turns and what they're doing" {
  set_time_limit(12m)
  var page = Viewer(1440, 900)
  page.point_at(vec2(720, 790), is_pressed: true)
  page.pass(400ms)
  page.look()
  (meadow, mother) = (page.twin.meadow, page.twin.meadow.swallows[98])
  meters = (mother.flight.at - meadow.field.door(1)).length().to_int_clamped()
  expect page.tab.texts(css(".caption h2")) == ["White barn, nest 14"]
  expect page.tab.texts(css(".caption p"))[1]
    == "She is {meters} m out, has {meadow.insects.beaks[98]} and wants {2 + meters / 9}."

  radius = mother.flight.tightest_turn()
  center = mother.flight.at + mother.flight.heading.perpendicular() * radius
  turn = List.filled_by(20, k => page.pixel_of(center + direction(F32(k)) * radius, mother.height))
  expect page.percent(turn, is_white) > 70

  aims = [98, 99].filter_map(parent => meadow.swallows[parent].aim(meadow.insects))
  target = circle(page.pixel_of(aims[0], hoof_height), 8.3, 12, 1)
  expect page.percent(target, is_red) > 70

  // The lens has the nest's wall, and above it a row of four hungry chicks.
  expect page.percent(around(vec2(1339, 612), 8), is_mud) > 80
  for x in [F32(1296), 1325, 1354, 1382] {
    expect page.percent(
      List.filled_by(10, k => vec2(x, 568 + F32(k) * 2.5)),
      c => c.r > 230 and c.b < 100,
    ) > 20
  }

  page.tab.pointer_up()
  page.tab.click("Stop watching")
  page.pass(100ms)
  expect page.tab.count(css(".caption")) == 0
}

test "at night the meadow is blue, the doors and the rider are lit, and the insects glow" {
  set_time_limit(12m)
  var page = Viewer()
  for _ in 0..8 { page.press("l", :later) }
  page.look()
  meadow = page.twin.meadow
  midges = meadow.insects.air.values().filter(midge => 3 < midge.age < 6)[..40]
  expect page.percent(around(vec2(860, 400), 40), c => is_blue(c) and c.b < 140) > 90
  expect page.percent(around(page.pixel_of(meadow.field.door(2), 2.8), 5), is_gold) > 80
  expect page.percent(
    midges.map(midge => page.pixel_of(midge.at, hoof_height)),
    c => is_green(c) and c.g > 180,
  ) > 50
  expect page.percent(around(page.pixel_of(meadow.horse.at, 5.7), 2), c => c.r > c.b + 20) > 50
  expect page.tab.count(css("header.after-dark")) == 1

  // Insects that are still in the grass glimmer too, in the patches whose turn it is.
  glimmers = List
    .filled_by(640, k => 2560 + k)
    .filter(patch => (F32(meadow.steps) / 120 + random(patch) * 100).sin() > 0.995)
    .map(
      patch => meadow.field.middle_of(patch)
        + vec2(random(patch + 5000), random(patch + 10_000)) * 2
        - 1
    )
    .filter(ground => meadow.field.confine(ground, 1) == ground)
  expect page.percent(glimmers.map(ground => page.pixel_of(ground, 0.5)), is_green) > 50
}

test "hints come and go, the ride can be paused, and there's help" {
  set_time_limit(12m)
  tab = open_page()
  expect tab.is_visible("Lead the horse with your pointer, and hold it down to canter.")
  tab.click("Pause")
  counts = tab.texts(css(".census li"))
  wait(11s)
  expect tab.is_visible("Press a nest to watch its parents hunt.")
  wait(10s)
  expect tab.count(css(".notice")) == 0 and tab.texts(css(".census li")) == counts
  tab.click("Resume")
  wait(1s)
  expect tab.texts(css(".census li")) != counts

  tab.click("Help")
  expect tab.has_text(css("dialog"), "The horse follows your pointer")
  tab.click("Ride on")
  expect tab.count(css("dialog")) == 0
}

// A pole is 10.4 m tall, and the head of a fledgling on the top wire reaches 10.6 m.
fn expect_words_above_wires(page: Viewer) {
  skyline = page.pixel_of(Vec2.zero(), 10.65).y
  open_sky = box_at(Vec2.zero(), vec2(page.size.x, skyline))
  expect_apart_inside(page.tab.bounding_boxes(css("h1, .census li, .buttons")), open_sky)
}

test "no pole or wire crosses a word when a phone is turned on its side" {
  set_time_limit(12m)
  var page = Viewer(390, 780)
  page.pass(25s)
  page.resize(844, 390)
  page.look()
  expect_words_above_wires(page)

  // The poles are drawn where the twin has them.
  for (height, share) in [(F32(10.1), 100), (10.9, 0)] {
    tops = [F32(7), 39, 71, 103].map(x => page.pixel_of(vec2(x, 0), height))
    expect page.percent(tops, c => c.b < 150) == share
  }
}

test "the words and buttons are above the wires in a window of any size" {
  set_time_limit(12m)
  var page = Viewer()
  odd_sizes = List.filled_by(30, k => (320 + k * 379 % 1300, 280 + k * 233 % 700))
  for (width, height) in odd_sizes + window_sizes {
    page.resize(width, height)
    page.pass(100ms)
    expect_words_above_wires(page)
  }

  page.pass(100ms)
  page.expect_same_ride()
}

// How much of a small window's meadow the flight lines and their birds cover.
fn blue_over_meadow(page: Viewer) -> Int {
  pixels = List.filled_by(300, k => vec2(F32(20 + k % 20 * 16), F32(180 + k / 20 * 14)))
  page.percent(pixels, c => c.b > 110 and c.r < 200)
}

test "at 353x520, the meadow stays put and keeps its lines as the thousandth insect is eaten" {
  set_time_limit(12m)
  var page = Viewer(353, 520)
  page.pass(19800ms)
  page.look()
  (header, lines) = (page.tab.bounding_box(css("main > header")), blue_over_meadow(page))
  page.pass(100ms)
  page.look()
  expect blue_over_meadow(page) >= lines * 3 / 4
  page.pass(1900ms)
  expect page.twin.meadow.insects.census().eaten > 1000
  expect page.tab.bounding_box(css("main > header")) == header
  page.expect_same_ride()
}

// Small phones, and windows on each side of the widths at which the styles change.
const tight_sizes = [
  (280, 500), (344, 500), (353, 520), (360, 640), (375, 553), (479, 700), (480, 700), (740, 740),
  (741, 740), (840, 1400), (841, 1400),
]

// The picture's layout depends on nothing but the window's shape and the bottom of the header.
fn header_bottoms(tab: BrowserTab) -> List<F64> {
  (List.filled_by(30, k => (300 + k * 4, 560)) + tight_sizes + window_sizes).map(
    ((width, height)) => {
      tab.resize(width, height)
      header = tab.bounding_box(css("main > header"))
      header.y + header.height
    }
  )
}

test "the words leave the meadow the same room in any window, whatever they say" {
  set_time_limit(12m)
  with_no_counts = header_bottoms(open_tab("/"))
  tab = open_page()
  for key in ["n", "l", "?"] {
    wait(12s)
    tab.press("p")
    tab.press(key)
    expect header_bottoms(tab) == with_no_counts
    tab.press("p")
  }
}

// A million takes six hours to eat, so this works out how wide each row would be by then.
test "the longest counts have room, whole and above the wires, in any window" {
  set_time_limit(12m)
  var page = Viewer()
  longest = ["36,000", "3,000", "1,200", "1,000,000"]
  for (width, height) in tight_sizes[..] + window_sizes {
    page.resize(width, height)
    page.pass(100ms)
    expect_words_above_wires(page)
    (figures, counts) = (counts_on(page.tab), page.tab.bounding_boxes(css(".census li")))

    // The first has five digits, and a comma that's half as wide.
    digit = page.tab.bounding_boxes(css(".census b"))[0].width / 5.5
    for count in counts {
      row = [0, 1, 2, 3].filter(k => counts[k].y == count.y)
      (first, last) = (counts[row[0]], counts[row[row.size - 1]])
      growth = F64(row.sum(k => longest[k].size - figures[k].size)) * digit
      taken = page.tab.bounding_boxes(css("h1, .buttons"))
        .filter(box => box.y + box.height > count.y)
        .sum(box => box.width + 16)
      expect last.x + last.width - first.x + growth <= F64(width - 32) - taken
    }
  }
}

test "a hint comes as the sky grays, and the tally stays with the rainbow while the ride is paused" {
  set_time_limit(12m)
  var page = Viewer()
  page.pass(40s)
  expect page.tab.count(css(".notice")) == 0
  page.pass(1s)
  expect page.tab.is_visible("Rain is coming. Keep the horse moving through fresh grass.")
  page.pass(10s)
  expect page.tab.count(css(".notice")) == 0

  page.pass(5s)
  page.press("l", :later)
  page.tab.press("p")
  wait(30s)
  caught = page.twin.meadow.tally.caught_in(0)
  expect caught > 100
  expect page.tab.texts(css(".notice")) == ["The swallows caught {caught} in that shower."]

  // The pointer leads the horse right through it.
  page.tab.press("p")
  box = page.tab.bounding_box(css(".notice"))
  page.point_at(vec2(F32(box.x + box.width / 2), F32(box.y + box.height / 2)), is_pressed: true)
  page.pass(14s)
  page.expect_same_ride()
  expect page.tab.count(css(".notice")) == 1
  page.pass(1s)
  expect page.tab.count(css(".notice")) == 0

  page.tab.pointer_up()
  page.tab.click("Help")
  expect page.tab.has_text(css("dialog"), "Twice a day it rains.")
}

test "the tally is whole, and clear of a watched nest's caption and lens, in a window of any size" {
  set_time_limit(12m)
  tab = open_page()
  tab.press("l")
  wait(30s)
  for _ in 0..4 { tab.press("l") }
  tab.press("n")
  tab.press("p")
  wait(100ms)
  expect tab.has_text(css(".notice"), "The swallows caught 0 in that shower. Your best is 1,")
  for (width, height) in window_sizes {
    tab.resize(width, height)
    wait(100ms)
    size = vec2(F32(width), F32(height))
    lens = lens_in(size)
    around_lens = box_at(lens.center - lens.radius, vec2(2, 2) * lens.radius)
    boxes = tab.bounding_boxes(css("main > header, .notice, .caption")) + [around_lens]
    expect boxes.size == 4
    expect_apart_inside(boxes, box_at(Vec2.zero(), size * vec2(1, 0.76)))
  }
}

fn is_gray(c: TestColor) -> Bool { 110 < c.r <= c.b < c.r + 35 }
fn is_bow_green(c: TestColor) -> Bool { c.g > c.r + 25 and c.g > c.b + 10 }

// The pixels of a row that crosses the sky, this many meters up.
fn across_the_sky(page: Viewer, height: F32) -> List<Vec2> {
  List.filled_by(120, k => vec2(page.size.x * F32(k) / 120, page.pixel_of(Vec2.zero(), height).y))
}

test "rain falls from a gray sky, insects show through it, and a rainbow stands after it" {
  set_time_limit(12m)
  var page = Viewer(1280, 800)
  page.press("l", :later)
  page.pass(8s)
  page.look()
  expect page.percent(across_the_sky(page, 11), is_gray) > 90
  expect page.percent(across_the_sky(page, 10), is_bow_green) == 0

  // Nothing but rain is pale in this stretch of the grass, which has no daisies or flight lines.
  grass = List.filled_by(150, k => vec2(F32(1030 + k), 545))
  expect 0 < page.percent(grass, c => c.b > 130) < 25

  // Even in the thick of the flock, these all show, unless they're faint for crossing the horse.
  meadow = page.twin.meadow
  middle = page.pixel_of(meadow.horse.at, 4.4)
  risen = meadow.insects.air.values()
    .filter(midge => midge.height() > 0.95)
    .map(midge => page.pixel_of(midge.at, 0.6))
    .filter(pixel => (pixel - middle).length() > 46)
  expect page.percent(risen[..30], is_white) > 90

  page.pass(47s)
  page.look()
  expect page.percent(across_the_sky(page, 10), is_bow_green) > 1
  expect page.percent(grass, c => c.b > 130) == 0
  page.pass(16s)
  page.look()
  expect page.percent(across_the_sky(page, 10), is_bow_green) == 0
}

test "left alone for 25 seconds, the horse is at the left edge, and is whole" {
  set_time_limit(12m)
  var page = Viewer(1280, 800)
  page.pass(25s)
  page.look()
  horse = page.twin.meadow.horse
  expect horse.at.x < 1.5
  top = page.pixel_of(horse.at, 8).y
  edge = List.filled_by(45, k => vec2(0, top + F32(k * 2)))
  expect page.percent(edge, c => is_bay(c) or is_red(c)) == 0
  expect page.percent(edge.map(pixel => pixel + vec2(34, 0)), c => is_bay(c) or is_red(c)) > 25
}

test "a caption's words and buttons are whole, and clear of each other and the lens, in any window" {
  set_time_limit(12m)
  var page = viewer.watching_at_second_240()
  if each(false, true) { page.press("w", :whistle) }
  page.pass(10s)
  page.tab.press("p")
  for (width, height) in window_sizes {
    page.tab.resize(width, height)
    wait(100ms)
    size = vec2(F32(width), F32(height))
    lens = lens_in(size)
    beside_lens = box_at(Vec2.zero(), vec2(lens.center.x - lens.radius * 1.03, size.y * 0.76))
    caption = page.tab.bounding_box(css(".caption"))
    parts = page.tab.bounding_boxes(css(".caption > *"))
    whistle = page.tab.bounding_box("Whistle")
    expect is_inside(caption, beside_lens) and parts.all(part => is_inside(part, caption))
    expect parts.count(part => part.overlaps(whistle)) == 1 and whistle.height >= 24
    expect not page.tab.overflows_horizontally(css(".caption, .caption > *"))
  }
}
