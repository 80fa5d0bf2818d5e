import shading { direction }
import test_tabs { TestColor, css, wait }
import ../life/flight
import ../life/horse { Horse }
import ../life/midge { hoof_height }
import ../life/swallow { Swallow }
import ../viewer {
  Viewer, around, box_at, circle, counts_on, errands_on, is_bay, is_inside, is_jade, is_magenta,
  is_mud, is_navy, is_red, is_under, is_white, lens_in, watching_at_second_240, window_sizes,
}
import ./marks { Mark }
import ./rider
import ./stage { project }
import ./strokes { Stroke }

with test_tabs

test "pressing a nest shows it close up, with its parents' turns and what they're doing" {
  set_time_limit(12m)
  var page = Viewer(1440, 900)
  page.point_at(vec2(720, 790), is_pressed: true)
  page.pass(400ms)
  page.look()
  (meadow, mother) = (page.twin.meadow, page.twin.meadow.swallows[98])
  meters = (mother.flight.at - meadow.field.door(1)).length().to_int_clamped()
  expect page.tab.texts(css(".caption h2")) == ["White barn, nest 14"]
  expect page.tab.texts(css(".caption p"))[1]
    == "She is {meters} m out, has {meadow.insects.beaks[98]} and wants {2 + meters / 9}."

  radius = mother.flight.tightest_turn()
  center = mother.flight.at + mother.flight.heading.perpendicular() * radius
  turn = List.filled_by(20, k => page.pixel_of(center + direction(F32(k)) * radius, mother.height))
  expect page.percent(turn, is_white) > 70

  aims = [98, 99].filter_map(parent => meadow.swallows[parent].aim(meadow.insects))
  target = circle(page.pixel_of(aims[0], hoof_height), 8.3, 12, 1)
  expect page.percent(target, is_red) > 70

  // The lens has the nest's wall, and above it a row of four hungry chicks.
  expect page.percent(around(vec2(1339, 612), 8), is_mud) > 80
  for x in [F32(1296), 1325, 1354, 1382] {
    expect page.percent(
      List.filled_by(10, k => vec2(x, 568 + F32(k) * 2.5)),
      c => c.r > 230 and c.b < 100,
    ) > 20
  }

  page.tab.pointer_up()
  page.tab.click("Stop watching")
  page.pass(100ms)
  expect page.tab.count(css(".caption")) == 0
}

// How many pixels it is from a place to the nearest part of a parent's tag.
fn gap_to_tag(page: Viewer, pronoun: Str, pixel: Vec2) -> F32 {
  box = page.tab.bounding_box(css(".tags .tag", text: pronoun))
  corner = vec2(F32(box.x), F32(box.y))
  (pixel.max(corner).min(corner + vec2(F32(box.width), F32(box.height))) - pixel).length()
}

fn watched_pair(page: Viewer) -> List<Swallow> {
  nest = page.twin.watched else panic("no nest is watched")
  page.twin.meadow.swallows[nest * 2..nest * 2 + 2]
}

fn is_in_the_thick(bird: Swallow, meadow: Meadow) -> Bool {
  bird.errand is :chasing(_)
    and meadow.swallows.count(other => (other.flight.at - bird.flight.at).length() < 10) > 10
}

fn expect_pair_marked(page: Viewer) {
  for id, pronoun in ["She", "He"] {
    bird = watched_pair(page)[id]
    pixel = page.pixel_of(bird.flight.at, bird.height)
    ring = circle(pixel, 2.1 * page.meter(), 12, 0.52)
    expect bird.errand is not :at_nest(_)
    expect page.percent(ring, c => if id == 0 { is_magenta(c) } else { is_jade(c) }) > 60
    expect gap_to_tag(page, pronoun, pixel) < 2.5 * page.meter()
  }
}

test "a still picture shows which bird is she and which is he, by day and by night" {
  set_time_limit(12m)
  (width, height) = each((390, 780), (1280, 800))
  var page = Viewer(width, height)
  page.pass(25s)
  loop {
    page.press("n", :watch_next)
    if watched_pair(page).all(bird => is_in_the_thick(bird, page.twin.meadow)) { break }
  }

  page.look()
  expect_pair_marked(page)
  expect page.tab.texts(css(".tag.mother")) == ["She", "She"]  // One of each is in the caption.
  expect page.tab.texts(css(".tag.father")) == ["He", "He"]

  for _ in 0..7 { page.press("l", :later) }
  page.look()
  expect page.tab.count(css("header.after-dark")) == 1
  expect_pair_marked(page)

  pair = watched_pair(page).map(bird => bird.id)
  page.press("escape", :stop_watching)
  page.look()
  expect page.tab.count(css(".tag")) == 0
  for bird in pair.map(id => page.twin.meadow.swallows[id]) {
    sides = [F32(-2.1), 2.1].map(x => page.pixel_of(bird.flight.at + vec2(x, 0), bird.height))
    expect page.percent(sides, c => is_magenta(c) or is_jade(c)) == 0
  }
}

test "each parent's tag is in the window, and stays with it on the wing and at the nest" {
  set_time_limit(12m)
  var page = Viewer(), on_the_wing = 0, at_the_nest = 0
  for (width, height) in window_sizes {
    page.resize(width, height)
    page.press("n", :watch_next)
    for _ in 0..4 {
      page.pass(600ms)
      meadow = page.twin.meadow
      expect page.tab.bounding_boxes(css(".tags .tag")).all(box => is_inside(box, page.window()))
      for parent, pronoun in ["She", "He"] {
        bird = watched_pair(page)[parent]
        if bird.errand is :at_nest(_) {
          expect gap_to_tag(page, pronoun, page.lens().center) < page.lens().radius
          at_the_nest += 1
        } else if is_by_the_lens(page, bird) {
          expect_tags_off_lens(page, [pronoun])
        } else if meadow.field.confine(bird.flight.at, 3) == bird.flight.at {
          gap = gap_to_tag(page, pronoun, page.pixel_of(bird.flight.at, bird.height))

          // By the horse, a tag may step aside.
          meters: F32 = if (bird.flight.at - meadow.horse.at).length() < 12 { 11 } else { 2.5 }
          expect gap < meters * page.meter()
          on_the_wing += 1
        }
      }
    }
  }

  expect on_the_wing > 40 and at_the_nest > 0
}

test "a brooding mother spreads her wings in the rows and the close-up, and her chicks peep out" {
  set_time_limit(12m)
  var page = Viewer(1440, 900)
  page.press("l", :later)
  page.pass(20s)
  loop {
    page.press("n", :watch_next)
    pair = watched_pair(page)
    if page.twin.meadow.is_brooding(pair[0].id) and pair[1].errand is :chasing(_) { break }
  }

  page.look()
  (meadow, magnified) = (page.twin.meadow, in_lens(0, page.view()))
  expect page.tab.texts(css(".caption p"))[1] == "She is keeping the chicks dry."
  wings = [vec2(-0.6, -0.45), vec2(-0.3, -0.49), vec2(0.3, -0.49), vec2(0.6, -0.45)]
  expect page.percent(wings.map(at => page.pixel_on(magnified, at)), is_navy) == 100
  bills = [F32(-0.63), -0.21, 0.21, 0.63].map(x => page.pixel_on(magnified, vec2(x, -0.1)))
  expect page.percent(bills, c => c.r > 200 and c.b < 130) == 100

  // In the rows, these nests have young chicks, and no father in the way.
  young = List.filled_by(108, id => id).filter(id => {
    meadow.insects.nests[id].needs_brooding()
      and meadow.swallows[id * 2 + 1].errand is not :at_nest(_)
  })

  brooded = young.filter(id => meadow.is_brooding(id * 2))
  in_rows = brooded.flat_map(id => wings.map(at => page.pixel_on(page.in_loft(id), at)))
  expect brooded.size > 10 and page.percent(in_rows, is_navy) == 100

  // A skip ends the rain. She's still at the nest in this frame, but only sitting.
  page.tab.press("p")
  page.tab.press("l")
  page.tab.set_gpu_drawing(true)
  wait(100ms)
  expect page.tab.texts(css(".caption p"))[1] == "She is sitting at the nest."
  expect page.percent(wings[1..].map(at => page.pixel_on(magnified, at)), is_navy) == 0
}

fn expect_nothing_through_rim(page: Viewer) {
  rim = circle(page.lens().center, page.lens().radius, 90, 0.07)
  expect page.percent(rim, is_white) == 100
}

test "no wing or tail crosses the close-up's rim, whether a parent is feeding or sitting" {
  set_time_limit(12m)
  var page = Viewer(1280, 800)
  page.pass(20s)

  // Each would reach farthest when it feeds the chick at its own end, if it didn't turn inward.
  for (parent, seat) in [(0, 0), (1, 3)] {
    var feeder: Swallow? = none
    while feeder is none {
      page.pass(100ms)
      feeder = page.twin.meadow.swallows.first_where(
        bird => bird.id % 2 == parent and bird.errand == :at_nest(seat) and bird.pause > 0.15
      )
    }

    while page.twin.watched != feeder.map(bird => bird.id / 2) { page.press("n", :watch_next) }
    page.look()
    expect_nothing_through_rim(page)
    back = page.pixel_on(in_lens(0, page.view()), vec2(F32(parent * 2 - 1) * 0.27, -0.57))
    expect page.percent([back], is_navy) == 100
  }

  for _ in 0..7 { page.press("l", :later) }
  page.pass(20s)
  page.look()
  expect watched_pair(page).all(bird => bird.errand == :at_nest(none))
  expect_nothing_through_rim(page)
}

test "at night both tags are inside the close-up's rim, and apart, in a window of any size" {
  set_time_limit(12m)
  var page = Viewer()
  for _ in 0..7 { page.press("l", :later) }
  page.press("n", :watch_next)
  page.pass(35s)
  for (width, height) in window_sizes {
    page.resize(width, height)
    page.pass(100ms)
    boxes = page.tab.bounding_boxes(css(".tags .tag"))
    expect boxes.size == 2 and boxes[0].x + boxes[0].width < boxes[1].x
    for box in boxes {
      // A tag's ends are round.
      for x in [box.x + box.height / 2, box.x + box.width - box.height / 2] {
        end = vec2(F32(x), F32(box.y + box.height / 2))
        expect (end - page.lens().center).length() + F32(box.height / 2) < page.lens().radius * 0.95
      }
    }
  }
}

// How much of a circle around the rider's head is paler than the grass.
fn pale_around_rider(page: Viewer, meters: F32) -> Int {
  head = page.pixel_of(page.twin.meadow.horse.at, 7)
  page.percent(circle(head, meters * page.meter(), 30, 0.21), c => c.b > 130)
}

test "a whistle's ring spreads from the rider and fades, and there's none with no nest watched" {
  set_time_limit(12m)
  var page = Viewer()

  // Insects and flight lines are pale too, so the horse stands until the crowd has gone.
  page.point_at(vec2(600, 350), is_pressed: true)
  page.pass(30s)
  page.press("w", :whistle)
  page.pass(200ms)
  page.look()
  expect pale_around_rider(page, 6) < 30

  page.press("n", :watch_next)
  page.press("w", :whistle)
  page.pass(200ms)
  page.look()
  expect pale_around_rider(page, 6) > 90 and pale_around_rider(page, 10) < 30
  page.pass(200ms)
  page.look()
  expect pale_around_rider(page, 6) < 30 and pale_around_rider(page, 10) > 90
  page.pass(800ms)
  page.look()
  expect pale_around_rider(page, 22) < 30
}

// Whether it's within 3 m of the lens's corner of the meadow.
fn is_by_the_lens(page: Viewer, bird: Swallow) -> Bool {
  offset = (page.lens().center - page.pixel_of(bird.flight.at, bird.height)).max(Vec2.zero())
  offset.length() < page.lens().radius + 3 * page.meter()
}

fn expect_tags_off_lens(page: Viewer, pronouns: [Str]) {
  for pronoun in pronouns {
    expect gap_to_tag(page, pronoun, page.lens().center) > page.lens().radius + 1.5
    expect is_inside(page.tab.bounding_box(css(".tags .tag", text: pronoun)), page.window())
  }
}

// The pixels around a parent's mark.
fn around_mark(page: Viewer, bird: Swallow, meters: F32) -> List<Vec2> {
  mark = Mark(bird, rider.shown(page.twin.meadow), page.view())
  circle(page.pixel_at(mark.center), meters * page.meter(), 24, 0.262)
}

test "wherever a bird flies, its mark is whole and off the lens, and only moves if it has to" {
  (width, height) = each(window_sizes)
  layout = stage.Layout(F32(width) / F32(height), each(0, 0.2))
  (view, bird) = (layout.view(), Meadow(layout.field, 1).swallows[0])
  horse = Horse { at: layout.field.size / 2 }
  (center, radius) = (view.top_left + lens_in(view.size).center, lens_in(view.size).radius)
  for k in 0..120 * 120 {
    at = (vec2(F32(k % 120), F32(k / 120)) / 100 - 0.1) * layout.field.size
    mark = Mark(Swallow { ..bird, flight: flight.Flight { ..bird.flight, at } }, horse, view).center
    expect (mark - center).length() > radius + 2.6
    expect mark.max(view.top_left + 2.39).min(view.top_left + view.size - 2.39) == mark

    shown = project(at, bird.height)
    if layout.field.confine(at, 3) != at { continue }
    expect mark.x == shown.x
    if (center - shown).max(Vec2.zero()).length() > radius + 3 { expect mark == shown }
  }
}

test "parents who hunt behind the close-up are marked outside it, and clear of the words" {
  set_time_limit(12m)
  var page = Viewer(390, 780)
  page.press("l", :later)
  page.press("n", :watch_next)
  page.pass(57900ms)
  page.look()
  expect_tags_off_lens(page, ["She", "He"])
  expect_nothing_through_rim(page)
  words = page.tab.bounding_boxes(css(".notice, .caption"))
  expect words.size == 2
  for k, bird in watched_pair(page) {
    expect (page.pixel_of(bird.flight.at, bird.height) - page.lens().center).length() < 78
    ring = around_mark(page, bird, 2.1)
    expect page.percent(ring, c => if k == 0 { is_magenta(c) } else { is_jade(c) }) > 60
    expect ring.all(pixel => gap_to_tag(page, ["He", "She"][k], pixel) > 0)
    expect not ring.any(pixel => is_under(pixel, words))
  }

  for tag in page.tab.bounding_boxes(css(".tags .tag")) {
    expect not words.any(box => box.overlaps(tag))
  }
}

test "through a whole call behind the close-up, both marks and tags are off it, and in the window" {
  set_time_limit(12m)

  // The horse is behind its middle, its left side or its far corner.
  (width, height, offset) = each(
    (390, 780, vec2(0, 0)),
    (390, 780, vec2(0.1, 0.1)),
    (844, 290, vec2(-0.1, 0)),
    (1280, 800, vec2(-0.08, -0.03)),
  )
  var page = Viewer(width, height), flown_behind = 0
  for _ in 0..2 { page.press("l", :later) }
  page.press("n", :watch_next)
  page.point_at(page.lens().center + offset * page.size.y, is_pressed: true)
  page.pass(21s)
  page.press("w", :whistle)
  for _ in 0..100 {
    page.pass(200ms)
    for k, bird in watched_pair(page) {
      if bird.errand is :at_nest(_) { continue }
      if is_by_the_lens(page, bird) { flown_behind += 1 }
      expect_tags_off_lens(page, [["She", "He"][k]])
      for pixel in around_mark(page, bird, 2.39) {
        expect (pixel - page.lens().center).length() > page.lens().radius
        expect pixel.max(Vec2.zero()).min(page.size) == pixel
      }
    }
  }

  expect flown_behind > 40
}

// The page's tags lie over its canvas, so a pixel that's under one doesn't show.
fn percent_showing(page: Viewer, pixels: [Vec2], is_wanted: fn(TestColor) -> Bool) -> Int {
  tags = page.tab.bounding_boxes(css(".tags .tag"))
  showing =
    pixels.count(pixel => not is_under(pixel, tags) and page.percent([pixel], is_wanted) == 100)
  showing * 100 / pixels.size
}

test "a called father hides neither horse nor rider as they trot across the window" {
  set_time_limit(12m)
  var page = Viewer(1280, 800)
  page.press("n", :watch_next)
  page.point_at(vec2(1250, 250))
  page.pass(12s)
  page.press("w", :whistle)
  page.pass(3s)
  page.point_at(vec2(20, 380))
  page.pass(2s)
  for _ in 0..4 {
    page.pass(2900ms)
    page.look()
    horse = page.twin.meadow.horse
    along = [(F32(3.3), F32(4.9)), (2.2, 4.5), (1.4, 3.6), (0.8, 3.3), (-1, 3.5), (-1.6, 3.8)]
    head_and_body = along.map(((ahead, up)) => page.pixel_of(horse.at + horse.heading * ahead, up))
    expect percent_showing(page, head_and_body, c => is_bay(c) or is_red(c)) > 60
    coat = [F32(5.3), 5.6, 5.9, 6.2].map(up => page.pixel_of(horse.at + horse.heading * 0.2, up))
    expect percent_showing(page, coat, is_red) >= 75
    expect page.called() == 2
  }
}

fn figure_of(page: Viewer) -> List<Stroke> {
  meadow = page.twin.meadow
  rider.drawn(rider.in_frame(meadow.horse, meadow.field), F32(meadow.steps) / 60)
}

fn expect_tags_off_horse(page: Viewer) {
  tags = page.tab.bounding_boxes(css(".tags .tag"))
  expect tags.size == 2
  for stroke in figure_of(page) {
    for (end, radius) in [(stroke.from, stroke.from_radius), (stroke.to, stroke.to_radius)] {
      joint = box_at(page.pixel_at(end - radius), vec2(2, 2) * radius * page.meter())
      expect not tags.any(tag => tag.overlaps(joint))
    }
  }
}

// This looks at the middle of each of the figure's stout parts, unless it's pale like a mark.
fn expect_marks_off_horse(edit page: Viewer) {
  page.look()
  figure = figure_of(page)
  middles = figure
    .filter(stroke => stroke.from_radius > 0.38)
    .map(stroke => stroke.from.mix(stroke.to, 0.5))
    .filter(at => figure.all(stroke => stroke.color.b < 0.5 or stroke.outside(at) > 0.3))
  expect middles.size >= 4
  pixels = middles.map(at => page.pixel_at(at))
  expect page.percent(pixels, c => is_white(c) or is_jade(c) or is_magenta(c)) < 15
}

test "no mark or tag hides horse or rider, whichever way they face, in a call or out of one" {
  set_time_limit(12m)
  (width, height) = each((960, 600), (390, 780), (844, 390))
  var page = Viewer(width, height)
  page.press("n", :watch_next)
  page.point_at(vec2(0.25, 0.36) * page.size)
  page.pass(9s)

  // It trots to the right, toward us, to the left and away, and then stands.
  for goal in [
    vec2(0.6, 0.36), vec2(0.6, 0.53), vec2(0.25, 0.53), vec2(0.25, 0.36), vec2(0.25, 0.36),
  ] {
    page.press("w", :whistle)
    page.point_at(goal * page.size)
    for k in 0..25 {
      if k == 15 { expect_marks_off_horse(edit page) } else { page.pass(200ms) }
      expect_tags_off_horse(page)
    }

    expect page.called() == 2
  }

  // Then each pair is watched that has a hunter about to cross it.
  page.point_at(vec2(0.6, 0.45) * page.size)
  for _ in 0..3 {
    var crosser: Swallow? = none
    while crosser is none {
      page.pass(200ms)
      expect_tags_off_horse(page)
      meadow = page.twin.meadow
      crosser = meadow.swallows.first_where(bird => {
        soon = project(bird.flight.at + bird.flight.heading * bird.flight.speed * 0.1, bird.height)
        bird.errand is :chasing(_) and (soon - project(meadow.horse.at, 4)).length() < 1.2
      })
    }

    nest = crosser.map(bird => bird.id / 2) else panic("none is crossing")
    page.point_at(page.pixel_on(page.in_loft(nest), Vec2.zero()), is_pressed: true)
    page.tab.pointer_up()
    expect page.twin.watched == nest
    expect_marks_off_horse(edit page)
    expect_tags_off_horse(page)
  }
}

test "a whistle at night makes its ring, and calls nobody" {
  set_time_limit(12m)
  var page = Viewer(1280, 800)
  for _ in 0..7 { page.press("l", :later) }
  page.press("n", :watch_next)
  page.pass(40s)
  page.press("w", :whistle)
  page.pass(400ms)
  page.look()
  expect pale_around_rider(page, 8.67) > 90 and pale_around_rider(page, 12) < 30
  page.pass(2s)
  expect errands_on(page.tab) == ["She is sitting at the nest.", "He is sitting at the nest."]
  expect counts_on(page.tab) == ["34,767", "2,708", "0", "1,265"]
}

// Hers and his are each within a pixel of these top left corners.
fn expect_tags_at(tab: test_tabs.BrowserTab, corners: [(F64, F64); 2]) {
  boxes = tab.bounding_boxes(css(".tags .tag"))
  expect tab.texts(css(".tags .tag")) == ["She", "He"]
  for k, (x, y) in corners { expect boxes[k].x.is_near(x, 1) and boxes[k].y.is_near(y, 1) }
}

test "a called pair's tags lean apart above the close-up, and then go on each side of the horse" {
  set_time_limit(12m)
  tab = watching_at_second_240(390, 780).tab
  tab.point_at(css("canvas"), 300, 500)
  wait(4s)
  tab.press("w")
  wait(6s)
  expect_tags_at(tab, [(329, 387), (233, 393)])
  tab.point_at(css("canvas"), 60, 250)
  wait(6s)
  expect_tags_at(tab, [(118, 359), (212, 293)])
}
