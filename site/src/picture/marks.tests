// The parents' marks, together with their tags. ../viewer.tests explains the time limits.
import test_tabs { TestColor, css }
import ../life/flight { Flight }
import ../viewer {
  Viewer, box_at, circle, is_bay, is_jade, is_magenta, is_red, is_under, is_white, lens_in,
  window_sizes,
}
import ./close_up { expect_nothing_through_rim }
import ./stage { Layout }
import ./tags { expect_tags_off_lens, gap_to_tag, is_by_the_lens }

with test_tabs

// ## Telling the parents apart

fn is_in_the_thick(bird: Swallow, meadow: Meadow) -> Bool {
  bird.errand is :chasing(_)
    and meadow.swallows.count(other => (other.flight.at - bird.flight.at).length() < 10) > 10
}

fn expect_pair_marked(page: Viewer) {
  for id, pronoun in ["She", "He"] {
    bird = page.watched_pair()[id]
    pixel = page.pixel_of(bird.flight.at, bird.height)
    ring = circle(pixel, 2.1 * page.meter(), 12, 0.52)
    expect bird.errand is not :at_nest(_)
    expect page.percent(ring, c => if id == 0 { is_magenta(c) } else { is_jade(c) }) > 60
    expect gap_to_tag(page, pronoun, pixel) < 2.5 * page.meter()
  }
}

test "a still picture shows which bird is she and which is he, by day and by night" {
  set_time_limit(12m)
  (width, height) = each((390, 780), (1280, 800))
  var page = Viewer(width, height)
  page.pass(25s)
  loop {
    page.press("n", :watch_next)
    if page.watched_pair().all(bird => is_in_the_thick(bird, page.twin.meadow)) { break }
  }

  page.look()
  expect_pair_marked(page)
  expect page.tab.texts(css(".tag.mother")) == ["She", "She"]  // One of each is in the caption.
  expect page.tab.texts(css(".tag.father")) == ["He", "He"]

  for _ in 0..7 { page.press("l", :later) }
  page.look()
  expect page.tab.count(css("header.after-dark")) == 1
  expect_pair_marked(page)

  pair = page.watched_pair().map(bird => bird.id)
  page.press("escape", :stop_watching)
  page.look()
  expect page.tab.count(css(".tag")) == 0
  for bird in pair.map(id => page.twin.meadow.swallows[id]) {
    sides = [F32(-2.1), 2.1].map(x => page.pixel_of(bird.flight.at + vec2(x, 0), bird.height))
    expect page.percent(sides, c => is_magenta(c) or is_jade(c)) == 0
  }
}

// ## Keeping off the lens

// The pixels around a parent's mark.
fn around_mark(page: Viewer, bird: Swallow, meters: F32) -> List<Vec2> {
  mark = Mark(bird, rider.shown(page.twin.meadow), page.view())
  circle(page.pixel_at(mark.center), meters * page.meter(), 24, 0.262)
}

test "wherever a bird flies, its mark is whole and off the lens, and only moves if it has to" {
  (width, height) = each(window_sizes)
  layout = Layout(F32(width) / F32(height), each(0, 0.2))
  (view, bird) = (layout.view(), Meadow(layout.field, 1).swallows[0])
  horse = Horse { at: layout.field.size / 2 }
  (center, radius) = (view.top_left + lens_in(view.size).center, lens_in(view.size).radius)
  for k in 0..120 * 120 {
    at = (vec2(F32(k % 120), F32(k / 120)) / 100 - 0.1) * layout.field.size
    mark = Mark(Swallow { ..bird, flight: Flight { ..bird.flight, at } }, horse, view).center
    expect (mark - center).length() > radius + 2.6
    expect mark.max(view.top_left + 2.39).min(view.top_left + view.size - 2.39) == mark

    shown = project(at, bird.height)
    if layout.field.confine(at, 3) != at { continue }
    expect mark.x == shown.x
    if (center - shown).max(Vec2.zero()).length() > radius + 3 { expect mark == shown }
  }
}

test "parents who hunt behind the close-up are marked outside it, and clear of the words" {
  set_time_limit(12m)
  var page = Viewer(390, 780)
  page.press("l", :later)
  page.press("n", :watch_next)
  page.pass(57900ms)
  page.look()
  expect_tags_off_lens(page, ["She", "He"])
  expect_nothing_through_rim(page)
  words = page.tab.bounding_boxes(css(".notice, .caption"))
  expect words.size == 2
  for k, bird in page.watched_pair() {
    expect (page.pixel_of(bird.flight.at, bird.height) - page.lens().center).length() < 78
    ring = around_mark(page, bird, 2.1)
    expect page.percent(ring, c => if k == 0 { is_magenta(c) } else { is_jade(c) }) > 60
    expect ring.all(pixel => gap_to_tag(page, ["He", "She"][k], pixel) > 0)
    expect not ring.any(pixel => is_under(pixel, words))
  }

  for tag in page.tab.bounding_boxes(css(".tags .tag")) {
    expect not words.any(box => box.overlaps(tag))
  }
}

test "through a whole call behind the close-up, both marks and tags are off it, and in the window" {
  set_time_limit(12m)

  // The horse is behind its middle, its left side or its far corner.
  (width, height, offset) = each(
    (390, 780, vec2(0, 0)),
    (390, 780, vec2(0.1, 0.1)),
    (844, 290, vec2(-0.1, 0)),
    (1280, 800, vec2(-0.08, -0.03)),
  )
  var page = Viewer(width, height), flown_behind = 0
  for _ in 0..2 { page.press("l", :later) }
  page.press("n", :watch_next)
  page.point_at(page.lens().center + offset * page.size.y, is_pressed: true)
  page.pass(21s)
  page.press("w", :whistle)
  for _ in 0..100 {
    page.pass(200ms)
    for k, bird in page.watched_pair() {
      if bird.errand is :at_nest(_) { continue }
      if is_by_the_lens(page, bird) { flown_behind += 1 }
      expect_tags_off_lens(page, [["She", "He"][k]])
      for pixel in around_mark(page, bird, 2.39) {
        expect (pixel - page.lens().center).length() > page.lens().radius
        expect pixel.max(Vec2.zero()).min(page.size) == pixel
      }
    }
  }

  expect flown_behind > 40
}

// ## Keeping off the horse

// The page's tags lie over its canvas, so a pixel that's under one doesn't show.
fn percent_showing(page: Viewer, pixels: [Vec2], is_wanted: fn(TestColor) -> Bool) -> Int {
  tags = page.tab.bounding_boxes(css(".tags .tag"))
  showing =
    pixels.count(pixel => not is_under(pixel, tags) and page.percent([pixel], is_wanted) == 100)
  showing * 100 / pixels.size
}

fn figure_of(page: Viewer) -> List<Stroke> {
  meadow = page.twin.meadow
  rider.drawn(rider.in_frame(meadow.horse, meadow.field), F32(meadow.steps) / 60)
}

fn expect_tags_off_horse(page: Viewer) {
  tags = page.tab.bounding_boxes(css(".tags .tag"))
  expect tags.size == 2
  for stroke in figure_of(page) {
    for (end, radius) in [(stroke.from, stroke.from_radius), (stroke.to, stroke.to_radius)] {
      joint = box_at(page.pixel_at(end - radius), vec2(2, 2) * radius * page.meter())
      expect not tags.any(tag => tag.overlaps(joint))
    }
  }
}

// This looks at the middle of each of the figure's stout parts, unless it's pale like a mark.
fn expect_marks_off_horse(edit page: Viewer) {
  page.look()
  figure = figure_of(page)
  middles = figure
    .filter(stroke => stroke.from_radius > 0.38)
    .map(stroke => stroke.from.mix(stroke.to, 0.5))
    .filter(at => figure.all(stroke => stroke.color.b < 0.5 or stroke.outside(at) > 0.3))
  expect middles.size >= 4
  pixels = middles.map(at => page.pixel_at(at))
  expect page.percent(pixels, c => is_white(c) or is_jade(c) or is_magenta(c)) < 15
}

test "a called father hides neither horse nor rider as they trot across the window" {
  set_time_limit(12m)
  var page = Viewer(1280, 800)
  page.press("n", :watch_next)
  page.point_at(vec2(1250, 250))
  page.pass(12s)
  page.press("w", :whistle)
  page.pass(3s)
  page.point_at(vec2(20, 380))
  page.pass(2s)
  for _ in 0..4 {
    page.pass(2900ms)
    page.look()
    horse = page.twin.meadow.horse
    along = [(F32(3.3), F32(4.9)), (2.2, 4.5), (1.4, 3.6), (0.8, 3.3), (-1, 3.5), (-1.6, 3.8)]
    head_and_body = along.map(((ahead, up)) => page.pixel_of(horse.at + horse.heading * ahead, up))
    expect percent_showing(page, head_and_body, c => is_bay(c) or is_red(c)) > 60
    coat = [F32(5.3), 5.6, 5.9, 6.2].map(up => page.pixel_of(horse.at + horse.heading * 0.2, up))
    expect percent_showing(page, coat, is_red) >= 75
    expect page.called() == 2
  }
}

test "no mark or tag hides horse or rider, whichever way they face, in a call or out of one" {
  set_time_limit(12m)
  (width, height) = each((960, 600), (390, 780), (844, 390))
  var page = Viewer(width, height)
  page.press("n", :watch_next)
  page.point_at(vec2(0.25, 0.36) * page.size)
  page.pass(9s)

  // It trots to the right, toward us, to the left and away, and then stands.
  for goal in [
    vec2(0.6, 0.36), vec2(0.6, 0.53), vec2(0.25, 0.53), vec2(0.25, 0.36), vec2(0.25, 0.36),
  ] {
    page.press("w", :whistle)
    page.point_at(goal * page.size)
    for k in 0..25 {
      if k == 15 { expect_marks_off_horse(edit page) } else { page.pass(200ms) }
      expect_tags_off_horse(page)
    }

    expect page.called() == 2
  }

  // Then each pair is watched that has a hunter about to cross it.
  page.point_at(vec2(0.6, 0.45) * page.size)
  for _ in 0..3 {
    var crosser: Swallow? = none
    while crosser is none {
      page.pass(200ms)
      expect_tags_off_horse(page)
      meadow = page.twin.meadow
      crosser = meadow.swallows.first_where(bird => {
        soon = project(bird.flight.at + bird.flight.heading * bird.flight.speed * 0.1, bird.height)
        bird.errand is :chasing(_) and (soon - project(meadow.horse.at, 4)).length() < 1.2
      })
    }

    nest = crosser.map(bird => bird.id / 2) else panic("none is crossing")
    page.point_at(page.pixel_on(page.in_loft(nest), Vec2.zero()), is_pressed: true)
    page.tab.pointer_up()
    expect page.twin.watched == nest
    expect_marks_off_horse(edit page)
    expect_tags_off_horse(page)
  }
}
