// Where the tags go. marks.tests has the tests that look at marks and tags together.
// ../viewer.tests explains the time limits.
import shading { direction }
import test_tabs { BrowserTab, css, wait }
import ../life/flight { Flight }
import ../life/horse { Horse }
import ../life/swallow { Swallow }
import ../viewer { Viewer, is_inside, lens_in, watching_at_second_240, window_sizes }
import ./stage { Layout }

with test_tabs

// ## On the page

// How many pixels it is from a place to the nearest part of a parent's tag.
pub fn gap_to_tag(page: Viewer, pronoun: Str, pixel: Vec2) -> F32 {
  box = page.tab.bounding_box(css(".tags .tag", text: pronoun))
  corner = vec2(F32(box.x), F32(box.y))
  (pixel.max(corner).min(corner + vec2(F32(box.width), F32(box.height))) - pixel).length()
}

pub fn expect_tags_off_lens(page: Viewer, pronouns: [Str]) {
  for pronoun in pronouns {
    expect gap_to_tag(page, pronoun, page.lens().center) > page.lens().radius + 1.5
    expect is_inside(page.tab.bounding_box(css(".tags .tag", text: pronoun)), page.window())
  }
}

// Whether it's within 3 m of the lens's corner of the meadow.
pub fn is_by_the_lens(page: Viewer, bird: Swallow) -> Bool {
  offset = (page.lens().center - page.pixel_of(bird.flight.at, bird.height)).max(Vec2.zero())
  offset.length() < page.lens().radius + 3 * page.meter()
}

test "each parent's tag is in the window, and stays with it on the wing and at the nest" {
  set_time_limit(12m)
  var page = Viewer(), on_the_wing = 0, at_the_nest = 0
  for (width, height) in window_sizes {
    page.resize(width, height)
    page.press("n", :watch_next)
    for _ in 0..4 {
      page.pass(600ms)
      meadow = page.twin.meadow
      expect page.tab.bounding_boxes(css(".tags .tag")).all(box => is_inside(box, page.window()))
      for parent, pronoun in ["She", "He"] {
        bird = page.watched_pair()[parent]
        if bird.errand is :at_nest(_) {
          expect gap_to_tag(page, pronoun, page.lens().center) < page.lens().radius
          at_the_nest += 1
        } else if is_by_the_lens(page, bird) {
          expect_tags_off_lens(page, [pronoun])
        } else if meadow.field.confine(bird.flight.at, 3) == bird.flight.at {
          gap = gap_to_tag(page, pronoun, page.pixel_of(bird.flight.at, bird.height))

          // By the horse, a tag may step aside.
          meters: F32 = if (bird.flight.at - meadow.horse.at).length() < 12 { 11 } else { 2.5 }
          expect gap < meters * page.meter()
          on_the_wing += 1
        }
      }
    }
  }

  expect on_the_wing > 40 and at_the_nest > 0
}

test "at night both tags are inside the close-up's rim, and apart, in a window of any size" {
  set_time_limit(12m)
  var page = Viewer()
  for _ in 0..7 { page.press("l", :later) }
  page.press("n", :watch_next)
  page.pass(35s)
  for (width, height) in window_sizes {
    page.resize(width, height)
    page.pass(100ms)
    boxes = page.tab.bounding_boxes(css(".tags .tag"))
    expect boxes.size == 2 and boxes[0].x + boxes[0].width < boxes[1].x
    for box in boxes {
      // A tag's ends are round.
      for x in [box.x + box.height / 2, box.x + box.width - box.height / 2] {
        end = vec2(F32(x), F32(box.y + box.height / 2))
        expect (end - page.lens().center).length() + F32(box.height / 2) < page.lens().radius * 0.95
      }
    }
  }
}

// Hers and his are each within a pixel of these top left corners.
fn expect_tags_at(tab: BrowserTab, corners: [(F64, F64); 2]) {
  boxes = tab.bounding_boxes(css(".tags .tag"))
  expect tab.texts(css(".tags .tag")) == ["She", "He"]
  for k, (x, y) in corners { expect boxes[k].x.is_near(x, 1) and boxes[k].y.is_near(y, 1) }
}

test "a called pair's tags lean apart above the close-up, and then go on each side of the horse" {
  set_time_limit(12m)
  tab = watching_at_second_240(390, 780).tab
  tab.point_at(css("canvas"), 300, 500)
  wait(4s)
  tab.press("w")
  wait(6s)
  expect_tags_at(tab, [(329, 387), (233, 393)])
  tab.point_at(css("canvas"), 60, 250)
  wait(6s)
  expect_tags_at(tab, [(118, 359), (212, 293)])
}

// ## The layout alone

// Where a bird is from the horse, up to 13 m each way.
data Escort { x: i8, y: i8, is_called: Bool }

fn Escort.offset(self) -> Vec2 { vec2(F32(@x), F32(@y)) / 10 }

test "wherever horse and birds are, the tags are off it and the lens, in view, and by their marks" (
  window: u8,
  turn: u8,
  escorts: [Escort; 2],
) {
  (width, height) = window_sizes[window % 14]
  layout = Layout(F32(width) / F32(height), 30 / F32(height))
  (field, view, birds) = (layout.field, layout.view(), Meadow(layout.field, 1).swallows)
  size = vec2(2.4, 1.3) * (F32(width) * 0.011).clamp(11.52, 16) * view.size.x / F32(width)
  lens = lens_in(view.size)
  for k in 0..21 * 21 {
    at = field.confine(vec2(F32(k % 21), F32(k / 21)) / 20 * field.size, 1)
    horse = rider.in_frame(Horse { at, heading: direction(F32(turn) / 40) }, field)
    pair = List.filled_by(2, id => Swallow {
      ..birds[id],
      flight: Flight { ..birds[id].flight, at: at + escorts[id].offset() },
      errand: if escorts[id].is_called { :with_horse } else { :searching },
    })

    tags = lay_out(pair.map(bird => Mark(bird, horse, view)), rider.area(horse), view, size)
    expect tags.map(tag => tag.parent) == [:mother, :father]
    for id, tag in tags {
      area = tag.area
      expect not area.overlaps(rider.area(horse))
      expect area.gap_to(view.top_left + lens.center) > lens.radius
      expect area.top_left.max(view.top_left).min(view.top_left + view.size * vec2(1, 0.761) - size)
        == area.top_left
      mark = Mark(pair[id], horse, view).center
      expect 0 < area.gap_to(mark) < 16
        or field.confine(pair[id].flight.at, 9) != pair[id].flight.at
    }
  }
}

test "a called pair's marks and tags are whole and apart, whichever way the horse trots" {
  (view, heading) = (Layout(1.6, 0).view(), direction(F32(each(0..48)) / 48 * 6.283))
  meadow = Meadow(Layout(1.6, 0).field, 1)
  horse = Horse { at: meadow.field.size / 2, heading }
  pair = [(0, F32(-5)), (1, 5)][..].map(((id, side)) => Swallow {
    ..meadow.swallows[id],
    flight: Flight { ..meadow.swallows[id].flight, at: horse.at + vec2(1, side).rotate(heading) },
    height: 1,
    errand: :with_horse,
  })

  // A tag is this many meters on a phone.
  marked = pair.map(bird => Mark(bird, horse, view))
  [hers, his] = lay_out(marked, rider.area(horse), view, vec2(5, 2.7)) else panic("one has no tag")
  expect not hers.area.overlaps(his.area)
  for mark in marked.map(one => one.center) {
    expect rider.drawn(horse).all(stroke => stroke.outside(mark) > 1)
    expect [hers, his].all(tag => tag.area.gap_to(mark) > 1)
  }
}
