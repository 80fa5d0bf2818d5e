// Every test of the keys is here. viewer.tests explains the time limits.
import random
import shading { vec2 }
import test_tabs { css, open_tab, wait }
import ./life/horse { Pace }
import ./viewer {
  Viewer, around, arrow_ways, counts_on, errands_on, is_bay, open_page, watching_at_second_240,
}
import ./world { Request }

with test_tabs

// ## Arrows

// The keys that a test is holding. The arrows are in the order that they went down.
data Hand { arrows: List<Int> = [], has_shift: Bool = false }

fn Hand.request(self) -> Request? {
  way = arrow_ways[try @arrows.last()].1
  Request.ride(way, if @has_shift { :canter } else { :trot })
}

fn Hand.toggle_arrow(edit self, edit page: Viewer, arrow: Int) {
  if @arrows.has(arrow) {
    page.tab.key_up(arrow_ways[arrow].0)
    @arrows.retain(other => other != arrow)
  } else {
    page.tab.key_down(arrow_ways[arrow].0)
    @arrows.push(arrow)
  }

  page.held = @request()
}

fn Hand.toggle_shift(edit self, edit page: Viewer) {
  if @has_shift { page.tab.key_up("shift") } else { page.tab.key_down("shift") }
  @has_shift = not @has_shift
  page.held = @request()
}

fn expect_to_stop(edit page: Viewer) {
  start = page.twin.meadow.horse.at
  page.held = none
  page.pass(9s)
  page.expect_same_ride()
  horse = page.twin.meadow.horse
  expect horse.speed < 0.1 and 20 < (horse.at - start).length() < 26
}

test "the keys ride every way at either pace, just as a pointer 25 m off would" {
  set_time_limit(12m)
  var page = Viewer(), led = world.World(1.6)
  (modifier, pace) = each(("", Pace.trot), ("shift+", Pace.canter))

  // This order takes the horse around a square.
  for (arrow, way) in [2, 0, 3, 1].map(k => arrow_ways[k]) {
    pointer = page.pixel_of(page.twin.meadow.horse.at + way * 25, 0) / page.size
    led.respond(:lead(pointer, pace))
    for _ in 0..180 { led.step() }
    page.press(modifier + arrow, :ride(way, pace))
    page.pass(3s)
    page.expect_same_ride()
    expect (page.twin.meadow.horse.at - led.meadow.horse.at).length() < 0.1
  }
}

test "the horse canters with Shift and an arrow key" {
  set_time_limit(12m)
  var page = Viewer()
  for _ in 0..14 {
    page.press("shift+left", :ride(vec2(-1, 0), :canter))
    page.pass(500ms)
  }

  // It set off 32 m from the green barn, and seven seconds' trot is at most 53 m.
  page.expect_same_ride()
  expect (page.twin.meadow.horse.at - page.twin.meadow.field.door(2)).length() >= 86
}

test "the keys ride and choose nests, in a window that's been made as narrow as a phone" {
  set_time_limit(12m)
  var page = Viewer()
  page.resize(390, 780)
  before = page.twin.meadow.horse.at
  page.press("left", :ride(vec2(-1, 0), :trot))
  for _ in 0..2 { page.press("n", :watch_next) }
  page.pass(8s)
  page.look()
  horse = page.twin.meadow.horse
  expect horse.at.x < before.x - 20
  expect page.percent(around(page.pixel_of(horse.at, 3.6), 8), is_bay) > 15
  expect page.tab.texts(css(".caption h2")) == ["Red barn, nest 2"]
  expect not page.tab.overflows_horizontally(css(".signs li, header, .caption"))
  expect page.tab.bounding_box(css(".caption")).x >= 0

  page.tab.press("escape")
  page.pass(100ms)
  expect page.tab.count(css(".caption")) == 0
}

test "an arrow key that's held goes on riding" {
  set_time_limit(12m)
  var page = Viewer()
  pace = each(Pace.all)
  page.held = :ride(vec2(-1, 0), pace)
  if pace == :canter { page.tab.key_down("shift") }
  page.tab.key_down("left")
  for _ in 0..9 {
    page.pass(1s)
    page.tab.key_repeat("left")
  }

  // It set off 32 m from the green barn, and one press only takes it 25 m.
  page.expect_same_ride()
  expect (page.twin.meadow.horse.at - page.twin.meadow.field.door(2)).length() >= 71
}

test "a held arrow rides on to the red barn after W is tapped, though it no longer repeats" {
  set_time_limit(12m)
  var page = Viewer()
  page.press("n", :watch_next)
  page.tab.key_down("left")
  page.held = :ride(vec2(-1, 0), :trot)
  page.pass(1s)
  page.press("w", :whistle)
  page.pass(10s)
  page.expect_same_ride()
  expect page.called() == 2
  expect (page.twin.meadow.horse.at - page.twin.meadow.field.door(0)).length() < 25
}

test "a held arrow outranks the mouse, and the ride is as if that hadn't been touched" {
  set_time_limit(12m)
  (tab, uses_mouse) = (open_page(), each(true, false))
  tab.key_down("left")
  wait(1s)
  if uses_mouse {
    tab.point_at(css("canvas"), 900, 200)
    tab.pointer_down()
  }

  wait(2s)
  if uses_mouse { tab.point_at(css("canvas"), 900, 400) }
  wait(3s)
  expect counts_on(tab) == ["34,879", "1,868", "674", "85"]
}

test "of two arrows the later leads, Shift sets the pace, and the horse stops once they're let go" {
  set_time_limit(12m)
  var page = Viewer(), hand = Hand {}
  hand.toggle_arrow(edit page, 0)
  page.pass(2s)
  hand.toggle_arrow(edit page, 2)
  page.pass(2s)
  expect page.twin.meadow.horse.heading.y < -0.9
  hand.toggle_arrow(edit page, 2)
  page.pass(2s)
  expect page.twin.meadow.horse.heading.x < -0.9
  for speed in [F32(14), 7.5] {
    hand.toggle_shift(edit page)
    page.pass(1500ms)
    expect page.twin.meadow.horse.speed.is_near(speed, 0.5)
  }

  hand.toggle_arrow(edit page, 0)
  expect_to_stop(edit page)
}

test "the latest arrow that's down rides, at Shift's pace, whatever else is done with the keys" {
  set_time_limit(12m)
  var page = Viewer(), hand = Hand {}, rng = random.new(each(1, 2))
  for _ in 0..60 {
    match rng.below(12) {
      0..=4 => hand.toggle_arrow(edit page, hand.arrows.first() else rng.below(4))
      5..=6 => hand.toggle_arrow(edit page, rng.below(4))
      7 => hand.toggle_shift(edit page)
      8 => if hand.arrows.last() is some(arrow) { page.tab.key_repeat(arrow_ways[arrow].0) }
      9 => for key in ["p", "x", "p"] { page.tab.press(key) }
      else => {
        (key, request) = [
          ("n", Request.watch_next),
          ("w", :whistle),
          ("l", :later),
          ("escape", :stop_watching),
        ][rng.below(4)]
        page.press(key, request)
      }
    }

    page.pass(500ms)
    page.expect_same_ride()
  }
}

type Absence = help | other_window | context_menu | command_key | control_key

test "no arrow is left stuck, wherever it's let go" {
  set_time_limit(12m)
  var page = Viewer(), hand = Hand {}
  for arrow in [2, 0] { hand.toggle_arrow(edit page, arrow) }
  page.pass(1s)

  // Where there's no `key_up`, it's because the browser would send none.
  match each(Absence.all) {
    :help => {
      page.tab.click("Help")
      page.tab.key_repeat("left")
      page.tab.click("Ride on")
    }
    :other_window => {
      page.tab.hide()
      page.tab.show()
    }
    :context_menu => page.tab.right_click("Pause")
    :command_key => page.tab.press("meta")
    :control_key => for key in ["up", "left"] {
      page.tab.key_down("ctrl")
      page.tab.key_up(key)
      page.tab.key_up("ctrl")
    }
  }

  expect_to_stop(edit page)
}

test "an arrow that's let go in a pause doesn't stick, and the ride is as if there were no pause" {
  set_time_limit(12m)
  (tab, pauses) = (open_page(), each(true, false))
  tab.key_down("left")
  wait(2s)
  if pauses {
    tab.press("p")
    wait(1s)
  }

  tab.key_up("left")
  if pauses { tab.press("p") }
  wait(8s)
  expect counts_on(tab) == ["35,645", "884", "839", "208"]
}

// ## The other keys

test "the ride stays paused if P is held a moment too long" {
  tab = open_tab("/")
  tab.key_down("p")
  tab.key_repeat("p")
  tab.key_up("p")
  expect tab.is_visible("Resume")
}

test "a key that's held acts only once, unless it rides or steps along the nests" {
  set_time_limit(12m)
  tab = open_page()
  tab.click("Pause")
  for command in commands {
    if command.id is :ride(_) { continue }

    // The ride is paused from each key's first press, so only its repeats could change anything.
    if command.id == :operate(:pause) { tab.click("Resume") }
    tab.key_down(command.keys)
    wait(100ms)
    at_first = tab.screen()
    for _ in 0..9 {
      tab.key_repeat(command.keys)
      wait(100ms)
      expect (tab.screen() != at_first) == (command.id == :operate(:next_nest))
      expect tab.count(css("header.after-dark")) == 0
    }

    tab.key_up(command.keys)
  }
}

// What the page says after each of its keys in turn, apart from the arrows.
fn screens_after_keys(has_shift: Bool) -> List<Text> {
  tab = open_page()
  if has_shift { tab.key_down("shift") }
  screens = commands.filter(command => command.id is not :ride(_)).map(command => {
    tab.press(command.keys)
    wait(1s)
    tab.screen()
  })

  tab.close()
  screens
}

test "each key does with Shift just what it does without" {
  set_time_limit(12m)
  expect screens_after_keys(true) == screens_after_keys(false)
}

test "W, P, N, L, Escape and ? all work in a canter by key, and W and P don't repeat there" {
  set_time_limit(12m)
  var page = Viewer(1280, 800), hand = Hand {}
  page.pass(20s)
  page.press("n", :watch_next)
  hand.toggle_shift(edit page)
  hand.toggle_arrow(edit page, 1)
  page.tab.key_down("w")
  page.twin.respond(:whistle)
  page.pass(1s)
  expect page.called() == 2
  page.pass(19s)
  page.tab.key_repeat("w")
  page.tab.key_up("w")
  page.pass(500ms)
  expect page.called() == 0

  for label in ["Resume", "Pause"] {
    page.tab.key_down("p")
    page.tab.key_repeat("p")
    page.tab.key_up("p")
    expect page.tab.is_visible(label)
  }

  page.press("n", :watch_next)
  page.press("l", :later)
  page.pass(500ms)
  page.expect_same_ride()
  expect page.tab.texts(css(".caption h2")) == ["Red barn, nest 2"]
  page.press("escape", :stop_watching)
  page.pass(500ms)
  expect page.tab.count(css(".caption")) == 0
  page.tab.press("?")
  expect page.tab.count(css("dialog")) == 1
  page.tab.press("escape")
  expect page.tab.count(css("dialog")) == 0
}

// ## Whistling

test "W calls the pair for 20 seconds, however long it's held, and a pause stills them" {
  set_time_limit(12m)
  var page = watching_at_second_240()
  page.tab.key_down("w")
  page.twin.respond(:whistle)
  page.pass(5s)
  page.tab.key_repeat("w")
  page.tab.key_up("w")
  page.tab.press("p")
  wait(1m)
  page.tab.press("p")
  page.pass(14500ms)
  expect page.tab.texts(css(".caption p"))[1..]
    == ["She is flying with the horse.", "He is flying with the horse."]
  page.pass(500ms)
  expect page.called() == 0
  page.expect_same_ride()

  page.tab.press("?")
  expect page.tab.has_text(css("dialog"), "Whistle to call them to the horse for 20 seconds.")
  expect page.tab.has_text(css("dialog"), "Whistle for the watched pair")
}

test "a whistle in a pause waits, and has its 20 seconds once the ride goes on" {
  set_time_limit(12m)
  tab = watching_at_second_240().tab
  for key in ["p", "w"] { tab.press(key) }
  wait(30s)
  expect errands_on(tab)
    == ["She is 19 m out, has 2 and wants 4.", "He is 31 m out, has 1 and wants 5."]
  tab.press("p")
  wait(19500ms)
  expect errands_on(tab) == ["She is flying with the horse.", "He is flying with the horse."]
  wait(500ms)
  expect errands_on(tab)
    == ["She is 36 m out, has 2 and wants 6.", "He is 45 m out, has 1 and wants 7."]
}

test "the Whistle button calls the pair, and the keys go on working once it has gone" {
  set_time_limit(12m)
  var page = watching_at_second_240()
  page.tab.click("Whistle")
  page.pass(15s)
  expect page.called() == 2
  page.tab.press("escape")
  page.pass(500ms)
  expect not page.tab.is_visible("Whistle")
  page.tab.press("n")
  page.pass(500ms)
  expect page.tab.is_visible("Whistle") and page.called() == 0
}
