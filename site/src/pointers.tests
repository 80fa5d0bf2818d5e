// Mice and fingers on the page. The twin only hears of what should reach the horse. viewer.tests
// explains the time limits.
import random
import shading { Vec2, vec2 }
import test_tabs { css, wait }
import ./life/horse { Pace }
import ./viewer { Viewer, counts_on, open_page, watching_at_second_240 }
import ./world { Request }

with test_tabs

fn cantering() -> Viewer {
  var page = Viewer(390, 780)
  page.tab.finger_down(css("canvas"), 20, 170)
  page.twin.respond(:lead(vec2(20, 170) / page.size, :canter))
  page
}

fn expect_pace(edit page: Viewer, pace: Pace) {
  page.pass(1s)
  page.expect_same_ride()
  expect page.twin.meadow.reins.pace == pace and page.twin.meadow.horse.speed > 2
}

fn tap_with_second_finger(page: Viewer, label: Str) {
  page.tab.finger_down(label, 12, 12, finger: 2)
  page.tab.finger_up(finger: 2)
}

// ## The mouse

test "a pointer over the lofts leaves the horse on its way at a trot, and a press chooses a nest" {
  set_time_limit(12m)
  var page = Viewer()
  page.point_at(vec2(100, 200), is_pressed: true)
  expect_pace(edit page, :canter)
  goal = page.twin.meadow.reins.goal

  // It's dragged there with its button down, and then moves with it up.
  page.point_at(vec2(900, 590))
  expect_pace(edit page, :trot)
  page.tab.pointer_up()
  page.point_at(vec2(950, 594))
  expect_pace(edit page, :trot)
  expect page.tab.count(css(".caption")) == 0

  page.point_at(vec2(950, 594), is_pressed: true)
  expect_pace(edit page, :trot)
  expect page.tab.texts(css(".caption h2")) == ["Green barn, nest 36"]
  expect page.twin.meadow.reins.goal == goal
}

test "a press on a nest can be dragged out to lead the horse, and the nest is still watched" {
  set_time_limit(12m)
  tab = open_page()
  tab.point_at(css("canvas"), 480, 530)
  tab.pointer_down()
  wait(1s)
  tab.point_at(css("canvas"), 100, 200)
  wait(4s)
  expect tab.texts(css(".caption h2")) == ["White barn, nest 14"]
  expect counts_on(tab) == ["34,405", "2,410", "634", "63"]
}

// ## Fingers

test "a second finger presses a nest, and is ignored on the meadow, while the first one canters" {
  set_time_limit(12m)
  var page = cantering()
  page.tab.finger_down(css("canvas"), 10, 635, finger: 2)
  page.tab.finger_up(finger: 2)
  expect_pace(edit page, :canter)
  expect page.tab.texts(css(".caption h2")) == ["Red barn, nest 1"]

  page.tab.finger_down(css("canvas"), 350, 400, finger: 2)
  page.tab.finger_move(css("canvas"), 100, 450, finger: 2)
  expect_pace(edit page, :canter)

  // It doesn't inherit the reins, but can have them once it has lifted.
  page.tab.finger_up()
  page.twin.respond(:let_go)
  page.tab.finger_move(css("canvas"), 380, 300, finger: 2)
  expect_pace(edit page, :trot)
  page.tab.finger_up(finger: 2)
  expect_pace(edit page, :trot)
  page.tab.finger_down(css("canvas"), 380, 200, finger: 2)
  page.twin.respond(:lead(vec2(380, 200) / page.size, :canter))
  expect_pace(edit page, :canter)
}

test "a finger that's resting on a nest leaves the reins to the first one on the meadow" {
  set_time_limit(12m)
  var page = Viewer(390, 780)
  page.tab.finger_down(css("canvas"), 10, 635)
  page.tab.finger_down(css("canvas"), 200, 300, finger: 2)
  page.tab.finger_move(css("canvas"), 20, 170, finger: 2)
  page.twin.respond(:lead(vec2(20, 170) / page.size, :canter))
  page.tab.finger_move(css("canvas"), 300, 400)
  page.tab.finger_up()
  page.tab.point_at(css("canvas"), 300, 300)
  for _ in 0..2 { expect_pace(edit page, :canter) }
}

test "a canceled touch ends the canter, leaves the horse on its way, and frees the reins" {
  set_time_limit(12m)
  var page = cantering()
  page.tab.finger_down(css("canvas"), 350, 400, finger: 2)
  expect_pace(edit page, :canter)
  page.tab.cancel_touch()
  page.twin.respond(:let_go)
  expect_pace(edit page, :trot)
  page.point_at(vec2(380, 200))
  expect_pace(edit page, :trot)
}

test "a second finger presses each button once, and the canter goes on" {
  set_time_limit(12m)
  var page = cantering()
  tap_with_second_finger(page, "Pause")
  tap_with_second_finger(page, "Resume")
  tap_with_second_finger(page, "Later in the day")
  page.twin.respond(:later)
  page.tab.press("n")
  expect_pace(edit page, :canter)
  tap_with_second_finger(page, "Stop watching")
  tap_with_second_finger(page, "Help")
  expect_pace(edit page, :canter)
  expect page.tab.count(css(".caption")) == 0 and page.tab.count(css("dialog")) == 1
  tap_with_second_finger(page, "Ride on")
  expect page.tab.count(css("dialog")) == 0

  // The first finger is heard to lift, even from behind the help.
  tap_with_second_finger(page, "Help")
  page.tab.finger_up()
  page.twin.respond(:let_go)
  page.tab.tap("Ride on")
  expect_pace(edit page, :trot)

  // The buttons still work by key, and by a finger on its own.
  page.tab.press_in("Pause", "enter")
  page.tab.tap("Resume")
  expect page.tab.is_visible("Pause")
}

test "a second finger whistles once, as it lands, and the horse keeps its course and pace" {
  set_time_limit(12m)
  (width, height) = each((390, 780), (844, 390))
  var page = watching_at_second_240(width, height)
  page.tab.finger_down(css("canvas"), 20, 170)
  page.twin.respond(:lead(vec2(20, 170) / page.size, :canter))
  page.tab.finger_down("Whistle", 12, 12, finger: 2)
  page.twin.respond(:whistle)
  expect_pace(edit page, :canter)
  page.tab.finger_up(finger: 2)
  expect_pace(edit page, :canter)
  page.pass(17500ms)
  expect page.called() == 2
  page.pass(500ms)
  expect page.called() == 0
  page.expect_same_ride()
}

// ## Clicking Whistle

// A place on the caption that isn't a button. The pointer goes through it to the canvas.
fn on_caption(page: Viewer, inset: Int) -> Vec2 {
  box = page.tab.bounding_box(css(".caption"))
  vec2(F32(box.x + box.width).floor(), F32(box.y + box.height).floor()) - F32(8 + inset)
}

fn click_whistle(edit page: Viewer) {
  page.tab.click("Whistle")
  for request in [Request.whistle, :wander] { page.twin.respond(request) }
}

test "clicking Whistle doesn't leave the horse standing behind the caption" {
  set_time_limit(12m)
  var page = watching_at_second_240(1280, 800)
  for pixel in [vec2(600, 400), on_caption(page, 20)] { page.point_at(pixel) }
  click_whistle(edit page)
  for second in 0..15 {
    nudge = on_caption(page, second)
    page.tab.point_at(css("canvas"), F64(nudge.x), F64(nudge.y))
    page.pass(1s)
  }

  page.expect_same_ride()
  expect page.called() == 2

  // The pair are beside the horse.
  caption = page.tab.bounding_box(css(".caption"))
  expect not page.tab.bounding_boxes(css(".tags .tag")).any(tag => tag.overlaps(caption))

  page.point_at(vec2(300, 300))
  page.pass(15s)
  page.expect_same_ride()
  horse = page.twin.meadow.horse
  expect horse.speed < 0.1 and (page.pixel_of(horse.at, 0) - vec2(300, 300)).length() < 30
}

test "a click on Whistle, and no other whistle, frees the rider until the mouse is on open meadow" {
  set_time_limit(12m)
  var page = Viewer(), rng = random.new(each(1, 2)), is_resting = false, has_finger = false
  page.press("n", :watch_next)
  page.pass(500ms)
  for _ in 0..60 {
    in_the_open = vec2(F32(20 + rng.below(500)), F32(150 + rng.below(280)))
    match rng.below(12) {
      0..=1 => {
        page.tab.click("Whistle")
        page.twin.respond(:whistle)
        if not has_finger { page.twin.respond(:wander) }
        is_resting = true
      }
      2..=4 => {
        pixel = on_caption(page, rng.below(20))
        page.tab.point_at(css("canvas"), F64(pixel.x), F64(pixel.y))
        if not has_finger and not is_resting { page.twin.respond(:lead(pixel / page.size, :trot)) }

        // This is a click that misses the button.
        if is_resting and rng.chance(0.5) {
          page.tab.pointer_down()
          page.tab.pointer_up()
        }
      }
      5 => {
        page.tab.point_at(css("canvas"), F64(in_the_open.x), F64(in_the_open.y))
        if not has_finger { page.twin.respond(:lead(in_the_open / page.size, :trot)) }
        is_resting = false
      }
      6 => {
        page.tab.point_at(css("canvas"), F64(in_the_open.x), 550)
        if not has_finger { page.twin.respond(:let_go) }
      }
      7 => page.press("left", :ride(vec2(-1, 0), :trot))
      8 => {
        if rng.chance(0.5) { page.tab.press("w") } else { page.tab.press_in("Whistle", "enter") }
        page.twin.respond(:whistle)
      }
      9 => {
        tap_with_second_finger(page, "Whistle")
        page.twin.respond(:whistle)
      }
      else => {
        if has_finger {
          page.tab.finger_up()
          page.twin.respond(:let_go)
        } else {
          pixel = if rng.chance(0.5) { in_the_open } else { on_caption(page, 0) }
          page.tab.finger_down(css("canvas"), F64(pixel.x), F64(pixel.y))
          page.twin.respond(:lead(pixel / page.size, :canter))
        }

        has_finger = not has_finger
      }
    }

    page.pass(500ms)
    page.expect_same_ride()
  }
}
