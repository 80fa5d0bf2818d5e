// The whistle's ring. ../viewer.tests explains the time limits.
import test_tabs
import ../viewer { Viewer, circle, counts_on, errands_on }

with test_tabs

// How much of a circle around the rider's head is paler than the grass.
fn pale_around_rider(page: Viewer, meters: F32) -> Int {
  head = page.pixel_of(page.twin.meadow.horse.at, 7)
  page.percent(circle(head, meters * page.meter(), 30, 0.21), c => c.b > 130)
}

test "a whistle's ring spreads from the rider and fades, and there's none with no nest watched" {
  set_time_limit(12m)
  var page = Viewer()

  // Insects and flight lines are pale too, so the horse stands until the crowd has gone.
  page.point_at(vec2(600, 350), is_pressed: true)
  page.pass(30s)
  page.press("w", :whistle)
  page.pass(200ms)
  page.look()
  expect pale_around_rider(page, 6) < 30

  page.press("n", :watch_next)
  page.press("w", :whistle)
  page.pass(200ms)
  page.look()
  expect pale_around_rider(page, 6) > 90 and pale_around_rider(page, 10) < 30
  page.pass(200ms)
  page.look()
  expect pale_around_rider(page, 6) < 30 and pale_around_rider(page, 10) > 90
  page.pass(800ms)
  page.look()
  expect pale_around_rider(page, 22) < 30
}

test "a whistle at night makes its ring, and calls nobody" {
  set_time_limit(12m)
  var page = Viewer(1280, 800)
  for _ in 0..7 { page.press("l", :later) }
  page.press("n", :watch_next)
  page.pass(40s)
  page.press("w", :whistle)
  page.pass(400ms)
  page.look()
  expect pale_around_rider(page, 8.67) > 90 and pale_around_rider(page, 12) < 30
  page.pass(2s)
  expect errands_on(page.tab) == ["She is sitting at the nest.", "He is sitting at the nest."]
  expect counts_on(page.tab) == ["34,767", "2,708", "0", "1,265"]
}
