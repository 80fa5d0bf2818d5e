// What the page says. layout.tests checks where it says it. viewer.tests explains the time limits.
import shading { vec2 }
import test_tabs { css, wait }
import ./viewer { Viewer, open_page }

with test_tabs

test "the page counts the insects, and each barn's sign says how it's doing" {
  set_time_limit(12m)
  var page = Viewer()
  expect page.tab.texts(css(".signs li:nth-child(3) span")) == ["0 fledged"]
  page.pass(25s)
  expect page.tab.texts(css("h1")) == ["Swallows at Hoof Height"]
  (meadow, insects) = (page.twin.meadow, page.twin.meadow.insects)
  expect page.tab.texts(css(".census li")) == [
    "{insects.grass.sum().with_commas()} insects in the grass",
    "{insects.air.size.with_commas()} in the air",
    "{insects.beaks.sum().with_commas()} in beaks",
    "{insects.nests.sum(nest => nest.eaten).with_commas()} eaten",
  ]

  expect page.tab.texts(css(".signs h2")) == ["Red barn", "White barn", "Green barn"]
  for barn in 0..3 {
    load = F64(meadow.latest_beakfuls[barn].sum(beakful => beakful.load)) / 16
    meters = meadow.latest_beakfuls[barn].sum(beakful => F64(beakful.meters)) / 16
    expect page.tab.texts(css(".signs li:nth-child({barn + 1}) span")) == [
      "{load.to_fixed(1)} a beakful, from {meters.to_fixed(0)} m",
      "{meadow.fledglings.raised[barn]} fledged",
    ]
  }
}

test "hints come and go, the ride can be paused, and there's help" {
  set_time_limit(12m)
  tab = open_page()
  expect tab.is_visible("Lead the horse with your pointer, and hold it down to canter.")
  tab.click("Pause")
  counts = tab.texts(css(".census li"))
  wait(11s)
  expect tab.is_visible("Press a nest to watch its parents hunt.")
  wait(10s)
  expect tab.count(css(".notice")) == 0 and tab.texts(css(".census li")) == counts
  tab.click("Resume")
  wait(1s)
  expect tab.texts(css(".census li")) != counts

  tab.click("Help")
  expect tab.has_text(css("dialog"), "The horse follows your pointer")
  tab.click("Ride on")
  expect tab.count(css("dialog")) == 0
}

test "a hint comes as the sky grays, and the tally stays with the rainbow while the ride is paused" {
  set_time_limit(12m)
  var page = Viewer()
  page.pass(40s)
  expect page.tab.count(css(".notice")) == 0
  page.pass(1s)
  expect page.tab.is_visible("Rain is coming. Keep the horse moving through fresh grass.")
  page.pass(10s)
  expect page.tab.count(css(".notice")) == 0

  page.pass(5s)
  page.press("l", :later)
  page.tab.press("p")
  wait(30s)
  caught = page.twin.meadow.tally.caught_in(0)
  expect caught > 100
  expect page.tab.texts(css(".notice")) == ["The swallows caught {caught} in that shower."]

  // The pointer leads the horse right through it.
  page.tab.press("p")
  box = page.tab.bounding_box(css(".notice"))
  page.point_at(vec2(F32(box.x + box.width / 2), F32(box.y + box.height / 2)), is_pressed: true)
  page.pass(14s)
  page.expect_same_ride()
  expect page.tab.count(css(".notice")) == 1
  page.pass(1s)
  expect page.tab.count(css(".notice")) == 0

  page.tab.pointer_up()
  page.tab.click("Help")
  expect page.tab.has_text(css("dialog"), "Twice a day it rains.")
}
