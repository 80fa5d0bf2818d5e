// A watched nest in its lens. ../viewer.tests explains the time limits.
import shading { direction }
import test_tabs { css, wait }
import ../life/midge { hoof_height }
import ../life/swallow { Swallow }
import ../viewer { Viewer, around, circle, is_mud, is_navy, is_red, is_white }

with test_tabs

test "pressing a nest shows it close up, with its parents' turns and what they're doing" {
  set_time_limit(12m)
  var page = Viewer(1440, 900)
  page.point_at(vec2(720, 790), is_pressed: true)
  page.pass(400ms)
  page.look()
  (meadow, mother) = (page.twin.meadow, page.twin.meadow.swallows[98])
  meters = (mother.flight.at - meadow.field.door(1)).length().to_int_clamped()
  expect page.tab.texts(css(".caption h2")) == ["White barn, nest 14"]
  expect page.tab.texts(css(".caption p"))[1]
    == "She is {meters} m out, has {meadow.insects.beaks[98]} and wants {2 + meters / 9}."

  radius = mother.flight.tightest_turn()
  center = mother.flight.at + mother.flight.heading.perpendicular() * radius
  turn = List.filled_by(20, k => page.pixel_of(center + direction(F32(k)) * radius, mother.height))
  expect page.percent(turn, is_white) > 70

  aims = [98, 99].filter_map(parent => meadow.swallows[parent].aim(meadow.insects))
  target = circle(page.pixel_of(aims[0], hoof_height), 8.3, 12, 1)
  expect page.percent(target, is_red) > 70

  // The lens has the nest's wall, and above it a row of four hungry chicks.
  expect page.percent(around(vec2(1339, 612), 8), is_mud) > 80
  for x in [F32(1296), 1325, 1354, 1382] {
    expect page.percent(
      List.filled_by(10, k => vec2(x, 568 + F32(k) * 2.5)),
      c => c.r > 230 and c.b < 100,
    ) > 20
  }

  page.tab.pointer_up()
  page.tab.click("Stop watching")
  page.pass(100ms)
  expect page.tab.count(css(".caption")) == 0
}

test "a brooding mother spreads her wings in the rows and the close-up, and her chicks peep out" {
  set_time_limit(12m)
  var page = Viewer(1440, 900)
  page.press("l", :later)
  page.pass(20s)
  loop {
    page.press("n", :watch_next)
    pair = page.watched_pair()
    if page.twin.meadow.is_brooding(pair[0].id) and pair[1].errand is :chasing(_) { break }
  }

  page.look()
  (meadow, magnified) = (page.twin.meadow, in_lens(0, page.view()))
  expect page.tab.texts(css(".caption p"))[1] == "She is keeping the chicks dry."
  wings = [vec2(-0.6, -0.45), vec2(-0.3, -0.49), vec2(0.3, -0.49), vec2(0.6, -0.45)]
  expect page.percent(wings.map(at => page.pixel_on(magnified, at)), is_navy) == 100
  bills = [F32(-0.63), -0.21, 0.21, 0.63].map(x => page.pixel_on(magnified, vec2(x, -0.1)))
  expect page.percent(bills, c => c.r > 200 and c.b < 130) == 100

  // In the rows, these nests have young chicks, and no father in the way.
  young = List.filled_by(108, id => id).filter(id => {
    meadow.insects.nests[id].needs_brooding()
      and meadow.swallows[id * 2 + 1].errand is not :at_nest(_)
  })

  brooded = young.filter(id => meadow.is_brooding(id * 2))
  in_rows = brooded.flat_map(id => wings.map(at => page.pixel_on(page.in_loft(id), at)))
  expect brooded.size > 10 and page.percent(in_rows, is_navy) == 100

  // A skip ends the rain. She's still at the nest in this frame, but only sitting.
  page.tab.press("p")
  page.tab.press("l")
  page.tab.set_gpu_drawing(true)
  wait(100ms)
  expect page.tab.texts(css(".caption p"))[1] == "She is sitting at the nest."
  expect page.percent(wings[1..].map(at => page.pixel_on(magnified, at)), is_navy) == 0
}

pub fn expect_nothing_through_rim(page: Viewer) {
  rim = circle(page.lens().center, page.lens().radius, 90, 0.07)
  expect page.percent(rim, is_white) == 100
}

test "no wing or tail crosses the close-up's rim, whether a parent is feeding or sitting" {
  set_time_limit(12m)
  var page = Viewer(1280, 800)
  page.pass(20s)

  // Each would reach farthest when it feeds the chick at its own end, if it didn't turn inward.
  for (parent, seat) in [(0, 0), (1, 3)] {
    var feeder: Swallow? = none
    while feeder is none {
      page.pass(100ms)
      feeder = page.twin.meadow.swallows.first_where(
        bird => bird.id % 2 == parent and bird.errand == :at_nest(seat) and bird.pause > 0.15
      )
    }

    while page.twin.watched != feeder.map(bird => bird.id / 2) { page.press("n", :watch_next) }
    page.look()
    expect_nothing_through_rim(page)
    back = page.pixel_on(in_lens(0, page.view()), vec2(F32(parent * 2 - 1) * 0.27, -0.57))
    expect page.percent([back], is_navy) == 100
  }

  for _ in 0..7 { page.press("l", :later) }
  page.pass(20s)
  page.look()
  expect page.watched_pair().all(bird => bird.errand == :at_nest(none))
  expect_nothing_through_rim(page)
}
