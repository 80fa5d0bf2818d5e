import test_tabs { css, open_tab, wait }
import ./viewer { Viewer, watching_at_second_240 }
import ./world { Request }

with test_tabs

test "the ride stays paused if P is held a moment too long" {
  tab = open_tab("/")
  tab.key_down("p")
  tab.key_repeat("p")
  tab.key_up("p")
  expect tab.is_visible("Resume")
}

test "a key that's held acts only once, unless it rides or steps along the nests" {
  set_time_limit(12m)
  tab = Viewer().tab
  tab.click("Pause")
  for command in commands {
    if command.id is :ride(_) { continue }

    // The ride is paused from each key's first press, so only its repeats could change anything.
    if command.id == :pause { tab.click("Resume") }
    tab.key_down(command.keys)
    wait(100ms)
    at_first = tab.screen()
    for _ in 0..9 {
      tab.key_repeat(command.keys)
      wait(100ms)
      expect (tab.screen() != at_first) == (command.id == :next_nest)
      expect tab.count(css("header.after-dark")) == 0
    }

    tab.key_up(command.keys)
  }
}

test "an arrow key that's held goes on riding" {
  set_time_limit(12m)
  var page = Viewer()
  is_shifted = each(false, true)
  request: Request = if is_shifted { :canter(vec2(-1, 0)) } else { :ride(vec2(-1, 0)) }
  if is_shifted { page.tab.key_down("shift") }
  page.tab.key_down("left")
  for _ in 0..9 {
    page.twin.respond(request)
    page.pass(1s)
    page.tab.key_repeat("left")
  }

  // It set off 32 m from the green barn, and one press only takes it 25 m.
  page.expect_same_ride()
  expect (page.twin.meadow.horse.at - page.twin.meadow.field.door(2)).length() >= 71
}

test "a held arrow rides on to the red barn after W is tapped, though it no longer repeats" {
  set_time_limit(12m)
  var page = Viewer()
  page.press("n", :watch_next)
  page.tab.key_down("left")
  page.held = :ride(vec2(-1, 0))
  page.pass(1s)
  page.press("w", :whistle)
  page.pass(10s)
  page.expect_same_ride()
  expect page.called() == 2
  expect (page.twin.meadow.horse.at - page.twin.meadow.field.door(0)).length() < 25
}

test "W calls the pair for 20 seconds, however long it's held, and a pause stills them" {
  set_time_limit(12m)
  var page = watching_at_second_240()
  page.tab.key_down("w")
  page.twin.respond(:whistle)
  page.pass(5s)
  page.tab.key_repeat("w")
  page.tab.key_up("w")
  page.tab.press("p")
  wait(1m)
  page.tab.press("p")
  page.pass(14500ms)
  expect page.tab.texts(css(".caption p"))[1..]
    == ["She is flying with the horse.", "He is flying with the horse."]
  page.pass(500ms)
  expect page.called() == 0
  page.expect_same_ride()

  page.tab.press("?")
  expect page.tab.has_text(css("dialog"), "Whistle to call them to the horse for 20 seconds.")
  expect page.tab.has_text(css("dialog"), "Whistle for the watched pair")
}

test "the Whistle button calls the pair, and the keys go on working once it has gone" {
  set_time_limit(12m)
  var page = watching_at_second_240()
  page.tab.click("Whistle")
  page.pass(15s)
  expect page.called() == 2
  page.tab.press("escape")
  page.pass(500ms)
  expect not page.tab.is_visible("Whistle")
  page.tab.press("n")
  page.pass(500ms)
  expect page.tab.is_visible("Whistle") and page.called() == 0
}
