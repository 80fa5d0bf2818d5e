// The frame loop: how it waits for a GPU, a hidden tab and a pause. viewer.tests explains the time
// limits.
import test_tabs { css, open_tab, wait }
import ./viewer { Viewer, around, counts_on, is_gold, open_page }

with test_tabs

test "a browser with no GPU is told what's missing" {
  expect open_tab("/").is_visible("This page needs WebGPU.")
}

test "the meadow comes back after the GPU has been away" {
  set_time_limit(12m)
  var page = Viewer()
  page.look()
  page.tab.lose_gpu()
  page.pass(9s)
  page.look()
  expect page.percent(around(vec2(60, 200), 40), is_gold) > 60
  expect not page.tab.is_visible("This page needs WebGPU.")
}

test "a hidden tab waits" {
  set_time_limit(12m)
  tab = open_page()
  wait(10s)
  expect counts_on(tab) == ["34,376", "2,218", "763", "237"]
  tab.hide()
  wait(1m)
  tab.show()
  wait(500ms)
  expect counts_on(tab) == ["34,265", "2,308", "747", "274"]
}

test "a paused page counts the insects that it shows" {
  set_time_limit(12m)
  var page = Viewer()
  page.pass(400ms)
  page.tab.press("p")
  wait(1s)
  expect counts_on(page.tab)[1] == page.twin.meadow.insects.air.size.with_commas()
}

// It waits for one frame, and leaves the twin where it is.
fn expect_words_of_twin(page: Viewer) {
  wait(100ms)
  words = report.Report(page.twin.meadow, page.twin.watched)
  page.expect_same_ride()
  expect page.tab.texts(css(".beakful")) == words.barns.filter_map(barn => barn.beakful?.words())
  nest = words.nest else panic("no nest is watched")
  expect page.tab.texts(css(".caption p"))
    == [nest.brood, "She {nest.errands[0]}.", "He {nest.errands[1]}."]
  expect page.tab.count(css("header.after-dark")) == if words.is_dark { 1 } else { 0 }
}

test "the words match the world throughout a pause, whatever is done during it" {
  set_time_limit(12m)
  var page = Viewer()
  page.press("n", :watch_next)
  for tenths in 1..=5 {
    page.pass(100ms * tenths)
    page.tab.press("p")
    expect_words_of_twin(page)

    page.resize(960 + tenths * 60, 600)
    expect_words_of_twin(page)
    for (letter, request) in [("l", world.Request.later), ("l", :later), ("n", :watch_next)] {
      page.press(letter, request)
      expect_words_of_twin(page)
    }

    page.tab.press("p")
  }
}
