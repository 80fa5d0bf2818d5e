import test_tabs { BrowserTab, TestColor, css, open_blank_tab, open_tab, wait }

with test_tabs

// In a window of 960 by 600, the meadow runs from 120 pixels down to 456. Drawing in software is
// slow, so it's off except in `look`.
fn open_meadow(width: Int = 960, height: Int = 600) -> BrowserTab {
  tab = open_blank_tab()
  tab.add_gpu()
  tab.resize(width, height)
  tab.set_frame_rate(10)
  tab.visit("/")
  tab.set_gpu_drawing(false)
  tab
}

fn look(tab: BrowserTab) {
  tab.set_gpu_drawing(true)
  wait(200ms)
  tab.set_gpu_drawing(false)
}

// How many of the pixels in a square are of some color, out of 100 that are spread over it.
fn percent(tab: BrowserTab, x: F64, y: F64, radius: F64, is_wanted: fn(TestColor) -> Bool) -> Int {
  List
    .filled_by(100, k => {
      (across, down) = (F64(k % 10) / 4.5 - 1, F64(k / 10) / 4.5 - 1)
      tab.color_at(css("canvas"), x + across * radius, y + down * radius)
    })
    .count(is_wanted)
}

fn is_gold(c: TestColor) -> Bool { c.r > 150 and c.r >= c.g and c.g > c.b + 50 }
fn is_sky_blue(c: TestColor) -> Bool { c.b > 190 and c.b > c.r + 15 }
fn is_green(c: TestColor) -> Bool { c.g > c.r and c.g > c.b + 15 }

test "golden grass lies under a hedge and a blue sky" {
  set_time_limit(2m)
  tab = open_meadow()
  look(tab)
  expect percent(tab, 700, 400, 40, is_gold) > 80
  expect percent(tab, 600, 103, 6, is_green) > 60
  expect percent(tab, 200, 20, 15, is_sky_blue) > 60
}

test "a browser with no GPU is told what's missing" {
  expect open_tab("/").is_visible("This page needs WebGPU.")
}

test "the meadow comes back after the GPU has been away" {
  set_time_limit(2m)
  tab = open_meadow()
  look(tab)
  tab.lose_gpu()
  wait(9s)
  look(tab)
  expect percent(tab, 800, 400, 40, is_gold) > 60
  expect not tab.is_visible("This page needs WebGPU.")
}
