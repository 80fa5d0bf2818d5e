import test_tabs { BrowserTab, TestColor, css, open_blank_tab, open_tab, wait }

with test_tabs

// In a window of 960 by 600, the meadow runs from 120 pixels down to 456. Drawing in software is
// slow, so it's off except in `look`.
fn open_meadow(width: Int = 960, height: Int = 600) -> BrowserTab {
  tab = open_blank_tab()
  tab.add_gpu()
  tab.resize(width, height)
  tab.set_frame_rate(10)
  tab.visit("/")
  tab.set_gpu_drawing(false)
  tab
}

fn look(tab: BrowserTab) {
  tab.set_gpu_drawing(true)
  wait(200ms)
  tab.set_gpu_drawing(false)
}

// What percentage of a square is of some color, going by 49 pixels that are spread over it.
fn percent(tab: BrowserTab, x: F64, y: F64, radius: F64, is_wanted: fn(TestColor) -> Bool) -> Int {
  colors = List.filled_by(49, k => {
    (across, down) = (F64(k % 7 - 3) / 3, F64(k / 7 - 3) / 3)
    tab.color_at(css("canvas"), x + across * radius, y + down * radius)
  })

  colors.count(is_wanted) * 100 / colors.size
}

fn is_gold(c: TestColor) -> Bool { c.r > 150 and c.r >= c.g and c.g > c.b + 50 }
fn is_sky_blue(c: TestColor) -> Bool { c.b > 190 and c.b > c.r + 15 }
fn is_green(c: TestColor) -> Bool { c.g > c.r and c.g > c.b + 15 }
fn is_bay(c: TestColor) -> Bool { 60 < c.r < 140 and c.r > c.g * 8 / 5 and c.b < 45 }
fn is_trodden(c: TestColor) -> Bool { c.g > c.b + 40 and c.r < c.g + 42 }
fn is_white(c: TestColor) -> Bool { c.r > 235 and c.b > 190 }
fn is_navy(c: TestColor) -> Bool { c.r < 60 and c.g < 70 and c.b > c.r + 25 }
fn is_ink(c: TestColor) -> Bool { c.g > 95 and c.b > c.r + 20 }
fn is_mud(c: TestColor) -> Bool { 100 < c.r < 200 and c.r > c.g > c.b > 50 }
fn is_red(c: TestColor) -> Bool { c.r > 130 and c.g < 80 and c.b < 70 }

test "three barns stand in golden grass, under a hedge and a blue sky" {
  set_time_limit(2m)
  tab = open_meadow()
  look(tab)
  expect percent(tab, 700, 400, 40, is_gold) > 80
  expect percent(tab, 600, 103, 6, is_green) > 60
  expect percent(tab, 200, 20, 15, is_sky_blue) > 60
  expect percent(tab, 150, 365, 8, c => c.r > c.g * 2) > 70
  expect percent(tab, 440, 172, 8, c => c.r > 130 and c.b > 130) > 70
  expect percent(tab, 810, 252, 8, c => c.g > c.r + 20) > 70
  expect percent(tab, 810, 293, 8, c => c.r < 160) > 70  // This is the green barn's shadow.
}

test "a browser with no GPU is told what's missing" {
  expect open_tab("/").is_visible("This page needs WebGPU.")
}

test "the meadow comes back after the GPU has been away" {
  set_time_limit(2m)
  tab = open_meadow()
  look(tab)
  tab.lose_gpu()
  wait(9s)
  look(tab)
  expect percent(tab, 800, 400, 40, is_gold) > 60
  expect not tab.is_visible("This page needs WebGPU.")
}

test "the horse and its rider go to the pointer" {
  set_time_limit(2m)
  tab = open_meadow()
  tab.point_at(css("canvas"), 612, 400)
  tab.pointer_down()
  wait(2s)
  look(tab)
  expect percent(tab, 600, 372, 24, is_bay) == 0
  expect percent(tab, 300, 305, 10, is_trodden) > 50 and percent(tab, 450, 420, 10, is_trodden) < 10
  wait(30s)  // By now the swallows have cleared away from it.
  look(tab)
  expect percent(tab, 600, 372, 24, is_bay) > 8
  expect percent(tab, 600, 352, 12, is_red) > 3
}

test "insects rise behind the horse, and swallows come for them, leaving blue lines" {
  set_time_limit(2m)
  tab = open_meadow()
  tab.point_at(css("canvas"), 300, 400)
  wait(8s)
  tab.point_at(css("canvas"), 900, 400)
  wait(7s)
  look(tab)
  behind = [480.0, 520.0, 560.0, 600.0, 640.0]
  expect behind.sum(x => percent(tab, x, 390, 20, is_white)) > 10
  expect behind.sum(x => percent(tab, x, 390, 20, is_navy)) > 3
  expect percent(tab, 420, 370, 30, is_ink) > 10
  expect percent(tab, 880, 420, 20, c => is_white(c) or is_navy(c) or is_ink(c)) < 3
}

test "each barn's loft has rows of nests, with hungry chicks gaping in them" {
  set_time_limit(2m)
  tab = open_meadow()
  look(tab)
  expect percent(tab, 160, 468, 6, is_red) == 100
  expect percent(tab, 800, 468, 6, c => c.g > c.r + 20) == 100

  // These are the middles of the rims of the first nest and the last.
  for (x, y) in [(17.8, 496.6), (942.2, 585.7)] {
    expect percent(tab, x, y + 4, 2, is_mud) > 80
    expect percent(tab, x + 3.6, y - 5, 4, is_gold) > 10
  }
}
