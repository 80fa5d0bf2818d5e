// How the words, the buttons and the picture share a window of any size. viewer.tests explains the
// time limits.
import shading { Vec2, vec2 }
import test_tabs { BrowserTab, css, open_tab, wait }
import ./viewer {
  Viewer, box_at, counts_on, expect_apart_inside, is_inside, lens_in, open_page,
  watching_at_second_240, window_sizes,
}

with test_tabs

// ## The header

// A pole is 10.4 m tall, and the head of a fledgling on the top wire reaches 10.6 m.
fn expect_words_above_wires(page: Viewer) {
  skyline = page.pixel_of(Vec2.zero(), 10.65).y
  open_sky = box_at(Vec2.zero(), vec2(page.size.x, skyline))
  expect_apart_inside(page.tab.bounding_boxes(css("h1, .census li, .buttons")), open_sky)
}

test "no pole or wire crosses a word when a phone is turned on its side" {
  set_time_limit(12m)
  var page = Viewer(390, 780)
  page.pass(25s)
  page.resize(844, 390)
  page.look()
  expect_words_above_wires(page)

  // The poles are drawn where the twin has them.
  for (height, share) in [(F32(10.1), 100), (10.9, 0)] {
    tops = [F32(7), 39, 71, 103].map(x => page.pixel_of(vec2(x, 0), height))
    expect page.percent(tops, c => c.b < 150) == share
  }
}

test "the words and buttons are above the wires in a window of any size" {
  set_time_limit(12m)
  var page = Viewer()
  odd_sizes = List.filled_by(30, k => (320 + k * 379 % 1300, 280 + k * 233 % 700))
  for (width, height) in odd_sizes + window_sizes {
    page.resize(width, height)
    page.pass(100ms)
    expect_words_above_wires(page)
  }

  page.pass(100ms)
  page.expect_same_ride()
}

// Small phones, and windows on each side of the widths at which the styles change.
const tight_sizes = [
  (280, 500), (344, 500), (353, 520), (360, 640), (375, 553), (479, 700), (480, 700), (740, 740),
  (741, 740), (840, 1400), (841, 1400),
]

// A million takes six hours to eat, so this works out how wide each row would be by then.
test "the longest counts have room, whole and above the wires, in any window" {
  set_time_limit(12m)
  var page = Viewer()
  longest = ["36,000", "3,000", "1,200", "1,000,000"]
  for (width, height) in tight_sizes[..] + window_sizes {
    page.resize(width, height)
    page.pass(100ms)
    expect_words_above_wires(page)
    (figures, counts) = (counts_on(page.tab), page.tab.bounding_boxes(css(".census li")))

    // The first has five digits, and a comma that's half as wide.
    digit = page.tab.bounding_boxes(css(".census b"))[0].width / 5.5
    for count in counts {
      row = [0, 1, 2, 3].filter(k => counts[k].y == count.y)
      (first, last) = (counts[row[0]], counts[row[row.size - 1]])
      growth = F64(row.sum(k => longest[k].size - figures[k].size)) * digit
      taken = page.tab.bounding_boxes(css("h1, .buttons"))
        .filter(box => box.y + box.height > count.y)
        .sum(box => box.width + 16)
      expect last.x + last.width - first.x + growth <= F64(width - 32) - taken
    }
  }
}

// The picture's layout depends on nothing but the window's shape and the bottom of the header.
fn header_bottoms(tab: BrowserTab) -> List<F64> {
  (List.filled_by(30, k => (300 + k * 4, 560)) + tight_sizes + window_sizes).map(
    ((width, height)) => {
      tab.resize(width, height)
      header = tab.bounding_box(css("main > header"))
      header.y + header.height
    }
  )
}

test "the words leave the meadow the same room in any window, whatever they say" {
  set_time_limit(12m)
  with_no_counts = header_bottoms(open_tab("/"))
  tab = open_page()
  for key in ["n", "l", "?"] {
    wait(12s)
    tab.press("p")
    tab.press(key)
    expect header_bottoms(tab) == with_no_counts
    tab.press("p")
  }
}

// How much of a small window's meadow the flight lines and their birds cover.
fn blue_over_meadow(page: Viewer) -> Int {
  pixels = List.filled_by(300, k => vec2(F32(20 + k % 20 * 16), F32(180 + k / 20 * 14)))
  page.percent(pixels, c => c.b > 110 and c.r < 200)
}

test "at 353x520, the meadow stays put and keeps its lines as the thousandth insect is eaten" {
  set_time_limit(12m)
  var page = Viewer(353, 520)
  page.pass(19800ms)
  page.look()
  (header, lines) = (page.tab.bounding_box(css("main > header")), blue_over_meadow(page))
  page.pass(100ms)
  page.look()
  expect blue_over_meadow(page) >= lines * 3 / 4
  page.pass(1900ms)
  expect page.twin.meadow.insects.census().eaten > 1000
  expect page.tab.bounding_box(css("main > header")) == header
  page.expect_same_ride()
}

// ## Signs and captions

test "each sign shows its name, load, distance and fledglings whole, in a window of any size" {
  set_time_limit(12m)
  tab = open_page(390, 780)
  wait(25s)
  for (width, height) in window_sizes {
    tab.resize(width, height)
    for barn, board in tab.bounding_boxes(css(".signs li")) {
      parts = tab.bounding_boxes(css(".signs li:nth-child({barn + 1}) > *"))
      expect parts.size == 3
      expect_apart_inside(parts, board)
    }

    expect not tab.overflows_horizontally(css(".signs li, .signs li > *"))
  }
}

test "a caption's words and buttons are whole, and clear of each other and the lens, in any window" {
  set_time_limit(12m)
  var page = watching_at_second_240()
  if each(false, true) { page.press("w", :whistle) }
  page.pass(10s)
  page.tab.press("p")
  for (width, height) in window_sizes {
    page.tab.resize(width, height)
    wait(100ms)
    size = vec2(F32(width), F32(height))
    lens = lens_in(size)
    beside_lens = box_at(Vec2.zero(), vec2(lens.center.x - lens.radius * 1.03, size.y * 0.76))
    caption = page.tab.bounding_box(css(".caption"))
    parts = page.tab.bounding_boxes(css(".caption > *"))
    whistle = page.tab.bounding_box("Whistle")
    expect is_inside(caption, beside_lens) and parts.all(part => is_inside(part, caption))
    expect parts.count(part => part.overlaps(whistle)) == 1 and whistle.height >= 24
    expect not page.tab.overflows_horizontally(css(".caption, .caption > *"))
  }
}

test "the tally is whole, and clear of a watched nest's caption and lens, in a window of any size" {
  set_time_limit(12m)
  tab = open_page()
  tab.press("l")
  wait(30s)
  for _ in 0..4 { tab.press("l") }
  tab.press("n")
  tab.press("p")
  wait(100ms)
  expect tab.has_text(css(".notice"), "The swallows caught 0 in that shower. Your best is 1,")
  for (width, height) in window_sizes {
    tab.resize(width, height)
    wait(100ms)
    size = vec2(F32(width), F32(height))
    lens = lens_in(size)
    around_lens = box_at(lens.center - lens.radius, vec2(2, 2) * lens.radius)
    boxes = tab.bounding_boxes(css("main > header, .notice, .caption")) + [around_lens]
    expect boxes.size == 4
    expect_apart_inside(boxes, box_at(Vec2.zero(), size * vec2(1, 0.76)))
  }
}
