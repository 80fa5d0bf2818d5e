// Helpers for the page's tests. The world is the same on every run, so a test keeps a twin of the
// page's world in step with it, and asks the twin where in the picture each thing should be.
//
// A test that opens the meadow begins with `set_time_limit(12m)`. It steps both worlds without
// optimizing, and draws in software, so one run can take a couple of minutes on a busy machine. The
// limit leaves room for a much slower one. Stet only takes it as a literal in the test's own block,
// so it can't be a constant, or be set here.
import shading { Camera2d, Vec2, direction, vec2 }
import test_tabs { BoundingBox, BrowserTab, TestColor, css, open_blank_tab, wait }
import ./life/swallow { Swallow }
import ./picture/lofts
import ./picture/nests { Mount }
import ./picture/stage { project }
import ./rules/colony { NestId }
import ./rules/food_chain { four_counts }
import ./world { Request, World }

// Phones held both ways, tablets, laptops, a large screen, and some odd windows.
pub const window_sizes = [
  (390, 780), (844, 390), (320, 568), (568, 320), (667, 375), (844, 290), (480, 320), (660, 600),
  (768, 1024), (1024, 768), (1280, 800), (1366, 650), (1920, 950), (1600, 400),
]

pub const arrow_ways = [
  ("left", vec2(-1, 0)), ("right", vec2(1, 0)), ("up", vec2(0, -1)), ("down", vec2(0, 1)),
]

// ## The page and its twin

// Drawing in software is slow, so it's off except in `Viewer.look`.
pub fn open_page(width: Int = 960, height: Int = 600) -> BrowserTab {
  tab = open_blank_tab()
  tab.add_gpu()
  tab.resize(width, height)
  tab.set_frame_rate(10)
  tab.visit("/")
  tab.set_gpu_drawing(false)
  tab
}

// `held` is what the arrows that are down should be asking for, which the twin hears at every step.
pub data Viewer { tab: BrowserTab, twin: World, size: Vec2, held: Request? = none }

pub fn Viewer.new(width: Int = 960, height: Int = 600) -> Viewer {
  (tab, size) = (open_page(width, height), vec2(F32(width), F32(height)))
  Viewer { tab, twin: World(size.x / size.y, headroom(tab, height)), size }
}

fn headroom(tab: BrowserTab, height: Int) -> F32 {
  header = tab.bounding_box(css("main > header"))
  F32((header.y + header.height) / F64(height))
}

pub fn Viewer.pass(edit self, time: Duration) {
  wait(time)
  for _ in 0..time.ms() * 60 / 1000 {
    if @held is some(request) { @twin.respond(request) }
    @twin.step()
  }
}

pub fn Viewer.look(edit self) {
  @tab.set_gpu_drawing(true)
  @pass(100ms)
  @tab.set_gpu_drawing(false)
}

pub fn Viewer.resize(edit self, width: Int, height: Int) {
  @tab.resize(width, height)
  @size = vec2(F32(width), F32(height))
  @twin.resize(@size.x / @size.y, headroom(@tab, height))
}

pub fn Viewer.point_at(edit self, pixel: Vec2, is_pressed: Bool = false) {
  @tab.point_at(css("canvas"), F64(pixel.x), F64(pixel.y))
  if is_pressed { @tab.pointer_down() }

  // The lofts take up the window from 76% of the way down.
  point = pixel / @size
  is_on_meadow = point.y <= 0.76
  @twin.respond(if is_on_meadow { :lead(point, :trot) } else { :let_go })
  if is_pressed {
    @twin.respond(if is_on_meadow { :lead(point, :canter) } else { :watch_nest_at(point) })
  }
}

// Presses a key, which should have the same effect as the request.
pub fn Viewer.press(edit self, key: Str, request: Request) {
  @tab.press(key)
  @twin.respond(request)
}

// It's second 240, and the first nest is being watched.
pub fn watching_at_second_240(width: Int = 960, height: Int = 600) -> Viewer {
  var page = Viewer(width, height)
  for _ in 0..2 { page.press("l", :later) }
  page.press("n", :watch_next)
  page.pass(21s)
  page
}

// She comes first.
pub fn Viewer.watched_pair(self) -> List<Swallow> {
  nest = @twin.watched else panic("no nest is watched")
  @twin.meadow.swallows[nest * 2..nest * 2 + 2]
}

// ## The words

// What the page counts in the grass, in the air, in beaks and eaten.
pub fn counts_on(tab: BrowserTab) -> List<Text> { tab.texts(css(".census b")) }

// What the caption says that the watched pair are doing.
pub fn errands_on(tab: BrowserTab) -> List<Text> { tab.texts(css(".caption p"))[1..] }

// How many of the watched pair the caption has with the horse.
pub fn Viewer.called(self) -> Int {
  @tab.texts(css(".caption p")).count(line => line.ends_with("e is flying with the horse."))
}

// A horse that had gone another way, or at another pace, would have put up different insects. The
// page only counts them on each half second.
pub fn Viewer.expect_same_ride(self) {
  counts = four_counts(@twin.meadow.insects.census())
  expect counts_on(@tab) == counts.map(count => count.with_commas())
}

// ## Pixels

pub fn Viewer.view(self) -> Camera2d { @twin.layout.view() }

// The pixel that shows a place in the picture.
pub fn Viewer.pixel_at(self, at: Vec2) -> Vec2 { (at - @view().top_left) / @view().size * @size }

// The same for a place in the meadow.
pub fn Viewer.pixel_of(self, ground: Vec2, height: F32) -> Vec2 {
  @pixel_at(project(ground, height))
}

// The same for a place on a nest, which is measured as in picture/nests.stet.
pub fn Viewer.pixel_on(self, nest: Mount, at: Vec2) -> Vec2 {
  @pixel_at(nest.rim + at * nest.scale)
}

pub fn Viewer.in_loft(self, nest: NestId) -> Mount { lofts.mount_of(nest, @view()) }

// How many pixels there are to a meter.
pub fn Viewer.meter(self) -> F32 { @size.x / @twin.meadow.field.size.x }

pub data Lens { center: Vec2, radius: F32 }

// Where the close-up should be in a window of this size. It's worked out here, and not by the code
// that draws it.
pub fn lens_in(size: Vec2) -> Lens {
  Lens { center: vec2(size.x, 0) + vec2(-0.112, 0.648) * size.y, radius: size.y * 0.1 }
}

pub fn Viewer.lens(self) -> Lens { lens_in(@size) }

// What percentage of these pixels are of some color.
pub fn Viewer.percent(self, pixels: [Vec2], is_wanted: fn(TestColor) -> Bool) -> Int {
  colors = pixels.map(pixel => @tab.color_at(css("canvas"), F64(pixel.x), F64(pixel.y)))
  colors.count(is_wanted) * 100 / colors.size
}

// Twenty-five pixels that are spread over a square.
pub fn around(middle: Vec2, radius: F32) -> List<Vec2> {
  List.filled_by(25, k => middle + vec2(F32(k % 5 - 2), F32(k / 5 - 2)) * (radius / 2))
}

// Pixels around a circle, which are `step` radians apart.
pub fn circle(middle: Vec2, radius: F32, count: Int, step: F32) -> List<Vec2> {
  List.filled_by(count, k => middle + direction(F32(k) * step) * radius)
}

// ## Boxes

pub fn box_at(top_left: Vec2, size: Vec2) -> BoundingBox {
  BoundingBox { x: F64(top_left.x), y: F64(top_left.y), width: F64(size.x), height: F64(size.y) }
}

pub fn Viewer.window(self) -> BoundingBox { box_at(Vec2.zero(), @size) }

pub fn is_under(pixel: Vec2, boxes: [BoundingBox]) -> Bool {
  boxes.any(box => box.overlaps(box_at(pixel, vec2(1, 1))))
}

pub fn expect_apart_inside(boxes: [BoundingBox], outer: BoundingBox) {
  for k, box in boxes {
    expect is_inside(box, outer) and not boxes[..k].any(other => other.overlaps(box))
  }
}

pub fn is_inside(inner: BoundingBox, outer: BoundingBox) -> Bool {
  outer.x <= inner.x
    and inner.x + inner.width <= outer.x + outer.width
    and outer.y <= inner.y
    and inner.y + inner.height <= outer.y + outer.height
}

// ## Colors

pub fn is_gold(c: TestColor) -> Bool { c.r > 150 and c.r >= c.g and c.g > c.b + 50 }
pub fn is_trodden(c: TestColor) -> Bool { c.g > c.b + 40 and c.r < c.g + 42 }
pub fn is_green(c: TestColor) -> Bool { c.g > c.r and c.g > c.b }
pub fn is_sky_blue(c: TestColor) -> Bool { c.b > 190 and c.b > c.r + 15 }
pub fn is_blue(c: TestColor) -> Bool { c.b > c.r + 20 }
pub fn is_navy(c: TestColor) -> Bool { is_blue(c) and c.g < 100 }
pub fn is_bay(c: TestColor) -> Bool { 60 < c.r < 140 and c.r > c.g * 8 / 5 and c.b < 45 }
pub fn is_red(c: TestColor) -> Bool { c.r > 100 and c.r > c.g * 5 / 2 }
pub fn is_white(c: TestColor) -> Bool { c.r > 200 and c.b > 170 }
pub fn is_magenta(c: TestColor) -> Bool { c.r > 150 and c.b > 90 and c.g < 90 }
pub fn is_jade(c: TestColor) -> Bool { c.r < 70 and c.g > 100 and c.g > c.b }
pub fn is_mud(c: TestColor) -> Bool { 100 < c.r < 200 and c.r > c.g > c.b > 50 }
