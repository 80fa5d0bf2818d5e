import shading { Camera2d }
import ./light { Light }

// The figure takes nothing from its stage but the time.
pub fn drawn(horse: Horse, time: F32 = 0) -> List<Stroke> {
  view = Camera2d { top_left: Vec2.zero(), size: vec2(1, 1) }
  figure(horse, Stage {
    view,
    field: Field(2),
    horse_at: horse.at,
    pixel: 0.1,
    time,
    light: Light(100),
  })
}

// The top left and bottom right corners of a box around the strokes.
fn bounds(strokes: [Stroke]) -> (Vec2, Vec2) {
  var (low, high) = (strokes[0].from, strokes[0].from)
  for stroke in strokes {
    low = low.min(stroke.from - stroke.from_radius).min(stroke.to - stroke.to_radius)
    high = high.max(stroke.from + stroke.from_radius).max(stroke.to + stroke.to_radius)
  }

  (low, high)
}

test "from every side the horse is broad, its neck is short, and its head is below its rider's" {
  heading = direction(F32(each(0..48)) / 48 * tau)
  strokes =
    drawn(Horse { at: Vec2.zero(), heading, speed: each(3, 7.5, 14), strides: each(0.1, 0.6) })
  (left, right) = bounds(strokes.filter(stroke => stroke.color == coat))
  expect right.x - left.x > 2.4

  neck = strokes.first_where(stroke => stroke.color == dark_coat) else panic("it has no neck")
  expect neck.from.y - neck.to.y < 1.8
  (horse_top, _) = bounds(strokes.filter(stroke => stroke.color == face))
  (rider_top, _) = bounds(strokes.filter(stroke => stroke.color == skin))
  expect horse_top.y > rider_top.y + 0.2
}

test "the horse's face is in front of its rider as it comes, and behind her as it goes" {
  way: F32 = each(1, -1)
  colors =
    drawn(Horse { at: Vec2.zero(), heading: vec2(0, way), speed: 7.5 }).map(stroke => stroke.color)
  (some(head), some(rider)) = (colors.find(face), colors.find(jacket)) else panic("one isn't drawn")
  expect (head > rider) == (way > 0)
}

test "in any corner of any meadow, horse and rider are whole, whichever way they face" (
  shape: u8,
  turn: u8,
  pace: u8,
  stride: u8,
  time: u8,
) {
  layout = stage.Layout(0.33 + F32(shape) / 69, 0)
  (field, view, speed) = (layout.field, layout.view(), F32(pace % 15))
  for corner in [vec2(0, 0), vec2(0, 1), vec2(1, 0), vec2(1, 1)] {
    horse = Horse {
      at: field.confine(corner * field.size, 1),
      heading: direction(F32(turn) / 256 * tau),
      speed,
      strides: F64(stride) / 256,
      grazing: if speed < 2 { F32(time % 5) / 4 } else { 0 },
    }

    (low, high) = bounds(drawn(in_frame(horse, field), F32(time)))
    expect low.x > 0 and high.x < view.size.x
    expect low.y > view.top_left.y and high.y < view.top_left.y + view.size.y * 0.76

    // The tags rely on this.
    held = area(in_frame(horse, field))
    expect low.max(held.top_left) == low and high.min(held.top_left + held.size) == high
  }
}

test "away from the edges, the horse is shown just where it is" {
  horse = Horse { at: each(vec2(5.2, 1), vec2(60, 40)) }
  expect in_frame(horse, Field(2)) == horse
}
