// How the meadow is laid out in the window. The picture is measured in meters, from the meadow's
// far left corner. The ground is seen at a slant, and things that stand on it are seen from the
// side.
import shading { Camera2d, Rgb, Vec2, clamp, rgb, smoothstep, vec2 }
import ../life/field { Field }
import ./light { Light }

// The sky usually has this share of the window's height. In a mere slit, it stops short of
// squeezing the barns off the meadow.
const usual_sky_share: F32 = 0.2
const largest_sky_share: F32 = 0.45

// The poles, the wires and the fledglings on them are all under this many meters.
const skyline: F32 = 10.8

// The meadow ends this far down the window.
pub const meadow_bottom: F32 = 0.76

const foreshortening: F32 = 0.68
const lantern = rgb(0.6, 0.6, 0.25)

// What every shader needs to know about a frame. `pixel` is the size of one in the picture.
pub data Stage { view: Camera2d, field: Field, horse_at: Vec2, pixel: F32, time: F32, light: Light }

// A rectangle in the picture.
pub data Area { top_left: Vec2, size: Vec2 }

pub fn Area.overlaps(self, other: Area) -> Bool {
  shared = (@top_left + @size).min(other.top_left + other.size) - @top_left.max(other.top_left)
  shared.x > 0 and shared.y > 0
}

// This is 0 for a place that's inside it.
pub fn Area.gap_to(self, at: Vec2) -> F32 {
  (at.max(@top_left).min(@top_left + @size) - at).length()
}

pub data Layout { field: Field, sky_share: F32 }

// Fills a window of this width over height. In a mere slit, the picture is stretched to fit.
// `headroom` is the share of its height that the page's words need, above the skyline.
pub fn Layout.new(aspect: F32, headroom: F32) -> Layout {
  // More sky only makes the poles smaller, so it's enough to allow for their usual size.
  poles = skyline / with_sky(aspect, usual_sky_share).view().size.y
  with_sky(aspect, clamp(headroom + poles, usual_sky_share, largest_sky_share))
}

fn with_sky(aspect: F32, sky_share: F32) -> Layout {
  field = Field(clamp(aspect, 0.33, 4) * foreshortening / (meadow_bottom - sky_share))
  Layout { field, sky_share }
}

pub fn Layout.view(self) -> Camera2d {
  height = @field.size.y * foreshortening / (meadow_bottom - @sky_share)
  Camera2d { top_left: vec2(0, -height * @sky_share), size: vec2(@field.size.x, height) }
}

// The place on the ground under a point in the window, which runs from (0, 0) to (1, 1).
pub fn Layout.ground_under(self, point: Vec2) -> Vec2 {
  vec2(point.x, (point.y - @sky_share) / (meadow_bottom - @sky_share)) * @field.size
}

pub fn project(ground: Vec2, height: F32) -> Vec2 {
  vec2(ground.x, ground.y * foreshortening - height)
}

pub fn ground_at(at: Vec2) -> Vec2 { vec2(at.x, at.y / foreshortening) }

// Where the meadow ends in the picture, at the window's right edge and the top of the lofts.
pub fn near_right_corner(view: Camera2d) -> Vec2 {
  view.top_left + vec2(1, meadow_bottom) * view.size
}

// The point in the window that shows a place in the picture.
pub fn point_in_window(at: Vec2, view: Camera2d) -> Vec2 { (at - view.top_left) / view.size }

pub fn Stage.in_window(self, at: Vec2) -> Vec2 { point_in_window(at, @view) }

// At night the rider lights a lantern, which warms the horse and the grass around it.
pub fn Stage.light_on(self, color: Rgb, exposure: F32, at: Vec2) -> Rgb {
  nearness = smoothstep(18, 0, ground_at(at - project(@horse_at, 3.5)).length())
  @light.on(color, exposure) + color * lantern * (nearness.powi(3) * @light.night)
}

// Lines and specks thin out by this much where they cross the horse, so that it's never lost in
// them.
pub fn Stage.veil(self, at: Vec2) -> F32 {
  0.2 + smoothstep(2.6, 4.4, (at - project(@horse_at, 4.4)).length()) * 0.8
}

// How much of a pixel a shape covers, given how far outside the shape its center is.
pub fn coverage(outside: F32, pixel: F32) -> F32 { smoothstep(0.7, -0.7, outside / pixel) }
