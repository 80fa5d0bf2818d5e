// How the meadow is laid out in the window. The picture is measured in meters, from the meadow's
// far left corner. The ground is seen at a slant, and things that stand on it are seen from the
// side.
import shading { Camera2d, Rgb, Vec2, clamp, rgb, smoothstep, vec2 }
import ../life/field { Field }
import ./light { Light }

// The sky has this share of the window's height, and the meadow ends this far down it.
const sky_share: F32 = 0.2
pub const meadow_bottom: F32 = 0.76

const foreshortening: F32 = 0.68
const lantern = rgb(0.6, 0.6, 0.25)

// What every shader needs to know about a frame. `pixel` is the size of one in the picture.
pub data Stage { view: Camera2d, field: Field, horse_at: Vec2, pixel: F32, time: F32, light: Light }

// The meadow that fills a window of this width over height. In a mere slit, it's stretched to fit.
pub fn field_for(aspect: F32) -> Field {
  Field(clamp(aspect, 0.33, 4) * foreshortening / (meadow_bottom - sky_share))
}

pub fn view_of(field: Field) -> Camera2d {
  height = field.size.y * foreshortening / (meadow_bottom - sky_share)
  Camera2d { top_left: vec2(0, -height * sky_share), size: vec2(field.size.x, height) }
}

// The place on the ground under a point in the window, which runs from (0, 0) to (1, 1).
pub fn ground_under(point: Vec2, field: Field) -> Vec2 {
  vec2(point.x, (point.y - sky_share) / (meadow_bottom - sky_share)) * field.size
}

pub fn project(ground: Vec2, height: F32) -> Vec2 {
  vec2(ground.x, ground.y * foreshortening - height)
}

pub fn ground_at(at: Vec2) -> Vec2 { vec2(at.x, at.y / foreshortening) }

pub fn Stage.in_window(self, at: Vec2) -> Vec2 { (at - @view.top_left) / @view.size }

// At night the rider lights a lantern, which warms the horse and the grass around it.
pub fn Stage.light_on(self, color: Rgb, exposure: F32, at: Vec2) -> Rgb {
  nearness = smoothstep(18, 0, ground_at(at - project(@horse_at, 3.5)).length())
  @light.on(color, exposure) + color * lantern * (nearness.powi(3) * @light.night)
}

// Lines and specks thin out by this much where they cross the horse, so that it's never lost in
// them.
pub fn Stage.veil(self, at: Vec2) -> F32 {
  0.2 + smoothstep(2.6, 4.4, (at - project(@horse_at, 4.4)).length()) * 0.8
}

// How much of a pixel a shape covers, given how far outside the shape its center is.
pub fn coverage(outside: F32, pixel: F32) -> F32 { smoothstep(0.7, -0.7, outside / pixel) }
