// The light that everything outdoors is seen by.
import shading { Rgb, Vec2, rgb, srgb, vec2 }

// `sun_at` runs from -1 to 1 across the sky, and from 0 on the horizon to 1 at the top. `shadow` is
// how far across the picture each meter of height throws its shadow.
pub data Light { sun: Rgb, shade: Rgb, zenith: Rgb, horizon: Rgb, sun_at: Vec2, shadow: Vec2 }

pub const afternoon = Light {
  sun: rgb(0.66, 0.58, 0.44),
  shade: rgb(0.42, 0.44, 0.56),
  zenith: srgb(0x8fb9d8),
  horizon: srgb(0xfbeccb),
  sun_at: vec2(0.3, 0.7),
  shadow: vec2(-0.6, 0.45),
}

// How a surface of this color looks when `exposure` of the sunlight reaches it.
pub fn Light.on(self, color: Rgb, exposure: F32) -> Rgb { color * (@shade + @sun * exposure) }
