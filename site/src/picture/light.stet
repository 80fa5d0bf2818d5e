// The light that everything outdoors is seen by, from dawn to night, and rain or shine.
import math { pi }
import shading { Rgb, Vec2, cos, rgb, sin, smoothstep, srgb, vec2 }
import ../life/day
import ../life/weather { seconds_of_graying, seconds_of_rain, seconds_of_rainbow, shower_starts }

// `sun_at` runs from -1 to 1 across the sky, and from 0 on the horizon to 1 at the top. `shadow` is
// how far across the picture each meter of height throws its shadow. The last five run from 0 to 1.
pub data Light {
  sun: Rgb,
  shade: Rgb,
  zenith: Rgb,
  horizon: Rgb,
  sun_at: Vec2,
  shadow: Vec2,
  night: F32,
  cloud: F32 = 0,
  haze: F32 = 0,
  rain: F32 = 0,
  rainbow: F32 = 0,
}

table Hour  | second: F32 | sun: Rgb              | shade: Rgb             | zenith: u32 | horizon: u32 {
  dawn      | 0           | rgb(0.12, 0.06, 0.05) | rgb(0.24, 0.23, 0.56)  | 0x56699f    | 0xeeb0a2
  sunup     | 22          | rgb(0.55, 0.4, 0.34)  | rgb(0.36, 0.38, 0.7)   | 0x8aa6d2    | 0xffdcbc
  morning   | 80          | rgb(0.66, 0.6, 0.5)   | rgb(0.42, 0.46, 0.62)  | 0x8fb9d8    | 0xfbeccb
  noon      | 230         | rgb(0.68, 0.67, 0.66) | rgb(0.44, 0.5, 0.68)   | 0x7db4e2    | 0xe9f0e6
  afternoon | 400         | rgb(0.7, 0.56, 0.38)  | rgb(0.42, 0.43, 0.54)  | 0x93b4d0    | 0xffe6b4
  evening   | 495         | rgb(0.8, 0.48, 0.2)   | rgb(0.33, 0.3, 0.5)    | 0x9a9cc4    | 0xffc078
  sundown   | 532         | rgb(0.45, 0.16, 0.07) | rgb(0.27, 0.21, 0.5)   | 0x625c9c    | 0xf5875c
  nightfall | 556         | rgb(0, 0, 0)          | rgb(0.035, 0.095, 0.9) | 0x0d1638    | 0x2e4272
  last_dark | 584         | rgb(0, 0, 0)          | rgb(0.035, 0.095, 0.9) | 0x0d1638    | 0x2e4272
  next_dawn | 600         | rgb(0.12, 0.06, 0.05) | rgb(0.24, 0.23, 0.56)  | 0x56699f    | 0xeeb0a2
}

// A bird in a loft is lit like this at any hour, as its chicks are.
pub const indoors = Light.clear(Hour.noon.second)

// Under cloud, the light comes softly from the whole sky.
const gray_shade = rgb(0.53, 0.64, 0.92)
const gray_zenith = srgb(0x929eae)
const gray_horizon = srgb(0xb9c2c9)

// The sun comes out as the rain stops, and the cloud lingers behind the rainbow.
pub fn Light.new(second: F32) -> Light {
  start = shower_starts.last_where(next => F32(next - seconds_of_graying) <= second)
    else return Light.clear(second)
  (since, after) = (second - F32(start), second - F32(start + seconds_of_rain))
  graying = smoothstep(-F32(seconds_of_graying), 0, since)
  gloom = graying * smoothstep(13, 0, after)
  cloud = graying * smoothstep(F32(seconds_of_rainbow), 0, after)
  clear = Light.clear(second)
  Light {
    ..clear,
    sun: clear.sun * (1 - gloom * 0.75),
    shade: clear.shade.mix(gray_shade, gloom),
    zenith: clear.zenith.mix(gray_zenith, cloud),
    horizon: clear.horizon.mix(gray_horizon, cloud),
    cloud,
    haze: gloom,
    rain: smoothstep(0, 0.5, since) * smoothstep(0, -1, after),
    rainbow: smoothstep(0, 1, after) * smoothstep(0, -2, after - F32(seconds_of_rainbow)),
  }
}

fn Light.clear(second: F32) -> Light {
  before = Hour.all.last_where(hour => hour.second <= second) else Hour.dawn
  after = Hour.all.first_where(hour => hour.second > second) else panic("the day is over")
  blend = smoothstep(before.second, after.second, second)
  arc = second / F32(day.sunset) * pi
  sun_at = vec2(cos(arc) * -0.8, 0.12 + max(sin(arc), 0).sqrt() * 0.68 + min(sin(arc), 0) * 3)
  Light {
    sun: before.sun.mix(after.sun, blend),
    shade: before.shade.mix(after.shade, blend),
    zenith: srgb(before.zenith).mix(srgb(after.zenith), blend),
    horizon: srgb(before.horizon).mix(srgb(after.horizon), blend),
    sun_at,
    shadow: vec2(-sun_at.x, 0.5) * (0.55 / max(sun_at.y, 0.27)),
    night: smoothstep(Hour.sundown.second, Hour.nightfall.second, second)
      * smoothstep(Hour.next_dawn.second, Hour.last_dark.second, second),
  }
}

// How a surface of this color looks when `exposure` of the sunlight reaches it.
pub fn Light.on(self, color: Rgb, exposure: F32) -> Rgb {
  // Rain hangs a thin gray veil before everything.
  lit = (color * (@shade + @sun * exposure)).mix(@horizon, @haze * 0.022)

  // In the dark, colors fade to a blue gray.
  lit.mix(rgb(0.045, 0.09, 0.17) * (color.r + color.g), @night * 0.75)
}
