// All that's beyond the meadow: the sky, the hills and the hedge.
import shading { Rgb, Vec2, exp, floor, fract, noise, rgb, saturate, smoothstep, srgb, vec2 }
import ./stage { Stage, coverage }
import ./wires

const far_hills = srgb(0x6f93a8)
const pasture = srgb(0x7f9a58)
const barley = srgb(0xd2b765)
const moonlight = srgb(0xf4f1dc)
const leaves = srgb(0x4d6a33)

pub fn color_at(at: Vec2, stage: Stage) -> Rgb {
  (light, up) = (stage.light, -at.y)
  ridge = 2.6 + noise(vec2(at.x * 0.035, 3)) * 3.6 + noise(vec2(at.x * 0.13, 9)) * 0.6
  downs = 1.8 + noise(vec2(at.x * 0.045, 21)) * 2.8
  crop = noise(vec2(floor(at.x * 0.11 + up * 0.3), floor((downs - up) * 0.9 + at.x * 0.02)) * 7)
  farmland = light.on(pasture.mix(barley, smoothstep(0.3, 0.7, crop)), 0.8)

  distance = open_sky(at, stage)
    .mix(light.on(far_hills, 0.5).mix(light.horizon, 0.4), coverage(up - ridge, stage.pixel))
    .mix(farmland.mix(light.horizon, 0.2), coverage(up - downs, stage.pixel))
    .mix(light.horizon, light.rain * 0.45 * coverage(up - ridge, stage.pixel))
  wires.over(under_rainbow(distance, at, stage), at, stage)
    .mix(hedge_color(at, stage), coverage(up - hedge_height(at), stage.pixel * 1.5))
}

fn open_sky(at: Vec2, stage: Stage) -> Rgb {
  light = stage.light
  altitude = at.y / stage.view.top_left.y
  sun = vec2((light.sun_at.x + 1) / 2 * stage.view.size.x, light.sun_at.y * stage.view.top_left.y)
  from_sun = (at - sun).length()
  glare = exp(-from_sun * 0.11) * 0.45 + smoothstep(1.7, 1.4, from_sun) * 1.6
  clear = light.horizon.mix(light.zenith, smoothstep(0.15, 1.1, altitude))
    + light.sun * (glare * (1 - light.cloud))
    + moonlight * (moon_and_stars(at, stage) * light.night)

  drift = vec2(at.x * 0.045 - stage.time * 0.006, at.y * 0.3)
  cloud = noise(drift) * 0.6 + noise(drift * 2.7) * 0.28 + noise(drift * 7.1) * 0.12
  clear.mix(light.horizon + light.sun * 0.15, smoothstep(0.52, 0.78, cloud) * 0.7)
    * (1 - smoothstep(0.55, 0.25, cloud) * light.cloud * 0.25)
}

// It stands behind the hedge, away from the sun, and under a phone's two rows of words. A fainter
// bow outside it has its colors the other way around.
fn under_rainbow(behind: Rgb, at: Vec2, stage: Stage) -> Rgb {
  (width, height) = (stage.view.size.x, min(stage.view.top_left.y * -0.74, 15.5))
  half_span = min(width * 0.36, height * 3)
  radius = (half_span * half_span + height * height) / (2 * height)
  center = vec2(width * (0.5 - stage.light.sun_at.x * 0.15), radius - height)
  outward = ((at - center).length() - radius) / (height * 0.13 + 0.4) + 0.5
  strength = stage.light.rainbow * (0.55 + smoothstep(0, height * -0.5, at.y) * 0.25)
  (behind + smoothstep(0, -0.8, outward) * smoothstep(-5, -0.8, outward) * strength * 0.12)
    .mix(spectrum(outward), smoothstep(1.25, 0.6, outward.abs()) * strength)
    .mix(spectrum(3.6 - outward), smoothstep(1.25, 0.4, (3.6 - outward).abs()) * strength * 0.16)
}

// From violet at -1 to red at 1.
fn spectrum(band: F32) -> Rgb {
  rgb(0.5, 0.3, 0.95)
    .mix(rgb(0.15, 0.55, 1), smoothstep(-0.8, -0.4, band))
    .mix(rgb(0.25, 0.9, 0.35), smoothstep(-0.4, -0.05, band))
    .mix(rgb(1, 0.9, 0.2), smoothstep(-0.05, 0.3, band))
    .mix(rgb(1, 0.22, 0.2), smoothstep(0.3, 0.75, band))
}

fn moon_and_stars(at: Vec2, stage: Stage) -> F32 {
  from_moon = at - vec2(stage.view.size.x * 0.68, stage.view.top_left.y * 0.58)
  crescent = max(from_moon.length() - 1.5, 1.4 - (from_moon - vec2(0.7, -0.3)).length())

  // Each square meter of sky has a star somewhere in it, but most are too faint to see.
  luck = noise(at.map(floor) * 3)
  star = vec2(fract(luck * 31), fract(luck * 57)) * 0.7 + 0.15
  starlight = smoothstep(0.13, 0.03, (at.map(fract) - star).length()) * smoothstep(0.85, 1, luck)
  coverage(crescent, stage.pixel) + exp(from_moon.length() * -0.3) * 0.06 + starlight
}

// Here and there the hedge swells into a tree.
fn hedge_height(at: Vec2) -> F32 {
  tree = saturate(noise(vec2(at.x * 0.22, 40)) * 3.2 - 1.9).sqrt()
  1.1 + tree * 2.3 + noise(at * 0.9) * 0.9 + noise(at * 3.1) * 0.4
}

fn hedge_color(at: Vec2, stage: Stage) -> Rgb {
  clumps = noise(at * 0.9) - noise(at * 0.9 - vec2(0, 0.4)) + noise(at * 3.7) * 0.5
  stage.light.on(leaves, saturate(clumps - at.y * 0.12)).mix(stage.light.horizon, 0.05)
}
