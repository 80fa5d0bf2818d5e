// The barns, each seen from a corner. A barn is measured from the foot of its door, with y up, and
// with x toward the side wall that shows.
import gpu
import graphics { RenderPass }
import shading { Quad, Rgb, Rgba, Vec2, floor, fract, noise, saturate, smoothstep, srgb, vec2 }
import ../rules/colony { BarnId, barn_count }
import ./stage { Stage, coverage, project }
import ./strokes { outside_line }

pub const paints: [Rgb; barn_count] = [srgb(0xb23a2a), srgb(0xf1e9da), srgb(0x3c7468)]
const roofs: [Rgb; barn_count] = [srgb(0x5d6470), srgb(0xb35c38), srgb(0x6b5a50)]
const trim = srgb(0xfff4de)
const doorway = srgb(0x1d1412)
const lamplight = srgb(0xf7b955)

const half_width: F32 = 4.3
const eaves: F32 = 5
const pitch: F32 = 0.92

// How far the back wall is from the front one, in the picture.
const depth: Vec2 = vec2(4.8, 2.9)

// `facing` is 1 if the side wall is on the right, and -1 if it's on the left.
pub data Barn { foot: Vec2, facing: F32, paint: Rgb, roof: Rgb }

pub fn Barn.new(id: BarnId, stage: Stage) -> Barn {
  door = stage.field.door(id)
  facing = F32(1).copysign(stage.field.size.x / 2 - door.x)
  Barn { foot: project(door, 0), facing, paint: paints[id], roof: roofs[id] }
}

pub fn Barn.draw(self, edit pass: RenderPass, stage: Stage) {
  pass.draw_quads(
    gpu.Buffer.of([self]),
    :alpha,
    barn => barn.quad(vec2(0, -1)),
    (pixel, barn) => barn.paint_at(on_barn(pixel.uv), stage),
  )
}

// `up` is where a meter of height goes in the picture, so the same shape serves for the shadow.
pub fn Barn.quad(self, up: Vec2) -> Quad {
  Quad {
    center: @foot + vec2(2.5 * @facing, 0) + up * 6.5,
    across: vec2(8 * @facing, 0),
    down: up * -6.5,
  }
}

pub fn on_barn(uv: Vec2) -> Vec2 { vec2(uv.x * 16 - 5.5, 13 - uv.y * 13) }

pub fn outside_barn(at: Vec2) -> F32 {
  min(min(outside_gable(at), outside_side(at)), outside_roof(at))
}

fn above_rafters(at: Vec2) -> F32 { (at.y - eaves - (half_width - at.x.abs()) * pitch) * 0.74 }

fn outside_gable(at: Vec2) -> F32 {
  min(max(at.x.abs() - half_width, above_rafters(at)), outside_bargeboard(at))
}

fn outside_bargeboard(at: Vec2) -> F32 {
  max(above_rafters(at).abs() - 0.17, at.x.abs() - half_width - 0.55)
}

fn outside_side(at: Vec2) -> F32 {
  height = at.y - (at.x - half_width) * depth.y / depth.x
  max(max(-at.x, at.x - half_width - depth.x), max(-height, height - eaves))
}

// How far down the slope and how far back a place on the roof is, each as meters across the
// picture.
fn on_roof(at: Vec2) -> Vec2 {
  back = (at.y - eaves - (half_width - at.x) * pitch) / (pitch + depth.y / depth.x)
  vec2(at.x - back, back)
}

fn outside_roof(at: Vec2) -> F32 {
  tile = on_roof(at)
  max(max(-tile.x, tile.x - half_width - 0.55), max(-tile.y, tile.y - depth.x))
}

fn Barn.paint_at(self, at: Vec2, stage: Stage) -> Rgba {
  (light, pixel) = (stage.light, stage.pixel)
  sunward = saturate(0.5 + light.sun_at.x * @facing * 0.6)
  boards = @paint * (0.8 + noise(vec2(floor(at.x * 1.8) * 5, at.y * 0.3)) * 0.25)
    * (0.75 + smoothstep(0, 0.3, fract(at.x * 1.8)) * 0.25)
  tile = on_roof(at) * vec2(2.2, 1.6)
  tiles = @roof * (0.72 + noise(tile.map(floor) * 3) * 0.25 + fract(tile.x) * 0.2)

  light.on(boards, sunward * 0.3)
    .mix(light.on(tiles, 0.7 + sunward * 0.7), coverage(outside_roof(at), pixel))
    .mix(front(at, boards, stage), coverage(outside_gable(at), pixel))
    .with_alpha(coverage(outside_barn(at), pixel))
}

// The front has a round window, and an open door with a braced leaf on each side.
fn front(at: Vec2, boards: Rgb, stage: Stage) -> Rgb {
  mirrored = vec2(at.x.abs(), at.y)
  opening = min(max(mirrored.x - 1.6, at.y - 4), (at - vec2(0, 6.2)).length() - 0.6)
  leaves = max(mirrored.x - 3.2, at.y - 4.1).abs() - 0.1
  brace = outside_line(vec2(mirrored.x, (at.y - 2.1).abs()), vec2(1.7, 0), vec2(3.2, 2), 0.08, 0.08)
  woodwork = min(min(leaves, brace), min(opening - 0.18, outside_bargeboard(at)))
  wall = (boards * (1 - smoothstep(-1.1, 0, above_rafters(at)) * 0.45)).mix(
    trim,
    coverage(woodwork, stage.pixel),
  )
  stage.light.on(wall, 0.75)
    .mix(doorway.mix(lamplight, stage.light.night), coverage(opening, stage.pixel))
}
