// Swallows. One on the wing is seen from above, and measured from its shoulders, with x toward its
// beak, and its wings reach almost to 1 on each side.
import gpu
import graphics { RenderPass }
import shading { Quad, Rgba, Vec2, mix, sin, smoothstep, srgb, vec2, white }
import ../life/flight { Flight }
import ../life/meadow { Meadow }
import ../life/swallow { Swallow }
import ./stage { Stage, coverage, project }
import ./strokes { Stroke, outside_line, outside_oval }

pub const navy = srgb(0x101d4d)
pub const steel_blue = srgb(0x1f48a8)
pub const rust = srgb(0xc2462a)
pub const cream = srgb(0xfff3dd)

const half_span: F32 = 1.1

// `forward` is as long as one wing. `stroke` runs from -1 with the wings swept back to 1 with them
// spread.
pub data Bird { at: Vec2, forward: Vec2, stroke: F32, load: F32, height: F32 = 0, bank: F32 = 0 }

pub fn on_the_wing(meadow: Meadow, time: F32) -> List<Bird> {
  parents = meadow.swallows
    .filter(parent => parent.errand is not :at_nest(_))
    .map(parent => flying_parent(parent, meadow, time))
  young = meadow.fledglings.birds.filter(bird => not bird.is_sitting())
  parents + young.map(bird => Bird(bird.flight, bird.height, 0, time + F32(bird.perch)))
}

pub fn flying_parent(parent: Swallow, meadow: Meadow, time: F32) -> Bird {
  Bird(parent.flight, parent.height, meadow.insects.beaks[parent.id], time + F32(parent.id))
}

// Swallows flap in bursts, and glide between them.
fn Bird.new(flight: Flight, height: F32, load: Int, time: F32) -> Bird {
  flapping = smoothstep(-0.3, 0.3, sin(time * 2.3))
  stroke = 0.6 + (sin(time * 24) - 0.6) * flapping
  forward = project(flight.heading, 0).normalize_or_zero() * half_span
  Bird {
    at: project(flight.at, height),
    forward,
    stroke,
    load: F32(load),
    height,
    bank: flight.bank,
  }
}

pub fn draw(edit pass: RenderPass, birds: gpu.Buffer<Bird>, stage: Stage) {
  pass.draw_quads(
    birds,
    :alpha,
    bird => bird.quad(bird.at),
    (pixel, bird) => bird.paint(pixel.uv * 2 - 1, stage),
  )
}

pub fn draw_shadows(edit pass: RenderPass, birds: gpu.Buffer<Bird>, stage: Stage) {
  pass.draw_quads(
    birds,
    :alpha,
    bird => bird.quad(bird.at + (vec2(0, 1) + stage.light.shadow) * bird.height),
    (pixel, bird) => white.with_alpha(coverage(bird.outside(pixel.uv * 2 - 1), 0.2) * 0.45),
  )
}

// A bird that's banking shows less of its span.
fn Bird.quad(self, center: Vec2) -> Quad {
  Quad { center, across: @forward, down: @forward.perpendicular() * (1 - @bank.abs() * 0.25) }
}

fn outside_body(at: Vec2) -> F32 {
  outside_line(at, vec2(0.27, 0), vec2(-0.35, 0), 0.135, 0.055)
}

fn Bird.outside(self, at: Vec2) -> F32 {
  mirrored = vec2(at.x, at.y.abs())
  wrist = vec2(0.2 + @stroke * 0.04, 0.29 + @stroke * 0.07)
  tip = vec2(-0.33 + @stroke * 0.16, 0.72 + @stroke * 0.23)
  arm = outside_line(mirrored, vec2(0.1, 0), wrist, 0.15, 0.11)
  hand = outside_line(mirrored, wrist, tip, 0.11, 0.005)
  streamer =
    outside_line(mirrored, vec2(-0.33, 0.02), vec2(-0.95, 0.2 + @bank.abs() * 0.12), 0.055, 0.005)
  min(min(outside_body(at), streamer), min(arm, hand))
}

// Its pale belly flashes in a turn, and its catch shows as a ball in its beak.
fn Bird.paint(self, at: Vec2, stage: Stage) -> Rgba {
  pixel = stage.pixel / @forward.length()
  belly = coverage(outside_body(at), pixel) * smoothstep(0, 0.09, -at.y * @bank)
  ball = coverage(outside_oval(at - vec2(0.48, 0), vec2(0.04, 0.04) * max(@load, 1).sqrt()), pixel)
    * min(@load, 1)
  plumage = navy
    .mix(steel_blue, smoothstep(0.4, 0, at.length()))
    .mix(cream, belly)
    .mix(rust, smoothstep(0.3, 0.38, at.x))
    .mix(cream, ball)

  // In a shower, so many cross the horse that they have to thin out there, as their lines do.
  strength = mix(1, stage.veil(@at), stage.light.haze)
  stage.light.on(plumage, 1)
    .with_alpha(max(coverage(@outside(at) - pixel * 0.2, pixel), ball) * strength)
}

// A sitting bird is seen from the side, and faces right if `facing` is 1 or left if it's -1. Now
// and then it looks behind it, or flicks its tail.
pub fn perched(feet: Vec2, scale: F32, facing: F32, time: F32) -> List<Stroke> {
  glance = 1 - smoothstep(0.7, 0.75, sin(time * 0.6)) * 2
  flick = smoothstep(0.95, 1, sin(time * 0.9)) * 0.25
  (rump, head) = (vec2(-0.1, -0.1), vec2(0.1, -0.72))
  (throat, eye) = (head + vec2(glance * 0.1, 0.08), head + vec2(glance * 0.05, -0.06))
  parts = [
    Stroke(rump, rump + vec2(-0.25 - flick, 0.7), 0.11, 0.02, navy),
    Stroke(rump, head + vec2(0, 0.28), 0.18, 0.27, navy.mix(steel_blue, 0.25)),
    Stroke(rump + vec2(0.16, 0), head + vec2(0.11, 0.33), 0.09, 0.15, cream),
    Stroke(head, head + vec2(glance * 0.28, 0), 0.19, 0.02, navy),
    Stroke(throat, throat + vec2(0, 0.05), 0.09, 0.08, rust),
    Stroke(eye, eye + vec2(0.005, 0), 0.022, 0.022, cream),
  ]

  placed(parts, feet, scale, facing)
}

fn placed(parts: [Stroke], origin: Vec2, scale: F32, facing: F32) -> List<Stroke> {
  size = vec2(facing, 1) * scale
  parts.map(part => Stroke {
    from: origin + part.from * size,
    to: origin + part.to * size,
    from_radius: part.from_radius * scale,
    to_radius: part.to_radius * scale,
    color: part.color,
  })
}

// A brooding mother is seen from the front, and measured as her nest is. This much of her is behind
// the chicks: her breast, and the long feathers that hang from her wings.
pub fn brooding_body(rim: Vec2, scale: F32) -> List<Stroke> {
  feathers = List.filled_by(6, k => {
    out = F32(k) * 0.15
    Stroke(
      vec2(0.06 + out * 0.85, -0.42),
      vec2(0.06 + out, 0),
      0.1,
      0.09,
      navy.mix(steel_blue, F32(k % 2) * 0.15),
    )
  })

  placed(feathers, rim, scale, -1)
    + placed(feathers + [Stroke(vec2(0, -0.4), vec2(0, -0.3), 0.18, 0.12, cream)], rim, scale, 1)
}

// Her wings make a roof over them, which rises and falls as she breathes.
pub fn brooding_wings(rim: Vec2, scale: F32, time: F32) -> List<Stroke> {
  (head, wrist) = (vec2(0, -0.6), vec2(0.7, -0.43 + sin(time * 1.7) * 0.012))
  wing = [
    Stroke(wrist + vec2(0.05, 0.05), vec2(0.92, 0.2), 0.065, 0.015, navy.mix(steel_blue, 0.3)),
    Stroke(wrist, vec2(1.02, 0.04), 0.095, 0.015, navy.mix(steel_blue, 0.6)),
    Stroke(vec2(0.2, -0.5), wrist, 0.11, 0.09, steel_blue),
  ]

  face = [
    Stroke(head, head + vec2(0, 0.03), 0.165, 0.175, navy.mix(steel_blue, 0.6)),
    Stroke(head + vec2(0, 0.08), head + vec2(0, 0.11), 0.1, 0.095, rust),
    Stroke(head, head + vec2(0, 0.07), 0.04, 0.008, navy * 0.3),
  ]
    + [F32(-0.085), 0.085].map(
      x => Stroke(head + vec2(x, -0.04), head + vec2(x, -0.035), 0.02, 0.02, cream)
    )

  placed(wing, rim, scale, -1) + placed(wing + face, rim, scale, 1)
}
