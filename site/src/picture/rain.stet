// Fine, slanting rain. No drop is stored, since its number and the time say where it is.
import gpu
import graphics { RenderPass }
import shading { Quad, Rgba, Vec2, fract, mix, noise, random, smoothstep, srgb, vec2 }
import ./stage { Stage, meadow_bottom }

const drop_count = 2400
const water = srgb(0xe4eefa)

// It comes down with the wind that bends the grass.
const slant: Vec2 = vec2(0.31, 0.95)

data Streak { head: Vec2, length: F32, half_width: F32, strength: F32 }

pub fn draw(edit pass: RenderPass, stage: Stage) {
  count = (stage.light.rain * F32(drop_count)).to_int_clamped(0, drop_count)
  pass.draw_quads(
    gpu.Buffer.of(List.filled_by(count, number => Streak(number, stage))),
    :alpha,
    streak => Quad {
      center: streak.head - slant * (streak.length / 2),
      across: slant.perpendicular() * (streak.half_width + stage.pixel),
      down: slant * (streak.length / 2),
    },
    (pixel, streak) => streak.paint(pixel.position_2d(), stage.pixel),
  )
}

// A drop that leaves the picture comes in again at the other side. A near one is long and quick.
fn Streak.new(number: Int, stage: Stage) -> Streak {
  nearness = random(number).powi(3)
  area = stage.view.size * vec2(1, meadow_bottom) + 4
  start = vec2(random(number + 10_000), random(number + 20_000))
  fallen = slant * (stage.time * mix(22, 44, nearness)) / area
  head = stage.view.top_left + (start + fallen).map(fract) * area

  // Gusts drive it across the meadow in veils.
  veil = noise(vec2(head.cross(slant) * 0.06 - stage.time * 0.3, 7))
  Streak {
    head,
    length: mix(1.5, 4, nearness),
    half_width: mix(0.025, 0.055, nearness),
    strength: mix(0.45, 0.85, veil),
  }
}

// It fades toward its tail, and is fainter where it's thinner than a pixel.
fn Streak.paint(self, at: Vec2, pixel: F32) -> Rgba {
  (across, behind) = ((at - @head).cross(slant), (@head - at).dot(slant) / @length)
  overlap = min(across + pixel / 2, @half_width) - max(across - pixel / 2, -@half_width)
  water.with_alpha(max(overlap, 0) / pixel * smoothstep(1, 0.1, behind) * @strength)
}
