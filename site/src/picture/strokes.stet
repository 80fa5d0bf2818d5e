// A tapered line with round ends, from which the horse and other figures are put together.
import gpu
import graphics { RenderPass }
import shading { Quad, Rgb, Rgba, Vec2, mix, saturate, smoothstep, transparent, vec2 }
import ./stage { Stage, coverage }

pub data Stroke { from: Vec2, to: Vec2, from_radius: F32, to_radius: F32, color: Rgb }

pub fn Stroke.new(from: Vec2, to: Vec2, from_radius: F32, to_radius: F32, color: Rgb) -> Stroke {
  Stroke { from, to, from_radius, to_radius, color }
}

pub fn draw(edit pass: RenderPass, strokes: [Stroke], stage: Stage) {
  pass.draw_quads(
    gpu.Buffer.of(strokes),
    :alpha,
    stroke => stroke.quad(stage.pixel),
    (pixel, stroke) => stroke.paint(pixel.position_2d(), stage),
  )
}

// The same, but only the part that's inside `outline`.
pub fn draw_inside(edit pass: RenderPass, strokes: [Stroke], outline: Stroke, stage: Stage) {
  pass.draw_quads(
    gpu.Buffer.of(strokes),
    :alpha,
    stroke => stroke.quad(stage.pixel),
    (pixel, stroke) => {
      at = pixel.position_2d()
      if outline.outside(at) < stage.pixel { stroke.paint(at, stage) } else { transparent }
    },
  )
}

pub fn Stroke.quad(self, margin: F32) -> Quad {
  Quad.stroke(@from, @to, max(@from_radius, @to_radius) + margin)
}

pub fn Stroke.outside(self, at: Vec2) -> F32 {
  outside_line(at, @from, @to, @from_radius, @to_radius)
}

// If a small step upward leads out of the stroke, this part faces the sky.
fn Stroke.paint(self, at: Vec2, stage: Stage) -> Rgba {
  nudge = @from_radius * 0.7
  facing_up = (@outside(at - vec2(0, nudge)) - @outside(at)) / nudge
  stage.light_on(@color, 0.45 + smoothstep(-1, 1, facing_up) * 0.7, at)
    .with_alpha(coverage(@outside(at), stage.pixel))
}

// The distance to a tapered line's outline, which is negative inside it.
pub fn outside_line(at: Vec2, from: Vec2, to: Vec2, from_radius: F32, to_radius: F32) -> F32 {
  along = saturate((at - from).dot(to - from) / max((to - from).length_squared(), 0.000001))
  (at - from.mix(to, along)).length() - mix(from_radius, to_radius, along)
}

// Nearly the same for an ellipse around (0, 0).
pub fn outside_oval(at: Vec2, radii: Vec2) -> F32 {
  ((at / radii).length() - 1) * min(radii.x, radii.y)
}
