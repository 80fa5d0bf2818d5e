// The close-up of the nest that's being watched, which is seen through a round lens.
import gpu
import graphics { Frame, RenderPass, Texture }
import shading { Camera2d, Quad, Vec2, smoothstep, srgb, vec2 }
import ../life/meadow { Meadow }
import ../rules/colony { NestId }
import ./lofts
import ./nests { Mount }
import ./rings { Ring, chalk }
import ./stage { Stage, coverage, near_right_corner }

const backdrop = srgb(0x8a6846)

// As a share of the window's height. The page's styles leave this much room for it.
const lens_radius: F32 = 0.1

// Marks and tags keep this many meters from the middle of its rim.
const lens_margin: F32 = 0.5

// Its center and its radius. It's in the meadow's near right corner.
pub fn lens(view: Camera2d) -> (Vec2, F32) {
  radius = lens_radius * view.size.y
  (near_right_corner(view) - radius * 1.12, radius)
}

// Something that reaches this far each way from `at`, and would lie on the lens, is lifted to above
// the rim, since the caption is on the left. Past the top it stays level, or a tag could lean back
// over the rim.
pub fn lift_over_lens(at: Vec2, reach: F32, view: Camera2d) -> Vec2 {
  (center, radius) = lens(view)
  rise = half_chord(radius + lens_margin + reach, max(center.x - at.x, 0)) else return at
  vec2(at.x, min(at.y, center.y - rise))
}

// Something that comes down this far has to end at the lens if it's beside that, or else at the
// window's edge.
pub fn right_limit(bottom: F32, view: Camera2d) -> F32 {
  (center, radius) = lens(view)
  half_chord(radius + lens_margin, max(center.y - bottom, 0)).map(half => center.x - half)
    else near_right_corner(view).x
}

// Half of what a circle covers of a line that's `offset` from its center, if the two meet.
fn half_chord(radius: F32, offset: F32) -> F32? {
  if offset < radius { (radius * radius - offset * offset).sqrt() } else { none }
}

fn in_lens(nest: NestId, view: Camera2d) -> Mount {
  (center, radius) = lens(view)
  Mount { nest, rim: center + vec2(0, radius * 0.2), scale: radius * 0.76, is_in_lens: true }
}

// The nest is drawn apart, on a square that's then cut round, so that nothing can cross the rim.
pub fn render_lens(edit frame: Frame, nest: NestId, meadow: Meadow, stage: Stage) -> Texture {
  (center, radius) = lens(stage.view)

  // It has twice the window's pixels each way, since the two don't line up.
  side = (radius * 4 / stage.pixel).to_int_clamped(1, 2048)
  frame.render_to_texture(side, side, backdrop.opaque(), (edit pass) => {
    pass.camera = Camera2d { top_left: center - radius, size: vec2(radius, radius) * 2 }
    pass.fill(pixel => backdrop * (1 - smoothstep(0.2, 1.1, (pixel.uv * 2 - 1).length()) * 0.65))
    nests.draw(edit pass, [in_lens(nest, stage.view)], meadow, stage)
  })
}

pub fn draw_lens(edit pass: RenderPass, nest: NestId, picture: Texture, stage: Stage) {
  (center, radius) = lens(stage.view)
  pass.draw_quads(
    gpu.Buffer.of([center]),
    :alpha,
    middle => Quad.square(middle, radius),
    (pixel, middle) => picture.sample(pixel.uv)
      .rgb()
      .with_alpha(coverage((pixel.position_2d() - middle).length() - radius, stage.pixel)),
  )

  in_loft = lofts.mount_of(nest, stage.view)
  rims = [
    Ring { center, radii: vec2(radius, radius), color: chalk, half_width: 0.2 },
    Ring { center: in_loft.rim, radii: vec2(1.15, 0.85) * in_loft.scale, color: chalk },
  ]

  rings.draw(edit pass, rims, stage)
}
