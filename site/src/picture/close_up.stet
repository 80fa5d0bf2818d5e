// The nest that's being watched: a large picture of it, and a diagram of what its parents are
// thinking, drawn around them as they fly.
import gpu
import graphics { RenderPass }
import shading { Quad, Rgb, Rgba, Vec2, smoothstep, srgb, vec2 }
import ../life/meadow { Meadow }
import ../life/swallow { Swallow, hoof_height }
import ../rules/colony { NestId, parents_of }
import ./lofts
import ./nests { Mount }
import ./stage { Stage, coverage, meadow_bottom, project }
import ./strokes { Stroke }

const chalk = srgb(0xfffaf0)
const scarlet = srgb(0xd8201c)
const backdrop = srgb(0x8a6846)

// As a share of the window's height. The page's styles leave this much room for it.
const lens_radius: F32 = 0.1

data Ring { center: Vec2, radii: Vec2, color: Rgb, half_width: F32 = 0.07, is_filled: Bool = false }

// This goes under the lofts, since a bird may fly behind them.
pub fn draw_diagram(edit pass: RenderPass, nest: NestId, meadow: Meadow, stage: Stage) {
  for parent in parents_of(nest) {
    bird = meadow.swallows[parent]
    if bird.errand is :at_nest(_) { continue }
    draw_rings(edit pass, tightest_turns(bird), stage)

    meeting = project(bird.aim(meadow.insects) else continue, hoof_height)
    strokes.draw(
      edit pass,
      [Stroke(project(bird.flight.at, bird.height), meeting, 0.04, 0.1, scarlet)],
      stage,
    )
    draw_rings(
      edit pass,
      [Ring { center: meeting, radii: vec2(0.7, 0.7), color: scarlet, half_width: 0.1 }],
      stage,
    )
  }
}

fn tightest_turns(bird: Swallow) -> List<Ring> {
  radius = bird.flight.tightest_turn()
  [-radius, radius].map(side => Ring {
    center: project(bird.flight.at + bird.flight.heading.perpendicular() * side, bird.height),
    radii: project(vec2(radius, radius), 0),
    color: chalk,
  })
}

pub fn draw_lens(edit pass: RenderPass, nest: NestId, meadow: Meadow, stage: Stage) {
  radius = lens_radius * stage.view.size.y
  center = stage.view.top_left + vec2(1, meadow_bottom) * stage.view.size - radius * 1.12
  in_loft = lofts.mount_of(nest, stage.view)
  rings = [
    Ring { center, radii: vec2(radius, radius), color: chalk, half_width: 0.2, is_filled: true },
    Ring { center: in_loft.rim, radii: vec2(1.15, 0.85) * in_loft.scale, color: chalk },
  ]

  draw_rings(edit pass, rings, stage)
  nests.draw(
    edit pass,
    [Mount { nest, rim: center + vec2(0, radius * 0.2), scale: radius * 0.9 }],
    meadow,
    stage,
  )
}

fn draw_rings(edit pass: RenderPass, rings: [Ring], stage: Stage) {
  pass.draw_quads(
    gpu.Buffer.of(rings),
    :alpha,
    ring => Quad.rectangle(ring.center, (ring.radii + ring.half_width + stage.pixel) * 2, 0),
    (pixel, ring) => ring.paint(pixel.position_2d(), stage.pixel),
  )
}

fn Ring.paint(self, at: Vec2, pixel: F32) -> Rgba {
  outward = ((at - @center) / @radii).length()
  line = coverage((outward - 1).abs() * @radii.x - @half_width, pixel)
  if not @is_filled or outward > 1 { return @color.with_alpha(line) }
  (backdrop * (1 - smoothstep(0.2, 1.1, outward) * 0.65)).mix(@color, line).opaque()
}
