// The outline of a circle or an oval, from which the marks and diagrams are put together.
import gpu
import graphics { RenderPass }
import shading { Quad, Rgb, Rgba, Vec2, srgb }
import ./stage { Stage, coverage }

pub const chalk = srgb(0xfffaf0)

pub data Ring { center: Vec2, radii: Vec2, color: Rgb, half_width: F32 = 0.07, strength: F32 = 1 }

pub fn draw(edit pass: RenderPass, rings: [Ring], stage: Stage) {
  pass.draw_quads(
    gpu.Buffer.of(rings),
    :alpha,
    ring => Quad.rectangle(ring.center, (ring.radii + ring.half_width + stage.pixel) * 2, 0),
    (pixel, ring) => ring.paint(pixel.position_2d(), stage.pixel),
  )
}

fn Ring.paint(self, at: Vec2, pixel: F32) -> Rgba {
  outward = ((at - @center) / @radii).length()
  @color.with_alpha(coverage((outward - 1).abs() * @radii.x - @half_width, pixel) * @strength)
}
