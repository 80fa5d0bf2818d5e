// Insects in the air, which are specks whose wings catch the sun.
import gpu
import graphics { RenderPass }
import shading { Quad, Rgba, Vec2, sin, smoothstep, srgb }
import ../life/insects { Insects }
import ../life/swallow { hoof_height }
import ./stage { Stage, project }

const wings = srgb(0xfffdf2)
const radius: F32 = 0.155

data Speck { at: Vec2, strength: F32, phase: F32 }

pub fn draw(edit pass: RenderPass, insects: Insects, stage: Stage) {
  specks = insects.air.map((_, midge) => {
    height = midge.height()
    Speck { at: project(midge.at, height * hoof_height), strength: height, phase: midge.spin * 40 }
  })

  pass.draw_quads(
    gpu.Buffer.of(specks),
    :alpha,
    speck => Quad.square(speck.at, radius),
    (pixel, speck) => speck.paint((pixel.uv * 2 - 1).length(), stage),
  )
}

fn Speck.paint(self, from_middle: F32, stage: Stage) -> Rgba {
  glint = 0.85 + sin(stage.time * 9 + @phase) * 0.15
  (stage.light.on(wings, 1) * 1.15).with_alpha(smoothstep(glint, 0.35, from_middle) * @strength)
}
