// Insects, which are specks whose wings catch the sun. At night they glow, even down in the grass.
import gpu
import graphics { RenderPass }
import shading { Quad, Rgba, Vec2, mix, random, sin, smoothstep, srgb, vec2 }
import ../life/insects { Insects }
import ../rules/food_chain { patch_capacity }
import ./stage { Stage, project }

const wings = srgb(0xfffdf2)
const glow = srgb(0xe6ff8a)
const radius: F32 = 0.155

data Speck { at: Vec2, strength: F32, phase: F32 }

pub fn draw(edit pass: RenderPass, insects: Insects, stage: Stage) {
  var specks = insects.air.map((_, midge) => {
    height = midge.height()
    Speck {
      at: project(midge.at, height * midge.ceiling),
      strength: height,
      phase: midge.spin * 40,
    }
  })

  if stage.light.night > 0 { specks += glimmers(insects, stage) }
  pass.draw_quads(
    gpu.Buffer.of(specks),
    :alpha,
    speck => Quad.square(speck.at, radius * mix(1, 4, stage.light.night)),
    (pixel, speck) => speck.paint((pixel.position_2d() - speck.at).length() / radius, stage),
  )
}

// Each patch glimmers now and then, and more brightly the more insects it has.
fn glimmers(insects: Insects, stage: Stage) -> List<Speck> {
  var specks = List<Speck>()
  for patch, stock in insects.grass {
    pulse = smoothstep(0.85, 1, sin(stage.time * 0.5 + random(patch) * 100))
    if pulse == 0 { continue }
    ground =
      stage.field.middle_of(patch) + (vec2(random(patch + 5000), random(patch + 10_000)) - 0.5) * 2
    strength = pulse * stage.light.night * F32(stock) / F32(patch_capacity) * 0.7
    specks.push(Speck { at: project(ground, 0.5), strength, phase: F32(patch) })
  }

  specks
}

fn Speck.paint(self, from_middle: F32, stage: Stage) -> Rgba {
  body = smoothstep(0.85 + sin(stage.time * 9 + @phase) * 0.15, 0.35, from_middle)
  halo = smoothstep(4, 0, from_middle).powi(2) * stage.light.night * 0.07
  color = (stage.light.on(wings, 1) * (1.15 + stage.light.cloud * 0.2)).mix(glow, stage.light.night)
  color.with_alpha(max(body, halo) * @strength * stage.veil(@at))
}
