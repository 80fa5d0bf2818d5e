// The faint ring that stands for a whistle, since the page has no sound.
import graphics { RenderPass }
import shading { vec2 }
import ../life/meadow { Meadow, steps_per_second }
import ./rings { Ring, chalk }
import ./stage { Stage, project }

// It spreads from the rider's head for a second and a half. It starts out large
// enough to show on a paused page.
pub fn draw(edit pass: RenderPass, meadow: Meadow, stage: Stage) {
  whistle = meadow.last_whistle else return
  spread = F32(meadow.steps - whistle.step) / (1.5 * F32(steps_per_second))
  if spread >= 1 { return }
  ring = Ring {
    center: project(stage.horse_at, 7),
    radii: vec2(1, 1) * (2 + spread * 20),
    color: chalk,
    half_width: 0.2,
    strength: 0.6 * (1 - spread),
  }

  rings.draw(edit pass, [ring], stage)
}
