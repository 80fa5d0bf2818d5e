// The telegraph wires beyond the hedge, and the young swallows that sit on them.
import shading { Rgb, Vec2, modulo, random, sin, smoothstep, srgb, vec2 }
import ../life/fledglings { Fledgling, first_pole, meters_between_poles, wire_count, wire_height }
import ./birds { cream, navy, rust }
import ./stage { Stage, coverage, project }
import ./strokes { Stroke }

const creosote = srgb(0x4d4038)

// Draws the poles and wires over the color that's behind them.
pub fn over(behind: Rgb, at: Vec2, stage: Stage) -> Rgb {
  half_span = meters_between_poles / 2
  from_pole = (modulo(at.x - first_pole + half_span, meters_between_poles) - half_span).abs()
  var timber = max(from_pole - 0.14, -at.y - 10.4), from_wire: F32 = 1
  for wire in 0..wire_count {
    crossarm = max(from_pole - 0.7, (at.y + wire_height(F32(wire), first_pole) - 0.2).abs() - 0.08)
    timber = min(timber, crossarm)
    from_wire = min(from_wire, (at.y + wire_height(F32(wire), at.x)).abs())
  }

  strength = max(coverage(timber, stage.pixel), coverage(from_wire - 0.04, stage.pixel) * 0.7)
  behind.mix(stage.light.on(creosote, 0.4), strength)
}

// Each one faces its own way, and now and then turns its head or flicks its tail.
pub fn perched_figure(bird: Fledgling, time: F32) -> List<Stroke> {
  feet = project(bird.flight.at, bird.height)
  facing = F32(1).copysign(random(bird.perch + 500) - 0.4)
  glance = facing * (1 - smoothstep(0.7, 0.75, sin(time * 0.6 + F32(bird.perch))) * 2)
  flick = smoothstep(0.95, 1, sin(time * 0.9 + F32(bird.perch) * 3)) * 0.25
  (rump, head) = (feet + vec2(facing * -0.1, -0.1), feet + vec2(facing * 0.1, -0.72))
  throat = head + vec2(glance * 0.1, 0.06)
  [
    Stroke(rump, rump + vec2(facing * (-0.25 - flick), 0.7), 0.11, 0.02, navy),
    Stroke(rump, head + vec2(0, 0.28), 0.18, 0.27, navy),
    Stroke(rump + vec2(facing * 0.16, 0), head + vec2(facing * 0.11, 0.33), 0.09, 0.15, cream),
    Stroke(head, head + vec2(glance * 0.28, 0), 0.19, 0.02, navy),
    Stroke(throat, throat + vec2(0, 0.05), 0.09, 0.08, rust),
  ]
}
