// The telegraph wires beyond the hedge, and the young swallows that sit on them.
import shading { Rgb, Vec2, modulo, random, srgb }
import ../life/fledglings { Fledgling, first_pole, meters_between_poles, wire_count, wire_height }
import ./birds
import ./stage { Stage, coverage, project }
import ./strokes { Stroke }

const creosote = srgb(0x4d4038)

// Draws the poles and wires over the color that's behind them.
pub fn over(behind: Rgb, at: Vec2, stage: Stage) -> Rgb {
  half_span = meters_between_poles / 2
  from_pole = (modulo(at.x - first_pole + half_span, meters_between_poles) - half_span).abs()
  var timber = max(from_pole - 0.14, -at.y - 10.4), from_wire: F32 = 1
  for wire in 0..wire_count {
    crossarm = max(from_pole - 0.7, (at.y + wire_height(F32(wire), first_pole) - 0.2).abs() - 0.08)
    timber = min(timber, crossarm)
    from_wire = min(from_wire, (at.y + wire_height(F32(wire), at.x)).abs())
  }

  strength = max(coverage(timber, stage.pixel), coverage(from_wire - 0.04, stage.pixel) * 0.7)
  behind.mix(stage.light.on(creosote, 0.4), strength)
}

pub fn sitters(young: [Fledgling], time: F32) -> List<Stroke> {
  young.filter(bird => bird.is_sitting()).flat_map(bird => {
    facing = F32(1).copysign(random(bird.perch + 500) - 0.4)
    birds.perched(project(bird.flight.at, bird.height), 1, facing, time + F32(bird.perch) * 1.7)
  })
}
