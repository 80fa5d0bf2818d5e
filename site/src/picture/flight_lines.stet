// The fine blue line that each swallow leaves. It thickens as the bird's beak fills.
import gpu
import graphics { RenderPass }
import shading { Rgb, Rgba, Vec2, Vec4, smoothstep, srgb }
import ../life/meadow { Meadow }
import ../rules/colony { NestId, SwallowId, nest_of, swallow_count }
import ../rules/food_chain { beak_capacity }
import ./stage { Stage, project }

const points_per_line = 96
const steps_per_point = 2
const vertices_per_line = points_per_line * 2 + 2

const fresh_ink = srgb(0x005cc0)
const faded_ink = srgb(0x00a4f0)

// `load` runs from 0 for an empty beak to 1 for a full one.
data Point { at: Vec2, load: F32 }

// Each bird has a ring of points, in which the newest overwrites the oldest.
pub type FlightLines { points: List<Point>, newest: Size = 0 }

// `across` is the distance from the middle of the line.
data Ink { across: F32, half_width: F32, color: Rgb, strength: F32 }

pub fn FlightLines.new(meadow: Meadow) -> FlightLines {
  count = swallow_count * points_per_line
  FlightLines { points: List.filled_by(count, k => point_of(k / points_per_line, meadow)) }
}

fn point_of(id: SwallowId, meadow: Meadow) -> Point {
  bird = meadow.swallows[id]
  load = F32(meadow.insects.beaks[id]) / F32(beak_capacity)
  Point { at: project(bird.flight.at, bird.height), load }
}

// Call this after each of the meadow's steps.
pub fn FlightLines.extend(edit self, meadow: Meadow) {
  if meadow.steps % steps_per_point == 0 { @newest = (@newest + 1) % points_per_line }
  for id in 0..swallow_count {
    @points[id * points_per_line + @newest] = point_of(id, meadow)
  }
}

// The lines are one strip of triangles, joined as the blades of grass are. While a nest is
// watched, its parents' lines are bold and the rest are faint.
pub fn FlightLines.draw(self, edit pass: RenderPass, watched: NestId?, stage: Stage) {
  (points, newest) = (gpu.Buffer.of(@points), @newest % points_per_line)
  pass.draw(
    :triangle_strip,
    swallow_count * vertices_per_line,
    1,
    :alpha,
    (vertex, _) => {
      bird = vertex / vertices_per_line
      corner = (vertex % vertices_per_line - 1).clamp(0, points_per_line * 2 - 1)
      slot = newest + points_per_line - corner / 2
      here = points.items()[bird * points_per_line + slot % points_per_line]
      before = points.items()[bird * points_per_line + (slot - 1) % points_per_line]
      weight: F32 = if watched is none { 1 } else if watched == nest_of(bird) { 3 } else { 0.6 }
      edge_of_line(here, before, corner, weight, stage)
    },
    (_, ink, _) => ink.paint(stage.pixel),
  )
}

// The corners go back along a line in pairs, left and right.
fn edge_of_line(here: Point, before: Point, corner: Int, weight: F32, stage: Stage) -> (Vec4, Ink) {
  age = F32(corner / 2) / F32(points_per_line - 1)
  half_width = (0.04 + here.load * 0.035) * weight * (1 + stage.light.haze * 0.35)
  across = (F32(corner % 2) * 2 - 1) * (half_width + stage.pixel)
  at = here.at + (here.at - before.at).normalize_or_zero().perpendicular() * across
  color = stage.light.on(fresh_ink.mix(faded_ink, age), 1)

  // In a shower the birds crowd together, and lines of full length would be one blue mat. So
  // they're shorter, and a little bolder to show in the soft light.
  fading = smoothstep(1 - stage.light.haze * 0.45, 0.1, age)
  (stage.view.project(at), Ink { across, half_width, color, strength: fading * stage.veil(at) })
}

// This works out how much of the pixel the line overlaps, so one that's thinner looks fainter.
fn Ink.paint(self, pixel: F32) -> Rgba {
  overlap = min(@across + pixel / 2, @half_width) - max(@across - pixel / 2, -@half_width)
  @color.with_alpha(max(overlap, 0) / pixel * @strength)
}
