// The marks of the watched nest's parents. Each one that's on the wing is drawn again, larger and
// lit, on a pale disc in a ring of its color.
import gpu
import graphics { RenderPass }
import shading { Camera2d, Quad, Rgb, Vec2, mix, smoothstep, srgb, vec2 }
import ../life/horse { Horse }
import ../life/meadow { Meadow }
import ../life/swallow { Swallow }
import ../rules/colony { NestId, Parent, parents_of, role_of }
import ./birds { Bird }
import ./close_up
import ./light
import ./rider
import ./rings { Ring, chalk }
import ./stage { Stage, coverage, near_right_corner, project }
import ./strokes { Stroke }

pub const mark_radius: F32 = 2.1
const mark_half_width: F32 = 0.3
const mark_reach = mark_radius + mark_half_width

// The page's styles give their tags the same colors.
table color_of(parent: Parent) -> Rgb {
  :mother => srgb(0xc8147d)
  :father => srgb(0x007d55)
}

// ## Where a mark goes

// The mark is drawn at `center`. That's `anchor`, which the bird's turns are drawn around, unless
// the mark has to wait at the picture's edge or above the lens.
pub data Mark { bird: Swallow, anchor: Vec2, center: Vec2, waits_at_lens: Bool }

pub fn Mark.new(bird: Swallow, horse: Horse, view: Camera2d) -> Mark {
  anchor = anchor_of(bird, horse)
  in_picture = anchor.max(view.top_left + mark_reach).min(near_right_corner(view) - mark_reach)
  center = close_up.lift_over_lens(in_picture, mark_reach, view)
  Mark { bird, anchor, center, waits_at_lens: center != in_picture }
}

// This is usually just where the bird is. A hunter is only behind the horse for a moment, but a
// called bird may stay on its far side. So that one's anchor rises over the rider, and does so
// smoothly as the bird comes around.
fn anchor_of(bird: Swallow, horse: Horse) -> Vec2 {
  (at, area) = (project(bird.flight.at, bird.height), rider.area(horse))
  if bird.errand != :with_horse { return at }
  aside = (at.x - horse.at.x).abs() - area.size.x / 2
  rise = smoothstep(mark_reach, 0, aside) * smoothstep(0, 2.5, horse.at.y - bird.flight.at.y)
  vec2(at.x, mix(at.y, min(at.y, area.top_left.y - mark_reach), rise))
}

pub fn Mark.parent(self) -> Parent { role_of(@bird.id) }

// Hers comes first, and a bird that's at the nest has none.
pub fn marks_of(nest: NestId, meadow: Meadow, view: Camera2d) -> List<Mark> {
  parents_of(nest)
    .filter(id => meadow.swallows[id].errand is not :at_nest(_))
    .map(id => Mark(meadow.swallows[id], rider.shown(meadow), view))
}

// ## Drawing

pub fn draw_discs(edit pass: RenderPass, marks: [Mark], stage: Stage) {
  rims = marks.map(mark => Ring {
    center: mark.center,
    radii: vec2(mark_radius, mark_radius),
    color: color_of(mark.parent()),
    half_width: mark_half_width,
  })

  pass.draw_quads(
    gpu.Buffer.of(rims),
    :alpha,
    ring => Quad.square(ring.center, mark_radius),
    (pixel, ring) => chalk.with_alpha(
      coverage((pixel.position_2d() - ring.center).length() - mark_radius, stage.pixel)
    ),
  )
  rings.draw(edit pass, rims, stage)
}

pub fn draw_birds(edit pass: RenderPass, marks: [Mark], meadow: Meadow, stage: Stage) {
  parents = marks.map(mark => {
    bird = birds.flying_parent(mark.bird, meadow, stage.time)
    Bird { ..bird, at: mark.center, forward: bird.forward * 1.5 }
  })

  birds.draw(edit pass, gpu.Buffer.of(parents), Stage { ..stage, light: light.indoors })
}

// Horse and rider are drawn again in front of each mark and its bird. Elsewhere they stay in the
// grass.
pub fn draw_horse_in_front(edit pass: RenderPass, marks: [Mark], meadow: Meadow, stage: Stage) {
  figure = rider.figure(rider.shown(meadow), stage)
  for mark in marks {
    bird_at = project(mark.bird.flight.at, mark.bird.height)
    outline = Stroke(bird_at, mark.center, mark_reach, mark_reach, chalk)
    strokes.draw_inside(edit pass, figure, outline, stage)
  }
}
