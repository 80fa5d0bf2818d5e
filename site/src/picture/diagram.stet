// A diagram of what the marked parents are thinking, drawn around them as they fly.
import graphics { RenderPass }
import shading { srgb, vec2 }
import ../life/insects { Insects }
import ./marks { Mark }
import ./rings { Ring, chalk }
import ./stage { Stage, meadow_bottom, project }
import ./strokes { Stroke }

const scarlet = srgb(0xd8201c)

// The bird's tightest turns, to the left and to the right.
pub fn draw_turns(edit pass: RenderPass, mark: Mark, stage: Stage) {
  flight = mark.bird.flight
  radius = flight.tightest_turn()
  turns = [-radius, radius].map(side => Ring {
    center: mark.anchor + project(flight.heading.perpendicular() * side, 0),
    radii: project(vec2(radius, radius), 0),
    color: chalk,
  })

  rings.draw(edit pass, turns, stage)
}

// Where it expects to meet the insect that it's chasing.
pub fn draw_aim(edit pass: RenderPass, mark: Mark, insects: Insects, stage: Stage) {
  :chasing(insect) = mark.bird.errand else return
  height = insects.air.get(insect)?.ceiling else return
  meeting = project(mark.bird.aim(insects) else return, height)
  if stage.in_window(meeting).y > meadow_bottom { return }
  strokes.draw(edit pass, [Stroke(mark.center, meeting, 0.04, 0.1, scarlet)], stage)
  rings.draw(
    edit pass,
    [Ring { center: meeting, radii: vec2(0.7, 0.7), color: scarlet, half_width: 0.1 }],
    stage,
  )
}
