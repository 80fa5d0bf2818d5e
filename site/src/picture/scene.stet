// Puts a frame together, from far to near.
import browser
import gpu
import graphics { Frame, RenderPass, Texture }
import shading { Camera2d, black, transparent, white }
import ../life/meadow { Meadow, steps_per_second }
import ../rules/colony { BarnId, NestId, barn_count }
import ./barns { Barn, on_barn, outside_barn }
import ./birds { Bird }
import ./close_up
import ./diagram
import ./flight_lines { FlightLines }
import ./grass { Sward }
import ./light { Light }
import ./lofts
import ./marks { Mark, marks_of }
import ./midges
import ./rain
import ./rider
import ./sky
import ./stage { Stage, coverage }
import ./strokes
import ./whistle
import ./wires

pub fn draw(
  canvas: HTMLCanvasElement,
  view: Camera2d,
  meadow: Meadow,
  lines: FlightLines,
  watched: NestId?,
) {
  var frame = Frame.new(canvas)
  stage = set_stage(meadow, view, frame.width)
  flock = gpu.Buffer.of(birds.on_the_wing(meadow, stage.time))
  sward = Sward(meadow, cast_shadows(edit frame, meadow, flock, stage))
  lens = watched.map(nest => close_up.render_lens(edit frame, nest, meadow, stage))
  marked = watched.map(nest => marks_of(nest, meadow, view)) else []
  frame.render_to_screen(black, (edit pass) => {
    pass.camera = stage.view
    pass.fill(pixel => {
      at = pixel.position_2d()
      if at.y < 0 { sky.color_at(at, stage) } else { sward.ground_color(at, stage) }
    })

    strokes.draw(edit pass, wires.sitters(meadow.fledglings.birds, stage.time), stage)
    draw_standing(edit pass, meadow, sward, stage)
    rain.draw(edit pass, stage)
    lines.draw(edit pass, watched, stage)

    // In the rain, the flock is so thick over the insects that they have to go in front of it.
    if not meadow.is_raining() { midges.draw(edit pass, meadow.insects, stage) }
    birds.draw(edit pass, flock, stage)
    if meadow.is_raining() { midges.draw(edit pass, meadow.insects, stage) }

    whistle.draw(edit pass, meadow, stage)

    // The turns go under the lofts, since a bird may fly behind them.
    for mark in marked { diagram.draw_turns(edit pass, mark, stage) }
    lofts.draw(edit pass, meadow, stage)
    if watched is some(nest) and lens is some(picture) {
      draw_marks(edit pass, marked, meadow, stage)
      close_up.draw_lens(edit pass, nest, picture, stage)
    }
  })
}

// An aim goes over its bird's disc, which would hide the last moments of a chase.
fn draw_marks(edit pass: RenderPass, marked: [Mark], meadow: Meadow, stage: Stage) {
  marks.draw_discs(edit pass, marked, stage)
  for mark in marked { diagram.draw_aim(edit pass, mark, meadow.insects, stage) }
  marks.draw_birds(edit pass, marked, meadow, stage)
  marks.draw_horse_in_front(edit pass, marked, meadow, stage)
}

type Figure = horse | barn(BarnId)

// The grass is drawn in bands, so that what stands in it has some behind and some in front.
fn draw_standing(edit pass: RenderPass, meadow: Meadow, sward: Sward, stage: Stage) {
  var figures = List.filled_by(barn_count, id => (meadow.field.door(id).y, Figure.barn(id)))

  // The horse counts as a little farther off than it is, so that the grass hides all four hooves.
  figures.push((stage.horse_at.y - 1.2, Figure.horse))

  var reached: F32 = 0
  for (depth, figure) in figures.sorted_by(pair => pair.0) {
    sward.draw(edit pass, replace(edit reached, depth), depth, stage)
    match figure {
      :horse => strokes.draw(edit pass, rider.figure(rider.shown(meadow), stage), stage)
      :barn(id) => Barn(id, stage).draw(edit pass, stage)
    }
  }

  sward.draw(edit pass, reached, F32.max_value(), stage)
}

// A small picture of the window, whose red is 1 wherever the ground is in shadow.
fn cast_shadows(
  edit frame: Frame,
  meadow: Meadow,
  flock: gpu.Buffer<Bird>,
  stage: Stage,
) -> Texture {
  frame.render_to_texture(640, 640, transparent, format: :r8, (edit pass) => {
    pass.camera = stage.view
    pass.draw_quads(
      gpu.Buffer.of(rider.shadow(rider.shown(meadow), stage)),
      :alpha,
      stroke => stroke.quad(0.3),
      (pixel, stroke) => white.with_alpha(coverage(stroke.outside(pixel.position_2d()), 0.3)),
    )
    pass.draw_quads(
      gpu.Buffer.of(List.filled_by(barn_count, id => Barn(id, stage))),
      :alpha,
      barn => barn.quad(stage.light.shadow),
      (pixel, _) => white.with_alpha(coverage(outside_barn(on_barn(pixel.uv)), 0.6)),
    )
    birds.draw_shadows(edit pass, flock, stage)
  })
}

fn set_stage(meadow: Meadow, view: Camera2d, pixels_across: Int) -> Stage {
  Stage {
    view,
    field: meadow.field,
    horse_at: rider.shown(meadow).at,
    pixel: meadow.field.size.x / F32(pixels_across),
    time: F32(meadow.steps) / F32(steps_per_second),
    light: Light(meadow.time_of_day()),
  }
}
