// Puts a frame together, from far to near.
import browser
import graphics { Frame }
import shading { black }
import ../life/meadow { Meadow, steps_per_second }
import ./grass
import ./light
import ./sky
import ./stage { Stage, view_of }

pub fn draw(canvas: HTMLCanvasElement, meadow: Meadow) {
  frame = Frame.new(canvas)
  stage = set_stage(meadow, frame.width)
  frame.render_to_screen(black, (edit pass) => {
    pass.camera = stage.view
    pass.fill(pixel => {
      at = pixel.position_2d()
      if at.y < 0 { sky.color_at(at, stage) } else { grass.ground_color(at, stage) }
    })

    grass.draw(edit pass, stage)
  })
}

fn set_stage(meadow: Meadow, pixels_across: Int) -> Stage {
  Stage {
    view: view_of(meadow.field),
    field: meadow.field,
    pixel: meadow.field.size.x / F32(pixels_across),
    time: F32(meadow.steps) / F32(steps_per_second),
    light: light.afternoon,
  }
}
