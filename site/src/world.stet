// The meadow together with what's kept only for the picture. The page calls these methods, with
// points that run from (0, 0) to (1, 1) across the window.
import browser
import shading { Vec2 }
import ./life/meadow { Meadow }
import ./picture/flight_lines { FlightLines }
import ./picture/scene
import ./picture/stage { field_for, ground_under }

pub type World { pub readonly meadow: Meadow, lines: FlightLines }

// `aspect` is the window's width over its height.
pub fn World.new(aspect: F32) -> World {
  meadow = Meadow(field_for(aspect), 1)
  World { meadow, lines: FlightLines(meadow) }
}

pub fn World.resize(edit self, aspect: F32) {
  if field_for(aspect) == @meadow.field { return }
  @meadow.reshape(field_for(aspect))
  @lines = FlightLines(@meadow)
}

pub fn World.step(edit self, pointer: Vec2, is_pressed: Bool) {
  @meadow.step(ground_under(pointer, @meadow.field), is_pressed)
  @lines.extend(@meadow)
}

pub fn World.draw(self, canvas: HTMLCanvasElement) { scene.draw(canvas, @meadow, @lines) }
