// The page's state. It passes input to the world, steps it 60 times a second, and draws it.
import browser
import gpu
import graphics
import shading { Vec2, vec2 }
import ./life/meadow { steps_per_second }
import ./report { Report }
import ./world { World }

// Figures that changed on every frame would be too restless to read.
const steps_per_report = 30

pub var has_gpu: Bool? = none
pub var latest: Report? = none
var is_pressed = false

// Where the pointer has moved to since the last frame, from (0, 0) to (1, 1) across the window.
var moved_to: Vec2? = none

pub fn press(event: PointerEvent, is_down: Bool) {
  @is_pressed = is_down
  follow(event)
}

pub fn follow(event: PointerEvent) {
  @moved_to = vec2(F32(event.x / max(event.width, 1.0)), F32(event.y / max(event.height, 1.0)))
}

// A browser may take its GPU away, as after a long sleep, and then have none for a while.
task find_gpu {
  loop {
    @has_gpu = await gpu.start()
    if @has_gpu == true {
      await gpu.lost()
      @has_gpu = none
    }

    await sleep(2s)
  }
}

// The world keeps nothing on the GPU, so it only has to wait while that's away.
pub fn play(canvas: HTMLCanvasElement) {
  var world = World(fit(canvas))
  var last_frame = await Window.next_frame(), steps_due = 0.25
  loop {
    now = await Window.next_frame()

    // A hidden tab gets no frames, so the gap is limited.
    steps_due = min(steps_due + (now - last_frame) / 1000.0 * F64(steps_per_second), 6.25)
    last_frame = now
    if @has_gpu != true { continue }

    world.resize(fit(canvas))
    if @moved_to.take() is some(point) { world.lead(point, @is_pressed) }
    while steps_due >= 1 {
      world.step()
      steps_due -= 1
      if @latest is none or world.meadow.steps % steps_per_report == 0 {
        @latest = Report(world.meadow)
      }
    }

    world.draw(canvas)
  }
}

// Sizes the canvas to the window, and returns its width over its height.
fn fit(canvas: HTMLCanvasElement) -> F32 {
  graphics.resize_to_display(canvas)
  F32(canvas.width) / F32(max(canvas.height, 1))
}
