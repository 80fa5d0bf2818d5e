// The frame loop. It passes on the requests from input.stet, steps the world 60 times a second, and
// draws it.
import browser
import gpu
import graphics
import page
import shading { Vec2, vec2 }
import ./input
import ./life/meadow { steps_per_second }
import ./picture/tags { Tag }
import ./report { Report }
import ./world { World }

// Figures that changed on every frame would be too restless to read.
const steps_per_report = 30

// A hidden tab gets no frames, so the next one only makes up for a tenth of a second.
const most_steps_per_frame = 6.0

// Frames come a little early or late. If the steps that are due were close to a whole number, some
// frames would take none and others two, and the picture would judder. So this much is carried over
// from the start, and again after a gap.
const spare_step = 0.25

pub var has_gpu: Bool? = none
pub var latest: Report? = none
pub var parent_tags: List<Tag> = []
pub var is_paused = false

pub fn toggle_pause() { @is_paused = not @is_paused }

// A browser may take its GPU away, as after a long sleep, and then have none for a while.
task find_gpu {
  loop {
    @has_gpu = await gpu.start()
    if @has_gpu == true {
      await gpu.lost()
      @has_gpu = none
    }

    await sleep(2s)
  }
}

// The world keeps nothing on the GPU, so it only has to wait while that's away.
pub fn play(canvas: HTMLCanvasElement) {
  var world = World(fit(canvas), headroom())
  var last_frame = await Window.next_frame(), steps_due = spare_step
  loop {
    now = await Window.next_frame()
    steps_due += (now - last_frame) / 1000.0 * F64(steps_per_second)
    steps_due = min(steps_due, most_steps_per_frame + spare_step)
    last_frame = now
    for request in input.take_requests() { world.respond(request) }
    if @has_gpu != true { continue }

    world.resize(fit(canvas), headroom())
    while steps_due >= 1 {
      if not @is_paused {
        if input.held_request() is some(request) { world.respond(request) }
        world.step()
      }

      steps_due -= 1
    }

    refresh_report(world)
    @parent_tags = world.tags(tag_size())
    world.draw(canvas)
  }
}

fn refresh_report(world: World) {
  is_fresh = @latest is some(latest)
    and latest.step / steps_per_report == world.meadow.steps / steps_per_report
    and latest.nest?.id == world.watched

  // No later step is coming to put a paused page's figures right.
  if @is_paused or not is_fresh { @latest = Report(world.meadow, world.watched) }
}

// Sizes the canvas to the window, and returns its width over its height.
fn fit(canvas: HTMLCanvasElement) -> F32 {
  graphics.resize_to_display(canvas)
  F32(canvas.width) / F32(max(canvas.height, 1))
}

// The share of the canvas's height that the title, the counts and the buttons take up.
fn headroom() -> F32 {
  (some(header), some(canvas)) =
    (page.rect("main > header"), page.rect("canvas")) else panic("the page isn't drawn")
  F32((header.y + header.height) / max(canvas.height, 1.0))
}

// The share of the canvas's width and height that a flying parent's tag takes up.
fn tag_size() -> Vec2 {
  (some(tag), some(canvas)) =
    (page.rect(".tag-ruler"), page.rect("canvas")) else panic("the page isn't drawn")
  vec2(F32(tag.width / max(canvas.width, 1.0)), F32(tag.height / max(canvas.height, 1.0)))
}
