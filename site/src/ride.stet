// The page's state. It passes input to the world, steps it 60 times a second, and draws it.
import browser
import gpu
import graphics
import page
import shading { Vec2, vec2 }
import ./arrows { Arrows, Way }
import ./life/horse { Pace }
import ./life/meadow { steps_per_second }
import ./picture/stage { meadow_bottom }
import ./picture/tags { Tag }
import ./pointers { Pointers }
import ./report { Report }
import ./world { Request, World }

// Figures that changed on every frame would be too restless to read.
const steps_per_report = 30

pub var has_gpu: Bool? = none
pub var latest: Report? = none
pub var parent_tags: List<Tag> = []
pub var is_paused = false
pub var pointers = Pointers()
var arrows = Arrows()
var is_shift_down = false

// This mouse has clicked Whistle, and hasn't been on the meadow outside the caption since.
var resting_mouse: Int? = none

// These have been made since the last frame.
var requests: List<Request> = []

pub fn ask(request: Request) { @requests.push(request) }

pub fn toggle_pause() { @is_paused = not @is_paused }

// A mouse leads the horse on its way to the button, and would leave it behind the caption.
pub fn whistle(mouse: Int?) {
  ask(:whistle)
  if mouse is none { return }
  @resting_mouse = mouse
  if not @pointers.are_reins_held() { ask(:wander) }
}

// Ends a mouse's rest if it has come out on the open meadow, and returns whether to ignore it.
fn rests_on_caption(event: PointerEvent) -> Bool {
  if @resting_mouse != event.id or not is_on_meadow(event) { return false }
  tip = page.Rect { x: event.client_x, y: event.client_y, width: 1, height: 1 }
  if page.rect(".caption") is some(caption) and caption.overlaps(tip) { return true }
  @resting_mouse = none
  false
}

// A mouse leads the horse even with its button up, unless a finger is down.
pub fn follow(event: PointerEvent) {
  if rests_on_caption(event) { return }
  if is_on_meadow(event) { @pointers.offer_reins(event.id) }
  if @pointers.has_reins(event.id) {
    lead(event, :canter)
  } else if not @pointers.are_any_down() {
    lead(event, :trot)
  }
}

// A pointer that's over the lofts leaves the horse on its way.
fn lead(event: PointerEvent, pace: Pace) {
  ask(if is_on_meadow(event) { :lead(point_of(event), pace) } else { :let_go })
}

pub fn press(event: PointerEvent) {
  if event.button != 0 { return }
  @pointers.press(event.id)
  if rests_on_caption(event) { return }
  if is_on_meadow(event) { @pointers.offer_reins(event.id) }
  if not is_on_meadow(event) {
    ask(:watch_nest_at(point_of(event)))
  } else if @pointers.has_reins(event.id) {
    lead(event, :canter)
  }
}

pub fn release(event: PointerEvent) {
  if @pointers.has_reins(event.id) { ask(:let_go) }
  @pointers.lift(event.id)
}

fn is_on_meadow(event: PointerEvent) -> Bool { point_of(event).y <= meadow_bottom }

fn point_of(event: PointerEvent) -> Vec2 {
  vec2(F32(event.x / max(event.width, 1.0)), F32(event.y / max(event.height, 1.0)))
}

pub fn note_shift(event: KeyEvent) { @is_shift_down = event.shift }

pub fn hold_arrow(event: KeyEvent, way: Way) { @arrows.press(name_of(event), way) }

pub fn release_key(event: KeyEvent) {
  note_shift(event)
  @arrows.lift(name_of(event))

  // A Mac doesn't report the keys that are let go while Command is down.
  if event.key == "Meta" { drop_arrows() }
}

pub fn drop_arrows() { @arrows = Arrows() }

// A key that's let go in another window, or in the browser's menu, is never reported.
task drop_arrows_on_leaving {
  loop {
    await Window.wait_for(["blur", "visibilitychange", "contextmenu"])
    drop_arrows()
  }
}

// A keyboard on the screen may give no code.
fn name_of(event: KeyEvent) -> Text {
  if event.code.is_empty() { event.key } else { event.code }
}

// An arrow asks for this as it goes down, and then at every step for as long as it leads.
pub fn stretch(way: Way) -> Request {
  :ride(way.direction, if @is_shift_down { :canter } else { :trot })
}

// A browser may take its GPU away, as after a long sleep, and then have none for a while.
task find_gpu {
  loop {
    @has_gpu = await gpu.start()
    if @has_gpu == true {
      await gpu.lost()
      @has_gpu = none
    }

    await sleep(2s)
  }
}

// The world keeps nothing on the GPU, so it only has to wait while that's away.
pub fn play(canvas: HTMLCanvasElement) {
  var world = World(fit(canvas), headroom())
  var last_frame = await Window.next_frame(), steps_due = 0.25
  loop {
    now = await Window.next_frame()

    // A hidden tab gets no frames, so the gap is limited.
    steps_due = min(steps_due + (now - last_frame) / 1000.0 * F64(steps_per_second), 6.25)
    last_frame = now
    for request in replace(edit @requests, []) { world.respond(request) }
    if @has_gpu != true { continue }

    world.resize(fit(canvas), headroom())
    while steps_due >= 1 {
      if not @is_paused {
        if @arrows.leader() is some(way) { world.respond(stretch(way)) }
        world.step()
      }

      steps_due -= 1
    }

    refresh_report(world)
    @parent_tags = world.tags(tag_size())
    world.draw(canvas)
  }
}

fn refresh_report(world: World) {
  is_fresh = @latest is some(latest)
    and latest.step / steps_per_report == world.meadow.steps / steps_per_report
    and latest.nest?.id == world.watched

  // No later step is coming to put a paused page's figures right.
  if @is_paused or not is_fresh { @latest = Report(world.meadow, world.watched) }
}

// Sizes the canvas to the window, and returns its width over its height.
fn fit(canvas: HTMLCanvasElement) -> F32 {
  graphics.resize_to_display(canvas)
  F32(canvas.width) / F32(max(canvas.height, 1))
}

// The share of the canvas's height that the title, the counts and the buttons take up.
fn headroom() -> F32 {
  (some(header), some(canvas)) =
    (page.rect("main > header"), page.rect("canvas")) else panic("the page isn't drawn")
  F32((header.y + header.height) / max(canvas.height, 1.0))
}

// The share of the canvas's width and height that a flying parent's tag takes up.
fn tag_size() -> Vec2 {
  (some(tag), some(canvas)) =
    (page.rect(".tag-ruler"), page.rect("canvas")) else panic("the page isn't drawn")
  vec2(F32(tag.width / max(canvas.width, 1.0)), F32(tag.height / max(canvas.height, 1.0)))
}
