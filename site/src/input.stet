// Who has the reins. This turns the pointers and the arrow keys into requests for the world. The
// first of these that applies leads the horse:
//
// 1. The latest arrow that's down, which canters with Shift.
// 2. The first pointer that went down on the meadow, or was dragged onto it. It canters.
// 3. A mouse that moves while no pointer is down, unless it's resting on the caption. It trots.
// 4. The rider, once the horse has grazed for a while, or at once if a mouse clicks Whistle.
import page
import shading { Vec2, vec2 }
import ./arrows { Arrows, Way }
import ./life/horse { Pace }
import ./picture/stage { meadow_bottom }
import ./pointers { Pointers }
import ./world { Request }

var pointers = Pointers()
var arrows = Arrows()
var is_shift_down = false

// These have been made since the last frame.
var requests: List<Request> = []

pub fn ask(request: Request) { @requests.push(request) }

pub fn take_requests() -> List<Request> { replace(edit @requests, []) }

// ## Arrows

// The world hears this just before every step, which is how an arrow outranks any pointer.
pub fn held_request() -> Request? { @arrows.leader().map(way => stretch(way)) }

fn stretch(way: Way) -> Request {
  :ride(way.direction, if @is_shift_down { :canter } else { :trot })
}

pub fn note_shift(event: KeyEvent) { @is_shift_down = event.shift }

// It asks for a stretch at once, since a tap may be over before the next step.
pub fn press_arrow(event: KeyEvent, way: Way) {
  @arrows.press(name_of(event), way)
  ask(stretch(way))
}

// This takes any key, since an arrow on a number pad may come up as a digit.
pub fn lift_key(event: KeyEvent) {
  @arrows.lift(name_of(event))

  // A Mac doesn't report the keys that are let go while Command is down.
  if event.key == "Meta" { drop_arrows() }
}

pub fn drop_arrows() { @arrows = Arrows() }

// A key that's let go in another window, or in the browser's menu, is never reported.
task drop_arrows_on_leaving {
  loop {
    await Window.wait_for(["blur", "visibilitychange", "contextmenu"])
    drop_arrows()
  }
}

// A keyboard on the screen may give no code.
fn name_of(event: KeyEvent) -> Text {
  if event.code.is_empty() { event.key } else { event.code }
}

// ## Pointers

pub fn is_any_pointer_down() -> Bool { @pointers.are_any_down() }

pub fn press_pointer(event: PointerEvent) {
  if event.button != 0 { return }
  @pointers.press(event.id)
  if not is_on_meadow(event) {
    ask(:watch_nest_at(point_of(event)))
  } else if not is_resting_on_caption(event) {
    lead_across_meadow(event)
  }
}

// Over the lofts, it leaves the horse on its way.
pub fn move_pointer(event: PointerEvent) {
  if not is_on_meadow(event) {
    if pace_of(event.id) is not none { ask(:let_go) }
  } else if not is_resting_on_caption(event) {
    lead_across_meadow(event)
  }
}

pub fn lift_pointer(event: PointerEvent) {
  if @pointers.has_reins(event.id) { ask(:let_go) }
  @pointers.lift(event.id)
}

// `mouse` is the one that clicked the button, if any did. It led the horse on its way there, and
// would leave it behind the caption. So it rests, and the rider takes over.
pub fn press_whistle(mouse: Int?) {
  ask(:whistle)
  @pointers.rest(mouse else return)
  if not @pointers.are_reins_held() { ask(:wander) }
}

fn lead_across_meadow(event: PointerEvent) {
  @pointers.end_rest(event.id)
  @pointers.offer_reins(event.id)
  if pace_of(event.id) is some(pace) { ask(:lead(point_of(event), pace)) }
}

// This is none if the pointer has no say.
fn pace_of(id: Int) -> Pace? {
  if @pointers.has_reins(id) { :canter } else if @pointers.are_any_down() { none } else { :trot }
}

fn is_resting_on_caption(event: PointerEvent) -> Bool {
  tip = page.Rect { x: event.client_x, y: event.client_y, width: 1, height: 1 }
  @pointers.resting_mouse == event.id and page.rect(".caption")?.overlaps(tip) == true
}

fn is_on_meadow(event: PointerEvent) -> Bool { point_of(event).y <= meadow_bottom }

fn point_of(event: PointerEvent) -> Vec2 {
  vec2(F32(event.x / max(event.width, 1.0)), F32(event.y / max(event.height, 1.0)))
}
