// The meadow together with what's kept only for the picture. The page calls these methods, with
// points that run from (0, 0) to (1, 1) across the window.
import browser
import shading { Vec2 }
import ./life/horse { Pace }
import ./life/meadow { Meadow, steps_per_second }
import ./picture/flight_lines { FlightLines }
import ./picture/lofts
import ./picture/scene
import ./picture/stage { Layout }
import ./picture/tags { Tag, tags_of }
import ./rules/colony { NestId, nest_count }

// The ride has been going on for this long when the page opens, so the first picture is a busy one.
const head_start_seconds = 9

// A key sends the horse this many meters.
const key_reach: F32 = 25

// What a person can ask for. A pointer leads the horse to a point, and an arrow rides a stretch.
pub type Request =
  | lead(point: Vec2, pace: Pace)
  | let_go
  | ride(direction: Vec2, pace: Pace)
  | wander
  | watch_nest_at(point: Vec2)
  | watch_next
  | stop_watching
  | whistle
  | later

pub type World {
  pub readonly layout: Layout,
  pub readonly meadow: Meadow,
  pub readonly watched: NestId? = none,
  lines: FlightLines,
}
  // A call is only ever for the nest that's being watched.
  claim if @meadow.last_whistle?.nest is some(called) { @watched == called }

// `aspect` is the window's width over its height, and `headroom` is the share of its height that
// the page's words take up at the top.
pub fn World.new(aspect: F32, headroom: F32 = 0) -> World {
  layout = Layout(aspect, headroom)
  meadow = Meadow(layout.field, 1)
  var world = World { layout, meadow, lines: FlightLines(meadow) }
  for _ in 0..head_start_seconds * steps_per_second { world.step() }
  world
}

pub fn World.resize(edit self, aspect: F32, headroom: F32 = 0) {
  @layout = Layout(aspect, headroom)
  if @layout.field == @meadow.field { return }
  @meadow.reshape(@layout.field)
  @lines = FlightLines(@meadow)
}

pub fn World.respond(edit self, request: Request) {
  match request {
    :lead(point, pace) => @meadow.reins.lead(@layout.ground_under(point), pace)
    :let_go => @meadow.reins.let_go()
    :ride(direction, pace) => @meadow.reins.send(@meadow.horse.at + direction * key_reach, pace)
    :wander => @meadow.reins.let_wander(@meadow.horse)
    :watch_nest_at(point) => @watch(lofts.nest_near(point, @layout.view()))
    :watch_next => @watch(@watched.map(nest => (nest + 1) % nest_count) else 0)
    :stop_watching => @watch(none)
    :whistle => if @watched is some(nest) { @meadow.whistle(nest) }
    :later => @meadow.skip_a_minute()
  }
}

fn World.watch(edit self, nest: NestId?) {
  if nest != @watched { @meadow.end_call() }
  @watched = nest
}

pub fn World.step(edit self) {
  @meadow.step()
  @lines.extend(@meadow)
}

// The tags of the watched nest's mother and father, if one is being watched. `tag_size` is the
// share of the window that a tag takes up.
pub fn World.tags(self, tag_size: Vec2) -> List<Tag> {
  @watched.map(nest => tags_of(nest, @meadow, @layout.view(), tag_size)) else []
}

pub fn World.draw(self, canvas: HTMLCanvasElement) {
  scene.draw(canvas, @layout.view(), @meadow, @lines, @watched)
}
