// Young swallows that have left the nest. They gather on the telegraph wires along the far hedge,
// and when the wires are full, they all leave for the south.
import random { Rng }
import shading { Vec2, clamp, mix, sin, vec2 }
import ../rules/colony { BarnId, barn_count }
import ./field { Field }
import ./flight { Flight }
import ./swallow { door_height }

pub const wire_count = 3
const perches_per_wire = 90
const perch_count = wire_count * perches_per_wire
pub const meters_between_poles: F32 = 32
pub const first_pole: F32 = 7

// A bird that's leaving sits for `delay` seconds more, so that the flock peels off from one end.
pub type Progress = arriving | perched | leaving(delay: F32)
pub data Fledgling { perch: Size, flight: Flight, height: F32, progress: Progress = :arriving }

// `raised` counts all that each barn has ever sent out.
pub type Fledglings {
  pub readonly birds: List<Fledgling> = [],
  pub readonly raised: [Int; barn_count] = [0; barn_count],
  free_perches: List<Size>,
}

pub fn Fledglings.new() -> Fledglings { Fledglings { free_perches: all_perches() } }

fn all_perches() -> List<Size> { List.filled_by(perch_count, perch => perch) }

// Each wire sags between its poles.
pub fn wire_height(wire: F32, x: F32) -> F32 {
  along = ((x - first_pole) / meters_between_poles).floor_mod(1)
  6.6 + wire * 1.55 - along * (1 - along) * 4.5
}

pub fn Fledglings.welcome(edit self, barn: BarnId, field: Field, edit rng: Rng) {
  claim @birds.size == old @birds.size + 1
  claim every other in 0..barn_count {
    @raised[other] == (old @raised)[other] + (if other == barn { 1 } else { 0 })
  }

  if @free_perches.is_empty() { @go_south() }
  perch = @free_perches.swap_remove(rng.below(@free_perches.size))
  flight = Flight { at: field.door(barn), heading: vec2(0, 1), speed: 6 }
  @birds.push(Fledgling { perch, flight, height: door_height })
  @raised[barn] += 1
}

fn Fledglings.go_south(edit self) {
  for edit bird in @birds { bird.progress = :leaving(bird.flight.at.x * 0.04) }
  @free_perches = all_perches()
}

pub fn Fledglings.step(edit self, field: Field, seconds: F32) {
  for edit bird in @birds {
    match bird.progress {
      :arriving => bird.fly_to_perch(field, seconds)
      :perched => bird.sit(field)
      :leaving(delay) => bird.fly_south(delay - seconds, field, seconds)
    }
  }

  @birds.retain(bird => bird.progress is not :leaving(_) or bird.flight.at.x < field.size.x + 5)
}

fn Fledgling.perch_place(self, field: Field) -> (Vec2, F32) {
  along = F32(@perch / wire_count) + 0.3 + shading.random(@perch) * 0.4
  x = along / F32(perches_per_wire) * field.size.x
  (vec2(x, 0), wire_height(F32(@perch % wire_count), x))
}

fn Fledgling.fly_to_perch(edit self, field: Field, seconds: F32) {
  (place, height) = @perch_place(field)
  distance = (place - @flight.at).length()
  @flight.steer(place, clamp(2 + distance * 0.6, 3, 11), seconds)
  @height = mix(@height, height, seconds)
  if distance < 0.5 { @sit(field) }
}

fn Fledgling.sit(edit self, field: Field) {
  (place, height) = @perch_place(field)
  @flight = Flight { at: place, heading: vec2(0, 1), speed: 0 }
  (@height, @progress) = (height, :perched)
}

pub fn Fledgling.is_sitting(self) -> Bool { @flight.speed == 0 }

// The flock makes one last sweep over the meadow, as a winding ribbon.
fn Fledgling.fly_south(edit self, delay: F32, field: Field, seconds: F32) {
  @progress = :leaving(delay)
  if delay > 0 and @is_sitting() { return }
  ahead = @flight.at.x + 12
  ribbon = (0.4 + sin(ahead * 0.07) * 0.25 + shading.random(@perch) * 0.2) * field.size.y
  @flight.speed = max(@flight.speed, 4)
  @flight.steer(vec2(ahead, ribbon), 9 + F32(@perch % 7) * 0.5, seconds)
}
