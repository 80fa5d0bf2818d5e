// How a bird moves. It can't stop or slide sideways, and the faster it goes, the wider it turns.
// Places are in meters, with x to the right and y toward the viewer.
import shading { Vec2, clamp, direction, mix }
import ../rules/targets { Bearing, Centimeters, Radius, farthest, is_inside_turn }

// These are in meters a second, each second.
const hardest_turn: F32 = 32
const hardest_push: F32 = 9

// `heading` has a length of 1. `bank` runs from -1 in the hardest left turn to 1 in the hardest
// right one.
pub data Flight { at: Vec2, heading: Vec2, speed: F32, bank: F32 = 0 }

// The radius of the smallest circle that it can fly at this speed.
pub fn Flight.tightest_turn(self) -> F32 { @speed * @speed / hardest_turn }

pub fn Flight.steer(edit self, goal: Vec2, wanted_speed: F32, seconds: F32) {
  @speed += clamp(wanted_speed - @speed, -hardest_push * seconds, hardest_push * seconds)
  off_course = @heading.cross(goal - @at).atan2(@heading.dot(goal - @at))
  effort = clamp(off_course * 6, -1, 1)
  turn = effort * @speed * seconds / @tightest_turn()
  @heading = @heading.rotate(direction(turn)).normalize_or_zero()
  @at += @heading * (@speed * seconds)
  @bank = mix(@bank, effort, min(seconds * 7, 1))
}

// Where something that keeps its velocity will be when the bird gets to it. Prey is much slower
// than the bird, so each guess is several times better than the last.
pub fn Flight.meeting_place(self, at: Vec2, velocity: Vec2) -> Vec2 {
  var guess = at
  for _ in 0..3 { guess = at + velocity * ((guess - @at).length() / @speed) }
  guess
}

// ## In whole centimeters, as the rule about targets needs them

pub fn Flight.bearing_of(self, place: Vec2) -> Bearing {
  Bearing {
    ahead: to_centimeters(@heading.dot(place - @at)),
    right: to_centimeters(@heading.cross(place - @at)),
  }
}

pub fn Flight.turn_radius(self) -> Radius { to_centimeters(@tightest_turn()).abs() }

pub fn Flight.can_turn_to(self, place: Vec2) -> Bool {
  claim if result { not is_inside_turn(@bearing_of(place), @turn_radius()) }

  @bearing_of(place).clears_turn(@turn_radius())
}

fn to_centimeters(meters: F32) -> Centimeters {
  (meters * 100).round().to_int_clamped(-farthest, farthest)
}
