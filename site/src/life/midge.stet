// An insect in the air. It's thrown up by a hoof, dances in a cloud with the others from the same
// kick, and sinks back into the grass when it tires.
import math { tau }
import random { Rng }
import shading { Vec2, direction, smoothstep, vec2 }
import ./field { Field }

const breeze: Vec2 = vec2(0.4, -0.1)

// In meters, this is how high it dances in the dry and in the rain.
pub const hoof_height: F32 = 1.2
pub const skimming_height: F32 = 0.6

// `cloud` is the middle of its dance. `whim` is the way that it feels like going, which turns by
// `spin` radians a second. `age` and `stamina` are in seconds since it last rose. `ceiling` is only
// for the picture.
pub data Midge {
  at: Vec2,
  velocity: Vec2,
  cloud: Vec2,
  whim: Vec2,
  spin: F32,
  stamina: F32,
  age: F32 = 0,
  ceiling: F32 = hoof_height,
}

pub fn Midge.new(at: Vec2, cloud: Vec2, edit rng: Rng) -> Midge {
  (angle, vigor) = rng.float32_pair()
  (spin, stamina) = rng.float32_pair()
  whim = direction(angle * tau) * (0.25 + vigor)
  Midge {
    at,
    velocity: (cloud - at) * 1.4 + whim * 3,
    cloud,
    whim,
    spin: spin * 7 - 3.5,
    stamina: 9 + stamina * 8,
  }
}

// In the rain it joins no cloud, and only makes a short hop from its stem.
pub fn Midge.in_rain(at: Vec2, hop: Vec2, edit rng: Rng) -> Midge {
  midge = Midge(at, at + hop, edit rng)
  Midge { ..midge, whim: midge.whim * 0.5, ceiling: skimming_height }
}

// Rain leaves it between 2 and 2.7 seconds to fly, so that a cloud doesn't drop all at once.
pub fn Midge.feel_rain(edit self) { @stamina = min(@stamina, @age + 2 + @spin.abs() * 0.2) }

pub fn Midge.step(edit self, field: Field, seconds: F32) {
  @age += seconds
  @cloud = field.confine(@cloud + breeze * seconds, 2)

  // Turning one part at a time keeps the whim's length steady, and needs no sines.
  @whim.x -= @whim.y * @spin * seconds
  @whim.y += @whim.x * @spin * seconds
  @velocity += ((@cloud - @at) * 1.6 + @whim * 7 - @velocity * 2) * seconds
  @at += @velocity * seconds
}

pub fn Midge.is_tired(self) -> Bool { @age >= @stamina }

// It has found no room to land, so it rises again, and leaves its cloud to try somewhere else.
pub fn Midge.move_on(edit self) {
  (@age, @stamina) = (0, 3)
  @cloud = @at + @whim.normalize_or_zero() * 4
}

// This is 0 in the grass, and 1 at the top of its dance.
pub fn Midge.height(self) -> F32 {
  smoothstep(0, 0.5, @age) * smoothstep(0, 1.5, @stamina - @age)
}
