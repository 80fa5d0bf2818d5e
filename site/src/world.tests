import shading { vec2 }

test "a pointer over the lofts chooses nests, and leaves the horse on its way" {
  var world = World(1.6)
  world.respond(:press(vec2(0.5, 0.48)))
  expect (world.meadow.reins.goal - world.meadow.field.size / 2).length() < 0.01
  expect world.meadow.reins.is_urged and world.watched is none

  world.respond(:point(vec2(0.99, 0.99), false))
  world.respond(:press(vec2(0.99, 0.99)))
  expect (world.meadow.reins.goal - world.meadow.field.size / 2).length() < 0.01
  expect not world.meadow.reins.is_urged and world.watched == 107
  world.respond(:watch_next)
  expect world.watched == 0
}

type Whim = drag(x: i8, y: i8) | resize(width: u8, height: u8) | later

test "the horse stays in the meadow, whatever is done to the pointer and the window" (
  whims: [Whim; 6],
) {
  var world = World(1.6)
  for whim in whims {
    match whim {
      :drag(x, y) => world.respond(:press(vec2(F32(x), F32(y)) / 64))
      :resize(width, height) => world.resize(F32(width) / F32(max(height, 1)))
      :later => world.respond(:later)
    }

    for _ in 0..steps_per_second { world.step() }
    meadow = world.meadow
    expect meadow.field.confine(meadow.horse.at, 0) == meadow.horse.at
    expect meadow.swallows.all(bird => bird.flight.at.is_finite())
  }
}
