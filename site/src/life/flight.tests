import shading { vec2 }

fn eastward(speed: F32) -> Flight { Flight { at: Vec2.zero(), heading: vec2(1, 0), speed } }

// How wide a circle the bird flies when it always wants to turn harder.
fn circle_width(speed: F32) -> F32 {
  var flight = eastward(speed), widest: F32 = 0
  for _ in 0..300 {
    flight.steer(flight.at + flight.heading.perpendicular(), speed, 1.0 / 60.0)
    widest = max(widest, flight.at.length())
  }

  widest
}

test "twice the speed makes the tightest circle four times as wide" {
  expect circle_width(8).is_near(4, 0.05) and eastward(8).turn_radius() == 200
  expect circle_width(16).is_near(16, 0.05) and eastward(16).turn_radius() == 800
}

test "the bird and its prey get to the meeting place together" {
  // In one second the insect goes 5 m and the bird 13 m, along two sides of a right triangle.
  meeting = eastward(13).meeting_place(vec2(12, 0), vec2(0, 5))
  expect (meeting - vec2(12, 5)).length() < 0.02
}

test "a bearing is measured from the bird's own heading" {
  southward = Flight { at: vec2(10, 10), heading: vec2(0, 1), speed: 8 }
  expect southward.bearing_of(vec2(7, 14)) == Bearing { ahead: 400, right: 300 }
}

test "rounding never lets in a place that's just inside the turn" (
  angle: u8,
  around: u8,
  pace: u8,
) {
  flight = Flight { at: vec2(31, 17), heading: direction(F32(angle)), speed: 6 + F32(pace) / 20 }
  radius = flight.tightest_turn()
  for side in [-radius, radius] {
    center = flight.at + flight.heading.perpendicular() * side
    expect not flight.can_turn_to(center + direction(F32(around)) * (radius - 0.001))
  }
}
