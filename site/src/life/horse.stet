// The horse, which goes where it's led, and grazes when it gets there.
import shading { Vec2, clamp, direction, mix, smoothstep, vec2 }
import ../rules/colony { barn_count }
import ./field { Field, yard_radius }

const hoofbeats_per_stride = 2

// How fast the horse is asked to go, in meters a second.
pub table Pace | speed: F32 {
  trot         | 7.5
  canter       | 14
}

// `strides` counts those taken so far. `grazing` runs from 0 with its head up to 1 with it down.
pub data Horse {
  at: Vec2,
  heading: Vec2 = vec2(1, 0),
  speed: F32 = 0,
  strides: F64 = 0,
  grazing: F32 = 0,
}

// Returns whether a hoof struck the ground.
pub fn Horse.step(edit self, field: Field, lead: Vec2, pace: Pace, seconds: F32) -> Bool {
  to_goal = field.within_reach(lead) - @at
  course = @around_yards(field, to_goal)
  off_course = @heading.cross(course).atan2(@heading.dot(course))

  // It pulls up in good time. It also slows for a sharp turn, or it would circle a goal beside it.
  wanted_speed = clamp(to_goal.length() - 2, 0, pace.speed)
  @speed = mix(@speed, wanted_speed * mix(1, 0.3, min(off_course.abs(), 1)), seconds * 2.6)
  turn = clamp(off_course * 3, -2, 2) * min(@speed * 0.6, 1)
  @heading = @heading.rotate(direction(turn * seconds)).normalize_or_zero()
  @at = field.confine(field.outside_yards(@at + @heading * (@speed * seconds)), 1)
  @grazing = mix(@grazing, smoothstep(0.5, 0.1, @speed), seconds * (1 + min(@speed, 3)))

  beats_before = (@strides * hoofbeats_per_stride).floor()
  @strides += F64(@speed * seconds / @stride_length())
  (@strides * hoofbeats_per_stride).floor() > beats_before
}

fn Horse.stride_length(self) -> F32 { 3.2 + @speed * 0.36 }

// If a yard is in the way, this is a course along its edge, on the side that's nearer the goal.
fn Horse.around_yards(self, field: Field, to_goal: Vec2) -> Vec2 {
  for barn in 0..barn_count {
    to_yard = field.yard(barn) - @at
    along = to_yard.dot(to_goal.normalize_or_zero())
    aside = to_yard.cross(to_goal.normalize_or_zero())
    is_in_the_way = 0 < along < to_goal.length() and aside.abs() < yard_radius
    if is_in_the_way and to_yard.length() < yard_radius + 4 {
      return to_yard.perpendicular() * F32(1).copysign(aside)
    }
  }

  to_goal
}
