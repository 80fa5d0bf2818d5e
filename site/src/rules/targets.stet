// Which insect a swallow goes for. Its tightest turn is a circle on each side of it, and it can't
// reach anything inside those without flying away and coming back.

pub const farthest = 100_000
pub type Centimeters = Int where -farthest <= it <= farthest
pub type Radius = Int where 0 <= it <= farthest

// A target has to clear the turn by this many centimeters, which is more than rounding can hide.
const clearance = 3

// A place as the swallow sees it.
pub data Bearing { ahead: Centimeters, right: Centimeters }

// An insect that's at `seen` now, and would be at `meeting` when the swallow got to it.
pub data Prospect { insect: Int, seen: Bearing, meeting: Bearing }

// Whether a place is less than `reach` from the center of the left turn, or of the right one.
spec fn is_near_a_center(place: Bearing, radius: Int, reach: Int) -> Bool {
  any center in [-radius, radius] {
    place.ahead * place.ahead + (place.right - center) * (place.right - center) < reach * reach
  }
}

pub spec fn is_inside_turn(place: Bearing, radius: Int) -> Bool {
  is_near_a_center(place, radius, radius)
}

pub fn Bearing.clears_turn(self, radius: Radius) -> Bool {
  claim result == not is_near_a_center(self, radius, radius + clearance)
  claim if result { not is_inside_turn(self, radius) }

  from_center = @right.abs() - radius
  @ahead * @ahead + from_center * from_center >= (radius + clearance) * (radius + clearance)
}

fn Prospect.can_be_reached(self, radius: Radius) -> Bool {
  claim result == (every place in [@seen, @meeting] {
    not is_near_a_center(place, radius, radius + clearance)
  })

  @seen.clears_turn(radius) and @meeting.clears_turn(radius)
}

// Roughly how far the swallow would have to fly. What's behind it costs half a circle more.
fn Prospect.effort(self, radius: Radius) -> Int {
  @meeting.ahead.abs()
    + @meeting.right.abs() * 2
    + (if @meeting.ahead < 0 { radius * 3 } else { 0 })
}

pub fn pick(prospects: [Prospect], radius: Radius) -> Prospect? {
  // A swallow never picks a target that lies inside its tightest turn.
  claim if result is some(target) {
    not is_inside_turn(target.seen, radius) and not is_inside_turn(target.meeting, radius)
  }

  // Nor does it pass up a meal, go for something it hasn't seen, or fly farther than it needs to.
  claim (result is none) == (every other in prospects { not other.can_be_reached(radius) })
  claim if result is some(target) { prospects.has(target) and target.can_be_reached(radius) }
  claim if result is some(target) {
    every other in prospects {
      if other.can_be_reached(radius) { target.effort(radius) <= other.effort(radius) }
    }
  }

  prospects
    .filter(prospect => prospect.can_be_reached(radius))
    .min_by(prospect => prospect.effort(radius))
}
