// Where the horse is being led. When nobody has led it for a while, the rider picks her own way.
import random { Rng }
import shading { Vec2 }
import ../rules/food_chain { patch_count }
import ./field { Field }
import ./horse { Horse, Pace }
import ./insects { Insects }

// She lets the horse graze for this many seconds before she takes over.
const rider_patience: F32 = 12

// She doesn't take over while the reins are held.
pub type Reins {
  pub readonly goal: Vec2,
  pub readonly pace: Pace = :trot,
  pub readonly is_wandering: Bool = true,
  is_held: Bool = false,
  seconds_idle: F32 = 0,
}

pub fn Reins.new(goal: Vec2) -> Reins { Reins { goal } }

// A pointer only asks for a canter while it's down, so it then holds the reins until it lets go.
pub fn Reins.lead(edit self, goal: Vec2, pace: Pace) {
  self = Reins { goal, pace, is_held: pace == :canter, is_wandering: false }
}

// A key sets the goal and the pace, and then lets go.
pub fn Reins.send(edit self, goal: Vec2, pace: Pace) {
  self = Reins { goal, pace, is_wandering: false }
}

// As far as she's concerned the horse has arrived, so she picks her own way at the next step.
pub fn Reins.let_wander(edit self, horse: Horse) { self = Reins(horse.at) }

pub fn Reins.move_goal(edit self, goal: Vec2) { @goal = goal }

pub fn Reins.let_go(edit self) { (@pace, @is_held) = (:trot, false) }

pub fn Reins.step(
  edit self,
  horse: Horse,
  field: Field,
  insects: Insects,
  edit rng: Rng,
  seconds: F32,
) {
  if horse.speed < 1 and not @is_held { @seconds_idle += seconds }
  if @seconds_idle > rider_patience { (@is_wandering, @pace) = (true, :trot) }
  if @is_wandering and (field.within_reach(@goal) - horse.at).length() < 9 {
    @goal = fresh_grass(horse, field, insects, edit rng)
  }
}

// Of a few patches, she likes one that's full of insects, a fair way off, and not behind her.
fn fresh_grass(horse: Horse, field: Field, insects: Insects, edit rng: Rng) -> Vec2 {
  best = List.filled_by(5, _ => rng.below(patch_count)).max_by(patch => {
    way = field.middle_of(patch) - horse.at
    F32(insects.grass[patch])
      + min(way.length(), 40) * 0.3
      + way.normalize_or_zero().dot(horse.heading) * 4
  })

  field.confine(field.middle_of(best else panic("there are no patches")), 8)
}
