// When a beakful is worth the flight home. The trip costs the same whatever is carried, so the
// longer it is, the more a swallow gathers first, and the longer it puts up with poor hunting.
import ./food_chain { Load, beak_capacity }

// However far from home it is, a swallow with food gives up after this many seconds with no catch.
const longest_wait = 40

// The load that a swallow holds out for when the hunting is good.
pub fn wanted_load(meters_from_home: u16) -> Load { min(2 + meters_from_home / 9, beak_capacity) }

pub fn is_worth_the_flight(load: Load, meters_from_home: u16, seconds_since_catch: u16) -> Bool {
  claim if seconds_since_catch == 0 { result == (load >= wanted_load(meters_from_home)) }

  // No trip is made for nothing, no bird hunts with a full beak, and none keeps food forever.
  claim if load == 0 { not result }
  claim if load == beak_capacity { result }
  claim if load > 0 and seconds_since_catch >= longest_wait { result }

  // Each insect in the beak is a meal that's kept waiting, so a bigger load wears out patience
  // sooner.
  patience = min(8 + meters_from_home / 2, longest_wait)
  load >= wanted_load(meters_from_home) or load * seconds_since_catch >= patience
}

// If a load is enough for a distant nester, it's enough for a nearer one. Nine meters more always
// calls for a bigger load, until the beak is full.
pub proof fn distant_nesters_hold_out(load: Load, near: u16, far: u16, waited: u16) {
  claim if near <= far and is_worth_the_flight(load, far, waited) {
    is_worth_the_flight(load, near, waited)
  }

  claim if near + 9 <= far and wanted_load(near) < beak_capacity {
    wanted_load(near) < wanted_load(far)
  }
}
