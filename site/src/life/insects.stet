// The meadow's insects: where they hatch, what puts them up, and when they come down.
import random { Rng }
import shading { Vec2, noise, smoothstep, vec2 }
import ../rules/colony { nest_count }
import ../rules/food_chain { FoodChain, PatchId, Stock, patch_capacity, patch_count }
import ../rules/nest { Nest, full_growth }
import ./field { Field }
import ./horse { Horse }
import ./midge { Midge }

pub type Insects = FoodChain<Midge>

// Each second, up to this many patches get the chance to hatch an insect.
const hatchings_per_second = 400

// The broods start at different ages, so that there's soon one to see off.
pub fn new(field: Field, edit rng: Rng) -> Insects {
  nests = List.filled_by(nest_count, _ => Nest(rng.below(full_growth - 2)))
  FoodChain.new(natural_stocks(field), nests)
}

pub fn natural_stocks(field: Field) -> List<Stock> {
  List.filled_by(patch_count, patch => natural_stock(field, patch))
}

// Some parts of the meadow are much richer than others, and nothing hatches in a barnyard.
pub fn natural_stock(field: Field, patch: PatchId) -> Stock {
  place = field.middle_of(patch)
  if field.outside_yards(place) != place { return 0 }
  (8 + 9 * smoothstep(0.3, 0.7, noise(place / field.size * 5))).to_int_clamped(0, patch_capacity)
}

// New insects only make up for those that have been eaten, so the meadow never overflows.
pub fn hatch_for_a_second(edit insects: Insects, field: Field, edit rng: Rng) {
  claim insects.beaks == old insects.beaks and insects.nests == old insects.nests

  alive = insects.hatched - insects.census().eaten
  for _ in 0..min(natural_stocks(field).sum() - alive, hatchings_per_second) {
    patch = rng.below(patch_count)
    if insects.grass[patch] < natural_stock(field, patch) { insects.hatch(patch) }
  }
}

// One hoofbeat shakes the stems around it, and their insects go up as one cloud, off to the side.
// A faster horse shakes more stems and throws the cloud farther. In the rain they only hop ahead
// and aside, which keeps them beside the horse for most of their short flight.
pub fn kick_up(edit insects: Insects, field: Field, horse: Horse, edit rng: Rng, is_raining: Bool) {
  // Whatever the weather, an insect that leaves the grass is in the air.
  claim insects.grass.sum() + insects.air.size == old insects.grass.sum() + old insects.air.size
  claim insects.hatched == old insects.hatched

  (aside, _) = rng.float32_pair()
  cloud = horse.at + horse.heading.perpendicular() * ((aside - 0.5) * (9 + horse.speed))
  hop = horse.heading * (horse.speed * 0.55) + (cloud - horse.at) * 0.45
  for _ in 0..(horse.speed * 20).to_int_clamped() {
    (x, y) = rng.normal32_pair()
    stem = field.confine(horse.at + vec2(x, y) * (1 + horse.speed * 0.09), 0)
    midge = if is_raining {
      Midge.in_rain(stem, hop, edit rng)
    } else {
      Midge(stem, cloud, edit rng)
    }

    insects.flush(field.patch_at(stem), midge)
  }
}

pub fn fly(edit insects: Insects, field: Field, seconds: F32, is_raining: Bool) {
  // Whatever the weather, an insect that leaves the air is in the grass.
  claim insects.grass.sum() + insects.air.size == old insects.grass.sum() + old insects.air.size
  claim insects.hatched == old insects.hatched
  claim insects.beaks == old insects.beaks and insects.nests == old insects.nests

  insects.move_airborne((edit midge) => {
    if midge.is_tired() { midge.move_on() }
    if is_raining { midge.feel_rain() }
    midge.step(field, seconds)
  })

  for id, midge in insects.air.filter((_, midge) => midge.is_tired()) {
    insects.settle(id, field.patch_at(midge.at))
  }
}
