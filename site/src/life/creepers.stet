// How trodden grass recovers. Insects creep out of the barnyards and the crowded patches, a patch
// each second, to wherever there are too few.
import random { Rng }
import ../rules/food_chain {
  PatchId, are_neighbors, only_grass_is_rearranged, patch_capacity, patch_count, patches_across,
}
import ./field { Field }
import ./insects { Insects, natural_stocks }

// A bare patch draws all its insects back over this long, however rich or poor it is. That leaves
// the last of them time to cross the whole meadow within three minutes.
const seconds_to_refill = 90

// A patch draws the nearest of this many spare insects, so most don't have far to go.
const candidates_per_draw = 24

// One of the insects that the food chain counts in the patch `at`.
data Creeper { at: PatchId, goal: PatchId }

pub type Creepers { on_their_way: List<Creeper> = [] }

pub fn Creepers.new() -> Creepers { Creepers {} }

// How many insects each patch has, without those that are only passing through.
pub fn Creepers.residents(self, insects: Insects) -> List<Int> {
  var residents = insects.grass.map(stock => Int(stock))
  for creeper in @on_their_way {
    // The horse may have put it up.
    if residents[creeper.at] > 0 { residents[creeper.at] -= 1 }
  }

  residents
}

pub fn Creepers.pass_second(
  edit self,
  edit insects: Insects,
  field: Field,
  second: Int,
  edit rng: Rng,
) {
  claim only_grass_is_rearranged(old insects, insects)

  @on_their_way += @setting_out(insects, field, second, edit rng)
  for edit creeper in @on_their_way { creeper.step(edit insects) }
  @on_their_way.retain(creeper => creeper.at != creeper.goal)
}

// It takes the straightest way that has room.
fn Creeper.step(edit self, edit insects: Insects) {
  if insects.grass[@at] == 0 { @goal = @at }  // The horse has put it up.
  if @at == @goal { return }
  next = neighbors_of(@at)
      .filter(patch => insects.grass[patch] < patch_capacity)
      .min_by(patch => distance_squared(patch, @goal))
    else return
  insects.creep(@at, next)
  @at = next
}

fn neighbors_of(patch: PatchId) -> List<PatchId> {
  claim every neighbor in result { are_neighbors(patch, neighbor) }

  (column, row) = (patch % patches_across, patch / patches_across)
  var neighbors = List<PatchId>()
  for y in max(row - 1, 0)..min(row + 2, patches_across) {
    for x in max(column - 1, 0)..min(column + 2, patches_across) {
      if (x, y) != (column, row) { neighbors.push(y * patches_across + x) }
    }
  }

  neighbors
}

// In patches, since each takes as long to cross whatever its shape.
fn distance_squared(one: PatchId, other: PatchId) -> Int {
  across = one % patches_across - other % patches_across
  down = one / patches_across - other / patches_across
  across * across + down * down
}

fn Creepers.setting_out(
  self,
  insects: Insects,
  field: Field,
  second: Int,
  edit rng: Rng,
) -> List<Creeper> {
  (shares, residents) = (fair_shares(insects, field), @residents(insects))
  var shortages = List.filled_by(patch_count, patch => shares[patch] - residents[patch])

  // A patch is listed in `spare` once for each insect that it has over its share.
  var spare = List<PatchId>(), stocked = List<PatchId>()
  for patch, shortage in shortages {
    for _ in shortage..0 { spare.push(patch) }
    if shortage == 0 and shares[patch] > 0 { stocked.push(patch) }
  }

  for creeper in @on_their_way { shortages[creeper.goal] -= 1 }
  var goals = List
    .filled_by(patch_count, patch => patch)
    .filter(patch => shortages[patch] > 0 and is_turn_of(patch, shares[patch], second))
  rng.shuffle(edit goals)

  var creepers = List<Creeper>()
  for goal in goals {
    if draw_near(goal, edit spare, edit rng) is some(at) {
      creepers.push(Creeper { at, goal })
    } else if shortages[goal] > 1 and draw_near(goal, edit stocked, edit rng) is some(at) {
      // Until enough have hatched to go round, the shortage is spread too thinly to show.
      creepers.push(Creeper { at, goal })
    }
  }

  creepers
}

// A meadow that has changed shape may have more insects than its grass would naturally hold. Those
// are shared out too, or they'd be left in the yards.
fn fair_shares(insects: Insects, field: Field) -> List<Int> {
  stocks = natural_stocks(field)
  extra = max(insects.grass.sum() - stocks.sum(), 0).ceil_div(stocks.count(stock => stock > 0))
  stocks.map(stock => if stock == 0 { 0 } else { stock + extra })
}

// A patch's turns are evenly spaced, and out of step with its neighbors'.
fn is_turn_of(patch: PatchId, share: Int, second: Int) -> Bool {
  (second * share + patch * 37) % seconds_to_refill < share
}

// Takes one of the sources off the list, unless that's empty.
fn draw_near(goal: PatchId, edit sources: List<PatchId>, edit rng: Rng) -> PatchId? {
  nearest = try List
    .filled_by(min(sources.size, candidates_per_draw), _ => rng.below(sources.size))
    .min_by(k => distance_squared(sources[k], goal))
  sources.swap_remove(nearest)
}
