// Where every insect is. Other modules can only move one through these methods, so none is ever
// lost or counted twice, whatever the horse and the swallows do.
import ./colony { NestId, SwallowId, nest_count, nest_of, swallow_count }
import ./nest { Nest, Seat, has_aged, hungriest_was_fed }

pub const patches_across = 64
pub const patch_count = patches_across * patches_across
pub const patch_capacity = 20
pub const beak_capacity = 12

pub type PatchId = Int where 0 <= it < patch_count
pub type Stock = Int where 0 <= it <= patch_capacity
pub type Load = Int where 0 <= it <= beak_capacity

// An insect gets a new id each time that it takes off.
pub type InsectId = Int

// Insects are only counted, except in the air, where each has a Body that says where it is.
pub type FoodChain<Body> {
  pub readonly hatched: Int,
  pub readonly grass: List<Stock>,
  pub readonly air: Map<InsectId, Body>,
  pub readonly beaks: List<Load>,
  pub readonly nests: List<Nest>,
  next_id: InsectId = 0,
} where grass.size == patch_count and beaks.size == swallow_count and nests.size == nest_count
  // Every insect is in the grass, in the air, in a beak or eaten.
  claim @hatched == @grass.sum() + @air.size + @beaks.sum() + @nests.sum(home => home.eaten)
  claim every id, _ in @air { id < @next_id }

pub data Census { in_grass: Int = 0, in_air: Int = 0, in_beaks: Int = 0, eaten: Int = 0 }

// Whether two lists are the same everywhere but at one position.
pub spec fn same_except<T>(before: [T], after: [T], changed: Int) -> Bool {
  after.size == before.size
    and every other in 0..before.size { other == changed or identical(after[other], before[other]) }
}

// Whether the same insects are in the same places, apart from one.
pub spec fn same_air_except<Body>(
  before: Map<InsectId, Body>,
  after: Map<InsectId, Body>,
  changed: InsectId,
) -> Bool {
  every other: InsectId {
    other == changed or identical(after.get(other), before.get(other))
  }
}

pub fn FoodChain.new<Body>(take grass: List<Stock>, take nests: List<Nest>) -> FoodChain<Body> {
  require grass.size == patch_count and nests.size == nest_count
  claim result.grass == grass and result.nests == nests
  claim result.air.is_empty() and every load in result.beaks { load == 0 }

  hatched = grass.sum() + nests.sum(home => home.eaten)
  FoodChain { hatched, grass, air: Map(), beaks: List.filled(swallow_count, 0), nests }
}

pub fn FoodChain.census<Body>(self) -> Census {
  claim result.in_grass + result.in_air + result.in_beaks + result.eaten == @hatched
  claim result.in_grass == @grass.sum() and result.in_air == @air.size
  claim result.in_beaks == @beaks.sum()

  Census {
    in_grass: @grass.sum(),
    in_air: @air.size,
    in_beaks: @beaks.sum(),
    eaten: @nests.sum(home => home.eaten),
  }
}

// ## Through the grass

// Whether two patches share a side or a corner.
pub spec fn are_neighbors(one: PatchId, other: PatchId) -> Bool {
  one != other
    and -1 <= one % patches_across - other % patches_across <= 1
    and -1 <= one / patches_across - other / patches_across <= 1
}

// Moves one insect next door, if there's one to move and there's room for it.
pub fn FoodChain.creep<Body>(edit self, from: PatchId, to: PatchId) {
  proved require are_neighbors(from, to)
  spec crept = if old @grass[from] > 0 and old @grass[to] < patch_capacity { 1 } else { 0 }
  claim @grass[from] == old @grass[from] - crept and @grass[to] == old @grass[to] + crept
  claim every other, stock in @grass {
    other == from or other == to or stock == (old @grass)[other]
  }

  // Creeping makes and loses none, and changes nothing in the air, a beak or a nest.
  claim only_grass_is_rearranged(old self, self)

  if @grass[from] == 0 or @grass[to] == patch_capacity { return }
  @grass[from] -= 1
  @grass[to] += 1
}

pub spec fn only_grass_is_rearranged<Body>(
  before: FoodChain<Body>,
  after: FoodChain<Body>,
) -> Bool {
  after.grass.sum() == before.grass.sum()
    and after.hatched == before.hatched
    and identical(after.air, before.air)
    and after.beaks == before.beaks
    and after.nests == before.nests
}

// ## From the grass to the air, and back

// This is the only way that an insect comes into the world.
pub fn FoodChain.hatch<Body>(edit self, patch: PatchId) {
  claim @grass[patch] == min(old @grass[patch] + 1, patch_capacity)
  claim @hatched - old @hatched == @grass[patch] - old @grass[patch]
  claim same_except(old @grass, @grass, patch) and identical(@air, old @air)
  claim @beaks == old @beaks and @nests == old @nests

  if @grass[patch] == patch_capacity { return }
  @grass[patch] += 1
  @hatched += 1
}

// Puts up one insect, if the patch has any.
pub fn FoodChain.flush<Body>(edit self, patch: PatchId, take body: Body) {
  spec flushed = min(old @grass[patch], 1)
  claim @hatched == old @hatched
  claim @grass[patch] == old @grass[patch] - flushed and @air.size == old @air.size + flushed
  claim same_except(old @grass, @grass, patch)
  claim every id, _ in old @air { identical(@air.get(id), (old @air).get(id)) }
  claim @beaks == old @beaks and @nests == old @nests

  if @grass[patch] == 0 { return }
  @grass[patch] -= 1
  @air[@next_id] = body
  @next_id += 1
}

pub fn FoodChain.move_airborne<Body>(edit self, move: fn(edit Body)) {
  claim @hatched == old @hatched and @air.size == old @air.size
  claim @grass == old @grass and @beaks == old @beaks and @nests == old @nests

  for _, edit body in @air { move(edit body) }
}

// An insect that finds a patch full stays in the air.
pub fn FoodChain.settle<Body>(edit self, insect: InsectId, patch: PatchId) {
  spec settled = if old @air.has(insect) and old @grass[patch] < patch_capacity { 1 } else { 0 }
  claim @hatched == old @hatched
  claim @grass[patch] == old @grass[patch] + settled and @air.size == old @air.size - settled
  claim same_except(old @grass, @grass, patch) and same_air_except(old @air, @air, insect)
  claim @beaks == old @beaks and @nests == old @nests

  if @grass[patch] == patch_capacity or @air.swap_remove(insect) is none { return }
  @grass[patch] += 1
}

// ## From the air to a chick

// Returns false if the beak is full, or if the insect has landed or been caught already.
pub fn FoodChain.snap_up<Body>(edit self, swallow: SwallowId, insect: InsectId) -> Bool {
  claim @hatched == old @hatched
  claim result == (old @air.has(insect) and old @beaks[swallow] < beak_capacity)
  claim if result {
    @beaks[swallow] == old @beaks[swallow] + 1 and not @air.has(insect)
  }

  claim if not result { @beaks == old @beaks and @air.size == old @air.size }

  // No other insect moves, so no bird gains or loses by another's catch.
  claim same_except(old @beaks, @beaks, swallow) and same_air_except(old @air, @air, insect)
  claim @grass == old @grass and @nests == old @nests

  if @beaks[swallow] == beak_capacity or @air.swap_remove(insect) is none { return false }
  @beaks[swallow] += 1
  true
}

// Hands over one insect, and returns the seat of the chick that got it. A swallow whose nest has
// only eggs keeps what it's carrying.
pub fn FoodChain.deliver<Body>(edit self, swallow: SwallowId) -> Seat? {
  spec own = nest_of(swallow)
  claim @hatched == old @hatched
  claim (result is none) == (old @beaks[swallow] == 0 or (old @nests)[own].chicks.is_empty())
  claim if result is none { @beaks == old @beaks and @nests == old @nests }

  // Each delivered insect goes to the hungriest chick in that bird's own nest.
  claim if result is some(seat) {
    @beaks[swallow] == old @beaks[swallow] - 1
      and @nests[own].eaten == (old @nests)[own].eaten + 1
      and hungriest_was_fed((old @nests)[own].chicks, @nests[own].chicks, seat)
  }

  // No bird feeds a stranger's chicks, or gives away what another bird caught.
  claim same_except(old @nests, @nests, own) and same_except(old @beaks, @beaks, swallow)
  claim @grass == old @grass and identical(@air, old @air)

  home = nest_of(swallow)
  if @beaks[swallow] == 0 or @nests[home].chicks.is_empty() { return none }
  @beaks[swallow] -= 1
  @nests[home].feed()
}

// Moves a nest on by a second, and returns whether a chick left it.
pub fn FoodChain.age_nest<Body>(edit self, id: NestId) -> Bool {
  claim @hatched == old @hatched and @nests[id].eaten == old @nests[id].eaten

  // A chick only leaves when it's full-grown, and then the caller is told.
  claim result == (old @nests)[id].has_a_grown_chick()
  claim has_aged((old @nests)[id], @nests[id])
  claim same_except(old @nests, @nests, id)
  claim @grass == old @grass and identical(@air, old @air) and @beaks == old @beaks

  @nests[id].pass_second()
  @nests[id].fledge()
}
