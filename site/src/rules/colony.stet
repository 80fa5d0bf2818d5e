// Who lives where. Each barn has the same number of nests, and each nest has a pair of swallows.

pub const barn_count = 3
pub const nests_per_barn = 36
pub const nest_count = barn_count * nests_per_barn
pub const swallow_count = nest_count * 2

pub type BarnId = Int where 0 <= it < barn_count
pub type NestId = Int where 0 <= it < nest_count
pub type SwallowId = Int where 0 <= it < swallow_count

pub fn parents_of(nest: NestId) -> [SwallowId; 2] { [nest * 2, nest * 2 + 1] }

pub fn nest_of(swallow: SwallowId) -> NestId {
  claim every nest: NestId { (nest == result) == parents_of(nest).has(swallow) }

  swallow / 2
}

// She's the first of the two.
pub fn is_mother(swallow: SwallowId) -> Bool {
  claim result == (swallow == parents_of(nest_of(swallow))[0])

  swallow % 2 == 0
}

pub fn barn_of(nest: NestId) -> BarnId { nest / nests_per_barn }
