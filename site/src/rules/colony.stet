// Who lives where. Each barn has the same number of nests, and each nest has a pair of swallows.

pub const barn_count = 3
pub const nests_per_barn = 36
pub const nest_count = barn_count * nests_per_barn
pub const swallow_count = nest_count * 2

pub type BarnId = Int where 0 <= it < barn_count
pub type NestId = Int where 0 <= it < nest_count
pub type SwallowId = Int where 0 <= it < swallow_count

// Where the two are side by side, she's usually on the left, which is -1, and he's on the right.
pub table Parent | side: F32 {
  mother         | -1
  father         | 1
}

// Hers comes first.
pub fn parents_of(nest: NestId) -> [SwallowId; 2] { [nest * 2, nest * 2 + 1] }

pub fn Parent.id_in(self, nest: NestId) -> SwallowId { parents_of(nest)[Int(self)] }

pub fn nest_of(swallow: SwallowId) -> NestId {
  claim every nest: NestId { (nest == result) == parents_of(nest).has(swallow) }

  swallow / 2
}

pub fn role_of(swallow: SwallowId) -> Parent {
  claim (result == :mother) == (swallow == parents_of(nest_of(swallow))[0])
  claim result.id_in(nest_of(swallow)) == swallow

  if swallow % 2 == 0 { :mother } else { :father }
}

pub fn barn_of(nest: NestId) -> BarnId { nest / nests_per_barn }
