import ../rules/colony { nest_count }
import ../rules/food_chain { FoodChain, Stock, patch_capacity }
import ../rules/nest { Nest }
import ./horse { Horse }

fn with_grass(grass: [Stock]) -> Insects { FoodChain.new(grass, List.filled(nest_count, Nest(0))) }

test "a second of creeping changes none of the four counts" {
  field = Field(1.8)
  var rng = random.new(1), creepers = Creepers()
  var chain = insects.new(Field(0.5), edit rng)
  insects.kick_up(
    edit chain,
    field,
    Horse { at: field.size / 2, speed: 14 },
    edit rng,
    is_raining: false,
  )
  for id in chain.air.keys()[..3] { expect chain.snap_up(0, id) }
  expect chain.deliver(0) is not none

  before = chain
  creepers.pass_second(edit chain, field, 0, edit rng)
  expect chain.grass != before.grass and chain.census() == before.census()
}

test "a spare insect creeps to a gap a patch at a time, and is no resident on the way" {
  field = Field(1.8)
  usual = natural_stocks(field)
  var grass = copy usual
  grass[0] += 1
  grass[40] -= 1
  var chain = with_grass(grass), rng = random.new(1), creepers = Creepers(), places = List<Int>()
  for second in 0..60 {
    creepers.pass_second(edit chain, field, second, edit rng)
    for patch in 1..patch_count {
      if chain.grass[patch] > usual[patch] { places.push(patch) }
    }

    expect creepers.residents(chain)[1..40] == usual[1..40].map(stock => Int(stock))
  }

  expect places == List.filled_by(39, k => k + 1) and chain.grass == usual
}

// No ride leaves things as bad as this, with some eaten and the rest all packed at one end.
test "even a meadow that's half bare recovers in three minutes" (shape: u8, eaten: u8, seed: u8) {
  set_time_limit(5m)
  field = Field(0.4 + F32(shape) / 30)
  usual = natural_stocks(field)
  alive = usual.sum() - Int(eaten) * 20
  var chain = with_grass(
    List.filled_by(
      patch_count,
      patch => Stock((alive - patch * patch_capacity).clamp(0, patch_capacity)),
    )
  )
  var rng = random.new(seed), creepers = Creepers()
  for second in 0..180 {
    insects.hatch_for_a_second(edit chain, field, edit rng)
    creepers.pass_second(edit chain, field, second, edit rng)
  }

  expect_recovered(chain, creepers, field)
}

// A patch that's one insect short doesn't look trodden.
pub fn expect_recovered(chain: Insects, creepers: Creepers, field: Field) {
  var in_yards = 0
  for patch, residents in creepers.residents(chain) {
    if [0, 1, 2].any(barn => (field.middle_of(patch) - field.yard(barn)).length() < 8.5) {
      in_yards += chain.grass[patch]
    } else {
      expect residents >= insects.natural_stock(field, patch) - 1
    }
  }

  expect in_yards * 100 < chain.hatched - chain.census().eaten
}
