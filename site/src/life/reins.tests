import ../rules/colony { nest_count }
import ../rules/nest { Nest }

test "left to herself, the rider mostly makes for the half of the meadow that has insects" {
  (field, is_far_half) = (Field(1.8), each(true, false))
  grass: List<food_chain.Stock> = List.filled_by(
    patch_count,
    patch => if (patch < patch_count / 2) == is_far_half { 15 } else { 0 },
  )
  chain: Insects = food_chain.FoodChain.new(grass, List.filled(nest_count, Nest(0)))
  horse = Horse { at: field.size / 2 }
  var rng = random.new(1), fresh = 0
  for _ in 0..200 {
    var reins = Reins(horse.at)
    reins.step(horse, field, chain, edit rng, 1.0 / 60.0)
    if (reins.goal.y < horse.at.y) == is_far_half { fresh += 1 }
  }

  expect fresh > 170
}
