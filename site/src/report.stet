// The figures that the page shows in words.
import ./life/meadow { Meadow }
import ./rules/colony { BarnId, barn_count }
import ./rules/food_chain { Census }

pub const barn_names: [Str; barn_count] = ["Red barn", "White barn", "Green barn"]

pub data BarnReport { key id: BarnId, meters_from_horse: Int, usual_load: F64?, fledged: Int }
pub data Report { census: Census, barns: List<BarnReport> }

pub fn Report.new(meadow: Meadow) -> Report {
  barns = List.filled_by(barn_count, id => {
    loads = meadow.latest_loads[id]
    BarnReport {
      id,
      meters_from_horse: (meadow.field.door(id) - meadow.horse.at).length().to_int_clamped(),
      usual_load: if loads.is_empty() { none } else { F64(loads.sum()) / F64(loads.size) },
      fledged: meadow.fledglings.raised[id],
    }
  })

  Report { census: meadow.insects.census(), barns }
}
