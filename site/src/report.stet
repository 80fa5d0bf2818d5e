// The figures that the page shows in words.
import ./life/meadow { Beakful, Meadow }
import ./picture/light { Light }
import ./rules/beakful { wanted_load }
import ./rules/colony {
  BarnId, NestId, Parent, SwallowId, barn_count, barn_of, nest_of, nests_per_barn, parents_of,
}
import ./rules/food_chain { Census }
import ./rules/nest { Chick, full_growth }
import ./rules/tally { Score }

pub const barn_names: [Str; barn_count] = ["Red barn", "White barn", "Green barn"]

pub data MeanBeakful { load: F64, meters: Int }
pub data BarnReport { key id: BarnId, beakful: MeanBeakful?, fledged: Int }

// `errands` has what its mother is doing, and then its father.
pub data NestReport { id: NestId, title: Text, brood: Text, errands: List<Text> }

pub data Report {
  step: Int,
  is_dark: Bool,
  census: Census,
  barns: List<BarnReport>,
  nest: NestReport?,
  weather_notice: Text?,
}

pub fn Report.new(meadow: Meadow, watched: NestId?) -> Report {
  barns = List.filled_by(barn_count, id => BarnReport {
    id,
    beakful: mean_of(meadow.latest_beakfuls[id]),
    fledged: meadow.fledglings.raised[id],
  })

  Report {
    step: meadow.steps,
    is_dark: Light(meadow.time_of_day()).zenith.g < 0.17,
    census: meadow.insects.census(),
    barns,
    nest: watched.map(id => NestReport(id, meadow)),
    weather_notice: weather_notice(meadow),
  }
}

fn weather_notice(meadow: Meadow) -> Text? {
  match meadow.weather() {
    :graying => "Rain is coming. Keep the horse moving through fresh grass."
    :rainbow(shower) => describe_score(meadow.tally.score(shower))
    :fair | :rain(_) => none
  }
}

fn describe_score(score: Score) -> Text {
  caught = "The swallows caught {score.caught.with_commas()} in that shower."
  score.best.map(best => "{caught} Your best is {best.with_commas()}.") else caught
}

fn mean_of(beakfuls: [Beakful]) -> MeanBeakful? {
  claim (result is none) == beakfuls.is_empty()

  if beakfuls.is_empty() { return none }
  count = F64(beakfuls.size)
  MeanBeakful {
    load: F64(beakfuls.sum(one => one.load)) / count,
    meters: (beakfuls.sum(one => F64(one.meters)) / count).round().to_int_clamped(),
  }
}

pub fn MeanBeakful.words(self) -> Text { "{@load.to_fixed(1)} a beakful, from {@meters} m" }

fn NestReport.new(id: NestId, meadow: Meadow) -> NestReport {
  NestReport {
    id,
    title: "{barn_names[barn_of(id)]}, nest {id % nests_per_barn + 1}",
    brood: describe_brood(meadow.insects.nests[id].chicks),
    errands: parents_of(id).map(swallow => describe_errand(swallow, meadow)),
  }
}

pub fn NestReport.errand_of(self, parent: Parent) -> Str { @errands[Int(parent)] }

fn describe_brood(chicks: [Chick]) -> Text {
  if chicks.is_empty() { return "New eggs are about to hatch." }
  to_go = chicks.sum(chick => max(full_growth - chick.growth(), 0))
  "{chicks.size.with_noun("chick", "chicks")}, {to_go.with_noun("insect", "insects")} from flying."
}

fn describe_errand(id: SwallowId, meadow: Meadow) -> Text {
  (bird, load) = (meadow.swallows[id], meadow.insects.beaks[id])
  meters = bird.meters_from_home(meadow.field)
  young = if meadow.insects.nests[nest_of(id)].chicks.is_empty() { "eggs" } else { "chicks" }
  match bird.errand {
    :searching | :chasing(_) => "is {meters} m out, has {load} and wants {wanted_load(meters)}"
    :with_horse => "is flying with the horse"
    :homing => "is flying home with {load}"
    :at_nest(some(_)) => "is feeding the hungriest"
    :at_nest(none) if meadow.is_brooding(id) => "is keeping the {young} dry"
    :at_nest(none) => "is sitting at the nest"
  }
}
