import ./life/field { Field }
import ./life/meadow { steps_per_second }

expect describe_brood(nest.Nest(30).chicks) == "4 chicks, 40 insects from flying."
expect describe_brood([Chick { seat: 2, meals: 39 }]) == "1 chick, 1 insect from flying."
expect describe_brood([]) == "New eggs are about to hatch."

// The tally comes from watching the birds and the nests, and not from the meadow's own records.
test "each barn's sign agrees with a tally of its beakfuls and its fledglings" {
  set_time_limit(2m)
  var meadow = Meadow(Field(1.8), each(1..=3))
  var loads = List.filled(3, List<(Int, F64)>()), fledged = [0, 0, 0]
  var turned_at = List.filled(216, 0.0), have_differed = false, came_empty = 0
  var was_worth_it = List.filled(216, false), cut_short = Set<Bool>()
  for _ in 0..120 * steps_per_second {
    (birds, nests) = (meadow.swallows, meadow.insects.nests)
    meadow.step()
    for id, bird in meadow.swallows {
      if birds[id].errand is not :homing and bird.errand is :homing {
        turned_at[id] = F64((bird.flight.at - meadow.field.door(id / 72)).length())
        (meters, held) = (turned_at[id].to_int_clamped(), meadow.insects.beaks[id])
        was_worth_it[id] = held >= min(2 + meters / 9, 12)
          or held * bird.seconds_since_catch.to_int_clamped() >= min(8 + meters / 2, 40)
      }

      has_arrived = birds[id].errand is not :at_nest(_) and bird.errand is :at_nest(_)
      load = meadow.insects.beaks[id]
      if has_arrived and was_worth_it[id] { loads[id / 72].push((load, turned_at[id])) }
      if has_arrived and load > 0 and not was_worth_it[id] {
        _ = cut_short.add(meadow.is_raining())
      }

      if has_arrived and load == 0 { came_empty += 1 }
    }

    for id, home in meadow.insects.nests {
      fledged[id / 36] += max(nests[id].chicks.size - home.chicks.size, 0)
    }

    if Set.of(fledged).size == 3 { have_differed = true }
    for barn, sign in Report(meadow, none).barns {
      latest = loads[barn][max(loads[barn].size - 16, 0)..]
      expect sign.id == barn and sign.fledged == fledged[barn]
      expect (sign.beakful is none) == latest.is_empty()
      mean = sign.beakful else continue
      expect mean.load == F64(latest.sum(trip => trip.0)) / F64(latest.size)
      expect F64(mean.meters) == (latest.sum(trip => trip.1) / F64(latest.size)).round()
    }

    // The barns move while some birds are on their way home.
    if meadow.steps == 20 * steps_per_second { meadow.reshape(Field(1.2)) }

    // The ride goes on through some rain, and ends at dusk, when some birds come home with nothing.
    if meadow.steps == 30 * steps_per_second { meadow.skip_a_minute() }
    if meadow.steps == 110 * steps_per_second {
      for _ in 0..5 { meadow.skip_a_minute() }
    }
  }

  // Two signs that were swapped would have shown.
  expect have_differed and loads.all(all => all.size > 16) and came_empty > 0
  expect cut_short.size == 2  // Some were cut short by rain, and some by dusk.
}

test "each nest's caption is about its own barn, brood and parents" {
  var meadow = Meadow(Field(1.8), 1), errands = Set<Text>()

  // At first some parents have yet to leave, and later some are back with food.
  for seconds in [2, 18] {
    for _ in 0..seconds * steps_per_second { meadow.step() }
    for id in 0..108 {
      caption = Report(meadow, id).nest else panic("it has no caption")
      expect caption.title == "{["Red", "White", "Green"][id / 36]} barn, nest {id % 36 + 1}"
      expect caption.brood == describe_brood(meadow.insects.nests[id].chicks)
      for parent in 0..2 {
        (bird, load) = (meadow.swallows[id * 2 + parent], meadow.insects.beaks[id * 2 + parent])
        meters = (bird.flight.at - meadow.field.door(id / 36)).length().to_int_clamped()
        (errand, words) = match bird.errand {
          :searching | :chasing(_) =>
            ("hunting", "{meters} m out, has {load} and wants {min(2 + meters / 9, 12)}")
          :with_horse => panic("nobody has whistled")
          :homing => ("homing", "flying home with {load}")
          :at_nest(some(_)) => ("feeding", "feeding the hungriest")
          :at_nest(none) => ("sitting", "sitting at the nest")
        }

        expect caption.errands[parent] == "is {words}"
        _ = errands.add(errand)
      }
    }
  }

  expect errands.size == 4
}

test "the page's words are only set for the dark at night" {
  var meadow = Meadow(Field(1.8), 1)
  for second in [90, 150, 210, 270, 330, 390, 450, 510, 570, 30] {
    expect Report(meadow, none).is_dark == (second == 570)
    meadow.skip_a_minute()
  }
}

test "a sign whose distance is much longer than another's shows a bigger beakful too" {
  set_time_limit(2m)
  var meadow = Meadow(Field(1.94), 1), comparisons = 0

  // Neither the day's showers nor its dusk may spoil the figures.
  for _ in 0..510 {
    for _ in 0..steps_per_second { meadow.step() }
    signs = Report(meadow, none).barns.filter_map(sign => sign.beakful)
    for near in signs {
      for far in signs.filter(sign => sign.meters >= near.meters + 18) {
        expect far.load > near.load
        comparisons += 1
      }
    }
  }

  expect comparisons > 500
}

fn words_after(showers: [Int]) -> Text {
  var visit = tally.Tally()
  for shower, caught in showers {
    for part in [caught / 3, caught - caught / 3] { visit.count(shower, part) }
  }

  describe_score(visit.score(showers.size - 1))
}

test words_after {
  [1412]               => "The swallows caught 1,412 in that shower."
  [1412, 900]          => "The swallows caught 900 in that shower. Your best is 1,412."
  [1412, 900, 1650]    => "The swallows caught 1,650 in that shower."
  [1412, 1650, 900, 0] => "The swallows caught 0 in that shower. Your best is 1,650."
  [1412, 1412]         => "The swallows caught 1,412 in that shower."
}
