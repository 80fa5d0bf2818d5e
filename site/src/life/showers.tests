// What rain does to the insects, the hunters and the mothers, and how its catches are tallied.
import ../report { Report }
import ../rules/nest { Nest, brood_of }
import ./creepers { expect_recovered }
import ./field { Field }
import ./meadow {
  Meadow, bird_in, fill_beak, first_caption, hold_still, is_hunting, meadow_of, put_in_reach,
  run_for, run_until, send_out, set_clock, stand_for, step_around_oval, steps_per_second,
  words_on_signs,
}

// ## Insects and hunters

test "20 seconds into a shower, a horse that's held still has under 50 insects in the air" {
  set_time_limit(2m)
  var meadow = Meadow(Field(1.94), each(1..=6))
  is_led = each(true, false)
  while not meadow.is_raining() {
    if is_led { step_around_oval(edit meadow) } else { meadow.step() }
  }

  expect meadow.insects.air.size > 1000
  stand_for(edit meadow, 20)
  census = meadow.insects.census()
  expect census.in_air < 50
  expect census.in_grass + census.in_air + census.in_beaks + census.eaten == meadow.insects.hatched
}

test "three minutes' rest undoes a ride through a shower" {
  set_time_limit(2m)
  var meadow = Meadow(Field(1.94), 1)
  for _ in 0..each(90, 120) * steps_per_second { step_around_oval(edit meadow) }
  stand_for(edit meadow, 180)
  expect_recovered(meadow.insects, meadow.creepers, meadow.field)
}

test "in a shower's last 50 seconds, over half of the catches are within 12 m of a trotting horse" {
  set_time_limit(5m)
  (aspect, is_led) = each((1.94, true), (1.94, false), (0.6, false), (4.85, false))
  var meadow = Meadow(Field(F32(aspect)), each(1..=3)), near = 0, far = 0, trotted: F32 = 0
  for step in 1..120 * steps_per_second {
    beaks = meadow.insects.beaks
    if is_led { step_around_oval(edit meadow) } else { meadow.step() }
    if step < 70 * steps_per_second { continue }
    trotted += meadow.horse.speed / 60
    for id, bird in meadow.swallows {
      if meadow.insects.beaks[id] <= beaks[id] { continue }
      if (bird.flight.at - meadow.horse.at).length() <= 12 { near += 1 } else { far += 1 }
    }
  }

  expect 300 < trotted < 375 and near > far and near > 500
}

test "in the rain, the hunters keep up with the horse and skim the grass, and rise again after it" {
  var meadow = Meadow(Field(1.94), 1)
  for (second, is_wet) in [(140, false), (170, true), (190, true), (209, true), (230, false)] {
    run_until(edit meadow, second)
    hunters = meadow.swallows.filter(is_hunting)
    expect (hunters.count(bird => bird.height < 0.9) > hunters.size / 2) == is_wet
    if is_wet {
      beside = hunters.count(bird => (bird.flight.at - meadow.horse.at).length() < 20)
      expect beside > hunters.size / 2
    }
  }
}

// ## Mothers

test "rain brings a mother home with three insects, to feed and brood, while her mate hunts on" {
  var meadow = meadow_of(brood_of([10, 11, 11, 12], hungers: [300, 2000, 100, 900]), 150)
  for id in [0, 1] { send_out(edit meadow, id, 3) }
  meadow.step()
  expect meadow.swallows[0].errand == :homing and is_hunting(meadow.swallows[1])

  // He's kept from looking around again, since he'd soon give up with nothing to catch.
  bird_in(edit meadow, 1).pause = 12
  run_for(edit meadow, 11)
  expect words_on_signs(meadow) == ["", "", ""]
  expect meadow.insects.nests[0].chicks.map(chick => chick.meals) == [0, 2, 0, 1]
  expect first_caption(meadow)[0] == "is keeping the chicks dry"
  expect is_hunting(meadow.swallows[1]) and meadow.insects.beaks[..2] == [0, 3]

  // He still feeds them, and then goes out again.
  run_until(edit meadow, 209)
  expect meadow.insects.nests[0].eaten == 6 and is_hunting(meadow.swallows[1])
  expect meadow.is_brooding(0)
  run_until(edit meadow, 211)
  expect is_hunting(meadow.swallows[0])
}

test "a mother's beakful goes on the sign if it was worth the flight anyway" {
  (load, words) = each((7, ""), (8, "8.0 a beakful, from 60 m"))
  var meadow = meadow_of(brood_of([10, 11, 11, 12]), 150)
  send_out(edit meadow, 0, load)
  run_for(edit meadow, 14)
  expect meadow.insects.nests[0].eaten == load and words_on_signs(meadow) == [words, "", ""]
}

test "a mother who has turned for home goes all the way, though the rain stops" {
  var meadow = meadow_of(Nest(10), 209)
  send_out(edit meadow, 0, each(0, 3))
  meadow.step()
  while meadow.swallows[0].errand == :homing { meadow.step() }
  expect meadow.swallows[0].errand is :at_nest(_) and not meadow.is_raining()
}

test "a mother goes out in the rain once the father has fed her last unfeathered chick" {
  var meadow = meadow_of(brood_of([15, 16, 17, 17], hungers: [900, 200, 200, 200]), 150)
  fill_beak(edit meadow, 1, 1)
  bird_in(edit meadow, 1).pause = 10
  run_for(edit meadow, 9)
  expect meadow.is_brooding(0)
  run_for(edit meadow, 2)
  expect meadow.insects.nests[0].chicks.map(chick => chick.growth()) == [16, 16, 17, 17]
  expect is_hunting(meadow.swallows[0]) and meadow.is_raining() and meadow.is_brooding(2)
}

test "a mother whose chicks are all feathered doesn't come home early" {
  var meadow = meadow_of(Nest(16), 150)
  send_out(edit meadow, 0, 3)
  run_for(edit meadow, 3)
  expect is_hunting(meadow.swallows[0])
}

test "when eggs hatch in the rain, he goes out and she stays" {
  var meadow = meadow_of(brood_of([]), 150)
  run_for(edit meadow, 11)
  expect first_caption(meadow) == ["is keeping the eggs dry", "is sitting at the nest"]
  run_for(edit meadow, 2)
  expect first_caption(meadow)[0] == "is keeping the chicks dry" and is_hunting(meadow.swallows[1])
}

test "a skip lands in the rain at once, and another lets the brooding mothers out" {
  var meadow = Meadow(Field(1.94), 1)
  run_until(edit meadow, 120)
  before = meadow.insects
  meadow.skip_a_minute()
  expect meadow.is_raining() and meadow.insects == before

  run_until(edit meadow, 185)
  brooders = meadow.swallows.filter(bird => meadow.is_brooding(bird.id))
  meadow.skip_a_minute()
  expect meadow.weather() == :fair and brooders.size > 10
  expect brooders.all(bird => not meadow.is_brooding(bird.id))

  // Those with eggs sit on, as they do in any weather.
  run_for(edit meadow, 1)
  with_chicks = brooders.filter(bird => not before.nests[bird.id / 2].chicks.is_empty())
  expect with_chicks.size > 10
  expect with_chicks.all(bird => meadow.swallows[bird.id].errand is not :at_nest(_))
}

// Half a minute is twice what it takes to fly the longest meadow from end to end.
test "in a real shower, no mother leaves young that need her, or is long in getting to them" {
  set_time_limit(2m)
  var meadow = Meadow(Field(each(0.6, 1.94, 4.85)), each(1, 2)), steps_away = List.filled(108, 0)
  run_until(edit meadow, 150)
  while meadow.is_raining() {
    (birds, nests) = (meadow.swallows, meadow.insects.nests)
    meadow.step()
    for id, home in nests {
      if not home.chicks.is_empty() and home.chicks.all(chick => chick.growth() >= 16) { continue }
      if meadow.swallows[id * 2].errand is :at_nest(_) or not meadow.is_raining() { continue }
      steps_away[id] += 1
      expect birds[id * 2].errand is not :at_nest(_) and steps_away[id] < 30 * steps_per_second
    }
  }

  expect steps_away.count(steps => steps > 0) > 20
}

// ## The tally

fn notice(meadow: Meadow) -> Text? { Report(meadow, none).weather_notice }

// Takes a step, in which the bird catches an insect.
fn catch_one(edit meadow: Meadow, id: Int) {
  put_in_reach(edit meadow, id)
  meadow.step()
  expect meadow.insects.beaks[id] == 1
}

test "the tally counts what's caught while it rains, whenever it's delivered" {
  (step, counted) = each((150 * 60 - 1, 0), (150 * 60, 1), (210 * 60 - 1, 1), (210 * 60, 0))
  var meadow = meadow_of(Nest(20), 90)
  set_clock(edit meadow, step - 1)
  catch_one(edit meadow, 1)
  bird_in(edit meadow, 1).errand = :homing
  run_until(edit meadow, 229)
  expect meadow.insects.nests[0].eaten == 1
  expect notice(meadow) == "The swallows caught {counted} in that shower."
}

test "each shower's tally agrees with a count of the beaks, and only shows under its rainbow" {
  set_time_limit(2m)
  var meadow = Meadow(Field(1.94), 1), caught = [0, 0, 0]
  for second in 90..840 {
    // The second shower finds the horse standing for half of its minute.
    if second == 390 { hold_still(edit meadow) }
    if second == 420 { meadow.reins.let_go() }
    words = caught.map(count => "The swallows caught {count.with_commas()} in that shower.")
    expect notice(meadow) == match second {
      140..=149 | 350..=359 | 740..=749 =>
        some("Rain is coming. Keep the horse moving through fresh grass.")
      210..=229 => words[0]
      420..=439 => "{words[1]} Your best is {caught[0].with_commas()}."
      810..=829 => words[2]
        + (if caught[0] > caught[2] { " Your best is {caught[0].with_commas()}." } else { "" })
      else => none
    }

    for step in second * 60 + 1..=second * 60 + 60 {
      beaks = meadow.insects.beaks
      meadow.step()
      shower =
        [150, 360, 750].find_where(start => start * 60 <= step < (start + 60) * 60) else continue
      for id, load in meadow.insects.beaks { caught[shower] += max(load - beaks[id], 0) }
    }
  }

  expect caught.all(count => count > 500)
}

test "a shower that's skipped has no catches, and one that's cut short can still be the best" {
  var meadow = meadow_of(Nest(20), 185)
  catch_one(edit meadow, 1)
  meadow.skip_a_minute()
  expect notice(meadow) is none
  for _ in 0..3 { meadow.skip_a_minute() }
  expect notice(meadow) == "The swallows caught 0 in that shower. Your best is 1."
}
