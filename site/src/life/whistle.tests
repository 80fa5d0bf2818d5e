// Who answers a whistle, when, and how they fly with the horse.
import random { Rng }
import shading { direction }
import ../rules/nest { Nest, brood_of }
import ./field { Field }
import ./flight { Flight }
import ./horse { Pace }
import ./meadow {
  Meadow, bird_in, fill_beak, first_caption, is_hunting, meadow_of, put_in_reach, run_for,
  run_until, send_out, step_around_oval, steps_per_second, words_on_signs,
}

const with_the_horse: List<Text> = ["is flying with the horse", "is flying with the horse"]

// The horse trots around the oval, or is held still.
fn step_horse(edit meadow: Meadow, is_trotting: Bool) {
  if is_trotting { step_around_oval(edit meadow) } else { meadow.step() }
}

// Puts the bird 60 m from the horse, somewhere over the meadow, and flying any way at all.
fn send_far_from_horse(edit meadow: Meadow, id: Int, edit rng: Rng) {
  loop {
    (bearing, heading) = rng.float32_pair()
    at = meadow.horse.at + direction(bearing * 7) * 60
    if meadow.field.confine(at, 0) != at { continue }
    edit bird = bird_in(edit meadow, id)
    bird.flight = Flight { at, heading: direction(heading * 7), speed: 14 }
    (bird.errand, bird.pause) = (:searching, 0)
    return
  }
}

test "hunters 60 m off are with the horse in ten seconds, keep their loads, and then hunt again" {
  set_time_limit(5m)
  (is_trotting, seed) = (each(false, true), each(0..20))
  var meadow = meadow_of(Nest(20), 220 + seed), rng = random.new(seed)

  // These are the slowest and the quickest that a bird can be.
  for (id, pace) in [(0, F32(0.88)), (1, 1.12)] { bird_in(edit meadow, id).pace = pace }
  for id in [0, 1] { bird_in(edit meadow, id).pause = 100 }
  for (id, load) in [(0, 2), (1, 1)] { fill_beak(edit meadow, id, load) }
  while meadow.steps < 150 * steps_per_second { step_horse(edit meadow, is_trotting) }
  for id in [0, 1] {
    send_far_from_horse(edit meadow, id, edit rng)
    bird_in(edit meadow, id).seconds_since_catch = 0
  }

  meadow.whistle(0)
  for step in 1..=20 * steps_per_second {
    step_horse(edit meadow, is_trotting)
    expect meadow.insects.beaks[..2] == [2, 1]
    expect meadow.swallows[2..].all(bird => bird.errand != :with_horse)
    expect (first_caption(meadow) == with_the_horse) == (step < 20 * steps_per_second)
    if step < 10 * steps_per_second { continue }
    for bird in meadow.swallows[..2] {
      expect (bird.flight.at - meadow.horse.at).length() < 15 and bird.height < 0.7
    }
  }

  expect meadow.swallows[..2].all(is_hunting)
  expect meadow.swallows[..2].all(bird => bird.seconds_since_catch.is_near(20, 0.01))

  // After 20 seconds with no catch, two insects are worth any flight.
  meadow.step()
  expect meadow.swallows[0].errand == :homing and meadow.swallows[0].had_enough
}

test "a called bird drops its chase, even with the insect in reach" {
  var meadow = meadow_of(Nest(20), 240)
  put_in_reach(edit meadow, 0)
  meadow.whistle(0)
  meadow.step()
  expect meadow.swallows[0].errand == :with_horse and meadow.insects.beaks[0] == 0
}

test "a father who's flying home with five feeds them all, is on the sign, and then comes" {
  var meadow = meadow_of(brood_of([20, 20, 20, 20], hungers: [300, 4000, 100, 1500]), 240)
  send_out(edit meadow, 1, 5, meters: 30)
  meadow.step()
  expect first_caption(meadow)[1] == "is flying home with 5"

  var uncalled = copy meadow
  meadow.whistle(0)
  while meadow.swallows[1].errand != :with_horse {
    expect meadow.swallows[1].errand is :homing | :at_nest(_)
    meadow.step()
    uncalled.step()
  }

  expect meadow.insects.nests[0].chicks.map(chick => chick.meals) == [0, 3, 0, 2]
  expect words_on_signs(meadow) == ["5.0 a beakful, from 30 m", "", ""]
  expect words_on_signs(meadow) == words_on_signs(uncalled)
  run_until(edit meadow, 260)
  expect (meadow.swallows[1].flight.at - meadow.horse.at).length() < 15
  expect first_caption(meadow) == with_the_horse
  meadow.step()  // The whistle came one step after second 240.
  expect is_hunting(meadow.swallows[1])
}

test "both parents come off their eggs, which hatch on time" {
  var meadow = meadow_of(brood_of([]), 257)
  run_until(edit meadow, 260)
  expect first_caption(meadow) == ["is sitting at the nest", "is sitting at the nest"]
  meadow.whistle(0)
  for step in 260 * 60 + 1..=280 * 60 {
    meadow.step()
    expect (first_caption(meadow) == with_the_horse) == (step < 280 * 60)
    expect meadow.insects.nests[0].chicks.size == if step < 269 * 60 { 0 } else { 4 }
  }
}

test "a parent that's home with food for eggs waits to hand it over, and then comes" {
  var meadow = meadow_of(brood_of([]), 257)
  fill_beak(edit meadow, 1, 2)
  meadow.whistle(0)
  run_until(edit meadow, 269)
  expect first_caption(meadow) == ["is flying with the horse", "is sitting at the nest"]
  run_until(edit meadow, 271)
  expect first_caption(meadow) == with_the_horse and meadow.insects.nests[0].eaten == 2
}

test "a parent that's still dozing after sunrise comes out at once" {
  var meadow = meadow_of(Nest(20), 600)
  for id in [0, 1] { bird_in(edit meadow, id).pause = 8 }
  meadow.whistle(0)
  meadow.step()
  expect first_caption(meadow) == with_the_horse
}

test "roosting time ends a call, and a whistle in the night calls nobody, even at dawn" {
  var meadow = meadow_of(Nest(20), 510)
  run_until(edit meadow, 520)
  meadow.whistle(0)
  for step in 520 * 60 + 1..=532 * 60 {
    meadow.step()
    expect (first_caption(meadow) == with_the_horse) == (step < 532 * 60)
  }

  meadow.step()
  expect first_caption(meadow) == ["is flying home with 0", "is flying home with 0"]

  run_until(edit meadow, 570)
  var uncalled = copy meadow
  for second in 570..615 {
    if second is 570 | 595 { meadow.whistle(0) }
    run_for(edit meadow, 1)
    run_for(edit uncalled, 1)
    expect meadow.swallows == uncalled.swallows
    if second < 599 {
      expect meadow.swallows[..2].all(bird => bird.errand is :at_nest(_))
    }
  }

  expect meadow.swallows[..2].all(is_hunting)
}

test "a brooding mother stays through a whistle, and comes if it's still on when the rain stops" {
  (home, young) = each((brood_of([]), "eggs"), (Nest(10), "chicks"))
  var meadow = meadow_of(home, 200)
  meadow.whistle(0)
  run_until(edit meadow, 209)
  expect first_caption(meadow) == ["is keeping the {young} dry", "is flying with the horse"]
  run_until(edit meadow, 210)
  expect first_caption(meadow) == with_the_horse
}

test "when the rain begins, a mother leaves the horse if her young need her, whistle as you may" {
  (growth, hers) = each((15, "is keeping the chicks dry"), (16, "is flying with the horse"))
  var meadow = meadow_of(Nest(growth), 140)
  for second in 140..165 {
    meadow.whistle(0)
    run_for(edit meadow, 1)
    if second < 149 { expect first_caption(meadow) == with_the_horse }
  }

  expect first_caption(meadow) == [hers, "is flying with the horse"]
}

test "in a real ride, a called bird flies as any other must, and catches nothing" {
  set_time_limit(2m)
  var meadow = Meadow(Field(each(0.6, 1.94, 4.85)), each(1, 2)), steps_with_horse = 0
  for step in 0..140 * steps_per_second {
    if step % 700 == 0 { meadow.whistle(step / 1400 * 17) }
    if step % 500 == 0 {
      pace: Pace = if step % 1000 == 0 { :canter } else { :trot }
      meadow.reins.lead(meadow.field.middle_of(step % 4096), pace)
    }

    (birds, beaks) = (meadow.swallows, meadow.insects.beaks)
    meadow.step()
    for id, after in meadow.swallows {
      before = birds[id]
      if before.errand != :with_horse and after.errand != :with_horse { continue }
      steps_with_horse += 1
      expect meadow.insects.beaks[id] == beaks[id]
      if before.errand is :at_nest(_) {
        expect after.flight.at == after.home(meadow.field)
        continue
      }

      flown = (after.flight.at - before.flight.at).length()
      turned = before.flight.heading.cross(after.flight.heading).abs()
      expect 0.05 < flown < 16.01 * after.pace / 60
      expect turned * after.flight.speed.powi(2) / 32 < flown * 1.001
    }
  }

  expect steps_with_horse > 150 * steps_per_second
}
