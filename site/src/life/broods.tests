// Life at the nests: aging, fledging and roosting.
import ../rules/nest { Nest }
import ./field { Field }
import ./meadow { Meadow, bird_in, fill_beak, meadow_of, run_for, set_clock, steps_per_second }

test "every nest ages once a second" {
  var meadow = Meadow(Field(1.8), 1)
  meadow.reins.lead(meadow.horse.at, :trot)
  run_for(edit meadow, 10)
  expect meadow.insects.nests.all(
    home => home.chicks.map(chick => chick.hunger) == [290, 310, 280, 300]
  )
}

test "a chick that leaves its nest flies from the door of that barn to the wires" {
  var meadow = Meadow(Field(1.8), 1), barns = Set<Int>()
  for _ in 0..50 {
    (nests, flown) = (meadow.insects.nests, meadow.fledglings.birds.size)
    run_for(edit meadow, 1)
    var homes = List<Int>()
    for id, home in meadow.insects.nests {
      if home.chicks.size < nests[id].chicks.size { homes.push(id / 36) }
    }

    expect meadow.fledglings.birds[flown..].map(bird => bird.flight.at)
      == homes.map(barn => meadow.field.door(barn))
    for barn in homes { _ = barns.add(barn) }
  }

  expect barns.size == 3

  so_far = meadow.fledglings.birds.size
  run_for(edit meadow, 30)
  expect meadow.fledglings.birds[..so_far].all(bird => bird.is_sitting())
}

test "a parent moves off when its chick fledges, and then feeds the hungriest that's left" {
  // Each chick is one insect from flying, and the first bird is home with three.
  var meadow = meadow_of(Nest(39), 90)
  fill_beak(edit meadow, 0, 3)

  // It hands one over just before the nest ages, or in that very step.
  bird_in(edit meadow, 0).pause = each(0.9, 0.99)
  run_for(edit meadow, 1)
  expect meadow.insects.nests[0].chicks.map(chick => (chick.seat, chick.hunger))
    == [(1, 211), (2, 208), (3, 210)]
  expect meadow.swallows[0].errand == :at_nest(none) and meadow.insects.beaks[0] == 2

  for _ in 0..30 { meadow.step() }
  expect meadow.swallows[0].errand == :at_nest(1) and meadow.insects.beaks[0] == 1
  expect meadow.insects.nests[0].chicks.map(chick => chick.meals) == [1, 0, 0]
}

test "every swallow is home for the night with its catch handed over, and is out again at dawn" {
  var meadow = Meadow(Field(each(0.5, 1.9)), 1)
  set_clock(edit meadow, 500 * steps_per_second)
  run_for(edit meadow, 60)
  expect meadow.swallows.all(bird => bird.errand is :at_nest(_))
  expect meadow.insects.census().in_beaks == 0 and meadow.insects.census().eaten > 1000
  run_for(edit meadow, 50)
  expect meadow.swallows.count(bird => bird.errand is :at_nest(_)) < 40
}
