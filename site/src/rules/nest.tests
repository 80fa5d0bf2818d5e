fn nest_with(hungers: [Size]) -> Nest {
  Nest { chicks: List.filled_by(hungers.size, seat => Chick { seat, hunger: hungers[seat] }) }
}

test "a beakful is shared out one insect at a time, to whoever is hungriest by then" {
  var nest = nest_with([30, 100, 10, 40])
  expect List.filled_by(4, _ => nest.feed()) == [1, 1, 3, 0]
  expect nest.chicks.map(chick => chick.meals) == [1, 2, 0, 1]
}

test "chicks that are equally hungry each get a turn" {
  var nest = nest_with([50, 50, 50, 50])
  expect List.filled_by(4, _ => nest.feed()) == [0, 1, 2, 3]
}

test "a whole brood fledges, whether food is plentiful or scarce" {
  seconds_between_meals = each(1, 40)
  var nest = Nest(0), fledged = 0
  for _ in 0..brood_size * full_growth {
    for _ in 0..seconds_between_meals { nest.pass_second() }
    _ = nest.feed()
    if nest.fledge() { fledged += 1 }
  }

  expect fledged == 4 and nest.chicks.is_empty() and nest.eaten == 160
}

test "eggs hatch after twelve seconds" {
  var nest = nest_with([])
  for _ in 0..11 { nest.pass_second() }
  expect nest.chicks.is_empty()
  nest.pass_second()
  expect nest.chicks.map(chick => chick.growth()) == [0, 0, 0, 0]
}

test "a chick keeps its seat when those to its left have flown" {
  var nest = Nest { chicks: [Chick { seat: 2, hunger: 60 }, Chick { seat: 3, hunger: 100 }] }
  expect List.filled_by(2, _ => nest.feed()) == [3, 2]
}

// The chicks have grown by this much, and are as hungry as this.
pub fn brood_of(growths: [Size], hungers: [Size] = [200, 200, 200, 200]) -> Nest {
  Nest {
    chicks: List.filled_by(growths.size, seat => Chick {
      seat,
      hunger: hungers[seat],
      head_start: growths[seat],
    }),
  }
}

test "eggs need brooding, and so does a chick until it has grown by 16" {
  expect brood_of([]).needs_brooding() and brood_of([39, 39, 39, 15]).needs_brooding()
  expect not brood_of([16, 16, 16, 16]).needs_brooding() and not brood_of([40]).needs_brooding()
}
