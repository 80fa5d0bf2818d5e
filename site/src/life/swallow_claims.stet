// What's proved about each step that a swallow takes. Nothing here runs. Where it looks like a copy
// of the code in swallow.stet, keep the two apart, so that one slip can't change both.
part of swallow

// How things stood as a step began. Each rule below compares this with the `bird` and the `insects`
// at its end.
spec data Start { bird: Swallow, insects: Insects, outlook: Outlook, seconds: F32 }

spec fn Start.nest(self) -> NestId { nest_of(@bird.id) }

spec fn Start.load(self) -> Int { @insects.beaks[@bird.id] }

spec fn Start.has_eggs(self) -> Bool { @insects.nests[@nest()].chicks.is_empty() }

spec fn Start.pause_runs_out(self) -> Bool { has_run_out(@bird.pause - @seconds) }

// This isn't `pause <= 0`, because the prover allows for a NaN, which is neither above 0 nor at or
// below it. A bird only waits while its pause is above 0.
spec fn has_run_out(pause: F32) -> Bool { not (pause > 0) }

// Whether it's a mother whose young need her in the rain.
spec fn Swallow.must_brood(self, insects: Insects, outlook: Outlook) -> Bool {
  outlook.is_raining and role_of(@id) == :mother and insects.nests[nest_of(@id)].needs_brooding()
}

spec fn touches_only_its_own_beak_and_nest(start: Start, bird: Swallow, insects: Insects) -> Bool {
  bird.id == start.bird.id
    and insects.hatched == start.insects.hatched
    and insects.grass == start.insects.grass
    and same_except(start.insects.beaks, insects.beaks, start.bird.id)
    and same_except(start.insects.nests, insects.nests, start.nest())
}

// ## Hunting

spec fn is_outside_turn(insect: InsectId, insects: Insects, flight: Flight) -> Bool {
  insects.air.get(insect) is some(midge)
    and flight.can_turn_to(midge.at)
    and flight.can_turn_to(flight.meeting_place(midge.at, midge.velocity))
}

// A chase never begins with the insect, or the place to meet it, inside the bird's own turn.
spec fn picks_outside_its_turn(start: Start, bird: Swallow, insects: Insects) -> Bool {
  if bird.errand is :chasing(insect) and bird.errand != start.bird.errand {
    is_outside_turn(insect, insects, bird.flight)
  }
}

// It only goes on while the place to meet the insect is still outside that turn.
spec fn chases_outside_its_turn(start: Start, bird: Swallow) -> Bool {
  if start.bird.errand is :chasing(_) and bird.errand is :chasing(_) {
    start.bird.aim(start.insects) is some(place) and start.bird.flight.can_turn_to(place)
  }
}

// A bird only catches what it was chasing, from close by, and then begins a new wait.
spec fn catches_only_what_it_chased(start: Start, bird: Swallow, insects: Insects) -> Bool {
  if insects.beaks[bird.id] > start.load() {
    start.bird.errand is :chasing(insect)
      and start.insects.air.get(insect) is some(midge)
      and (midge.at - bird.flight.at).length() < beak_reach
      and not insects.air.has(insect)
      and insects.beaks[bird.id] == start.load() + 1
      and bird.seconds_since_catch == 0
  }
}

// On the wing, nothing but a catch interrupts that wait.
spec fn counts_the_wait_for_a_catch(start: Start, bird: Swallow, insects: Insects) -> Bool {
  if start.bird.errand is not :at_nest(_) and insects.beaks[bird.id] == start.load() {
    identical(bird.seconds_since_catch, start.bird.seconds_since_catch + start.seconds)
  }
}

// ## Going home

spec fn Swallow.should_go_home(self, insects: Insects, outlook: Outlook) -> Bool {
  outlook.is_roosting_time
    or @must_brood(insects, outlook)
    or @has_a_worthwhile_load(insects, outlook.field)
}

spec fn Swallow.has_a_worthwhile_load(self, insects: Insects, field: Field) -> Bool {
  beakful.is_worth_the_flight(
    insects.beaks[@id],
    @meters_from_home(field),
    whole(@seconds_since_catch),
  )
}

spec fn Swallow.distance_to_own_door(self, field: Field) -> F32 {
  (field.door(barn_of(nest_of(@id))) - @flight.at).length()
}

// Whenever it looks around, it turns for home if it should, and it never does otherwise.
spec fn turns_home_just_when_it_should(start: Start, bird: Swallow, insects: Insects) -> Bool {
  if start.bird.errand != :homing {
    (bird.errand == :homing)
      == (start.bird.errand == :searching
        and not start.is_wanted()
        and start.pause_runs_out()
        and bird.should_go_home(insects, start.outlook))
  }
}

// As it turns for home, and at no other time, it notes the straight distance to its own door, and
// whether its load is worth the flight.
spec fn notes_its_trip_as_it_turns(start: Start, bird: Swallow, insects: Insects) -> Bool {
  if bird.errand == :homing and start.bird.errand != :homing {
    identical(bird.meters_at_turn, bird.distance_to_own_door(start.outlook.field))
      and bird.had_enough == bird.has_a_worthwhile_load(insects, start.outlook.field)
  } else {
    identical(bird.meters_at_turn, start.bird.meters_at_turn)
      and bird.had_enough == start.bird.had_enough
  }
}

// Once it has turned, it goes all the way, even if the rain stops.
spec fn goes_all_the_way_home(start: Start, bird: Swallow) -> Bool {
  if start.bird.errand == :homing { bird.errand is :homing | :at_nest(_) }
}

// The only way to the nest is to fly home to the door of its barn.
spec fn enters_by_its_own_door(start: Start, bird: Swallow) -> Bool {
  if bird.errand is :at_nest(_) and start.bird.errand is not :at_nest(_) {
    start.bird.errand == :homing and start.bird.distance_to_own_door(start.outlook.field) < 1
  }
}

// ## At the nest

// Food only leaves a beak at the nest, and the bird is then shown with the chick that ate it.
spec fn feeds_only_its_hungriest_chick(start: Start, bird: Swallow, insects: Insects) -> Bool {
  if insects.beaks[bird.id] < start.load() or insects.nests != start.insects.nests {
    start.bird.errand is :at_nest(_)
      and bird.errand is :at_nest(some(seat))
      and hungriest_was_fed(
        start.insects.nests[start.nest()].chicks,
        insects.nests[start.nest()].chicks,
        seat,
      )
  }
}

// A bird that has brought food hands it over after each pause, and doesn't leave with any.
spec fn hands_over_all_its_food(start: Start, bird: Swallow, insects: Insects) -> Bool {
  if start.bird.errand is :at_nest(_) and start.load() > 0 {
    bird.errand is :at_nest(_)
      and (not start.pause_runs_out()
        or start.has_eggs()
        or insects.beaks[bird.id] == start.load() - 1)
  }
}

// A bird with nothing to hand over sets out when its pause is up, unless it's time to roost, or it
// has eggs, or it must brood. It never does otherwise, unless it's called.
spec fn sets_out_just_when_it_should(start: Start, bird: Swallow) -> Bool {
  if start.bird.errand is :at_nest(_) and not start.is_wanted() {
    (bird.errand is not :at_nest(_))
      == (start.pause_runs_out()
        and start.load() == 0
        and not start.outlook.is_roosting_time
        and not start.has_eggs()
        and not start.bird.must_brood(start.insects, start.outlook))
  }
}

// ## The whistle

// A whistle is for one nest's parents, but not for a mother who must brood.
spec fn Start.is_wanted(self) -> Bool {
  @outlook.called_nest == @nest() and not @bird.must_brood(@insects, @outlook)
}

// A called bird is with the horse unless it's on its way home or still there, and no other is.
spec fn is_with_horse_just_when_called(start: Start, bird: Swallow) -> Bool {
  (bird.errand == :with_horse)
    == (start.is_wanted() and start.bird.errand != :homing and bird.errand is not :at_nest(_))
}

// A called bird with nothing to hand over comes out, even off its eggs. It only waits to finish its
// last mouthful.
spec fn comes_out_when_called(start: Start, bird: Swallow) -> Bool {
  if start.bird.errand is :at_nest(feeding) and start.is_wanted() {
    (bird.errand is not :at_nest(_))
      == (start.load() == 0 and (feeding is none or start.pause_runs_out()))
  }
}

// With the horse, it catches nothing and keeps its load.
spec fn keeps_its_load_by_the_horse(start: Start, bird: Swallow, insects: Insects) -> Bool {
  if bird.errand == :with_horse or start.bird.errand == :with_horse {
    identical(insects, start.insects)
  }
}

// Once it's let go, it's due to look around.
spec fn looks_around_when_let_go(start: Start, bird: Swallow) -> Bool {
  if start.bird.errand == :with_horse and not start.is_wanted() {
    bird.errand == :searching and bird.pause == 0
  }
}
