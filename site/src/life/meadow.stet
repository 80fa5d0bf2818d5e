// The whole living world, a step at a time. Nothing in this folder draws, or needs a GPU.
import random { Rng }
import shading { vec2 }
import ../rules/colony {
  NestId, SwallowId, barn_count, barn_of, nest_count, nest_of, nests_per_barn, swallow_count,
}
import ../rules/nest { Nest, has_aged }
import ../rules/tally { ShowerId, Tally }
import ./creepers { Creepers }
import ./day
import ./field { Field }
import ./fledglings { Fledglings }
import ./horse { Horse }
import ./insects { Insects }
import ./reins { Reins }
import ./swallow { Outlook, Swallow }
import ./weather { Weather }

pub const steps_per_second = 60
const step_seconds: F32 = 1.0 / 60.0
const beakfuls_remembered = 16
const steps_per_call = 20 * steps_per_second

// `meters` is how far its bird was from the door when it turned for home.
pub data Beakful { load: Int, meters: F32 }

// `nest` is none if it called nobody, or if its call has been cut short.
pub data Whistle { step: Size, nest: NestId? }

// `latest_beakfuls` has the last few that came home to each barn, and were worth the flight.
pub type Meadow {
  pub readonly field: Field,
  pub readonly horse: Horse,
  pub reins: Reins,
  pub readonly insects: Insects,
  pub readonly creepers: Creepers = Creepers(),
  pub readonly swallows: List<Swallow>,
  pub readonly fledglings: Fledglings = Fledglings(),
  pub readonly latest_beakfuls: List<List<Beakful>> = List.filled(barn_count, List<Beakful>()),
  pub readonly tally: Tally = Tally(),
  pub readonly last_whistle: Whistle? = none,
  pub readonly steps: Size = 0,
  rng: Rng,
}
  // Each beak belongs to just one bird.
  claim @swallows.size == swallow_count and every id, bird in @swallows { bird.id == id }
  claim if @last_whistle is some(whistle) { whistle.step <= @steps }
  // No parent feeds an empty seat.
  claim every id, bird in @swallows {
    if bird.errand is :at_nest(some(seat)) { @insects.nests[nest_of(id)].has_a_chick_in(seat) }
  }

pub fn Meadow.new(field: Field, seed: Int) -> Meadow {
  var rng = random.new(seed)
  swallows = List.filled_by(swallow_count, id => Swallow(id, field, edit rng))
  horse = Horse { at: field.size * vec2(0.14, 0.36) }
  reins = Reins(field.size * vec2(0.8, 0.72))
  Meadow { field, horse, reins, insects: insects.new(field, edit rng), swallows, rng }
}

// The horse and its goal keep their places in the window, and birds that are home go with their
// barns. What's flying finds its own way back.
pub fn Meadow.reshape(edit self, field: Field) {
  claim identical(@insects, old @insects) and identical(@fledglings, old @fledglings)

  @horse.at = field.outside_yards(@horse.at / @field.size * field.size)
  @reins.move_goal(@reins.goal / @field.size * field.size)
  @field = field

  for edit bird in @swallows {
    if bird.errand is :at_nest(_) { bird.flight.at = bird.home(field) }

    // A bird never steers past the edge, so it would circle there for want of a place beyond it.
    bird.waypoint = field.confine(bird.waypoint, 2)
  }
}

// In seconds since sunrise.
pub fn Meadow.time_of_day(self) -> F32 {
  F32((@steps + day.start * steps_per_second) % (day.length * steps_per_second)) * step_seconds
}

pub fn Meadow.weather(self) -> Weather { Weather.at(day.start + @steps / steps_per_second) }

pub fn Meadow.is_raining(self) -> Bool {
  spec today = (@steps + 90 * 60) % (600 * 60)
  claim result == (150 * 60 <= today < 210 * 60 or 360 * 60 <= today < 420 * 60)

  @weather() is :rain(_)
}

fn Meadow.is_roosting_time(self) -> Bool {
  claim result == ((@steps + 90 * 60) % (600 * 60) >= 532 * 60)

  day.is_roosting_time(@time_of_day())
}

// The nest whose parents are being called. A call goes by the clock, so a skip runs it out.
pub fn Meadow.called_nest(self) -> NestId? {
  claim if @last_whistle is some(latest)
      and @steps < latest.step + 20 * 60
      and not @is_roosting_time() {
    result == latest.nest
  } else {
    result is none
  }

  whistle = try @last_whistle
  if @steps - whistle.step >= steps_per_call or @is_roosting_time() { return none }
  whistle.nest
}

// A whistle that's blown just before sunrise mustn't call anyone after it.
pub fn Meadow.whistle(edit self, nest: NestId) {
  claim identical(self, Meadow { ..old self, last_whistle: @last_whistle })
  claim @last_whistle?.step == @steps
  claim if @is_roosting_time() { @last_whistle?.nest is none } else { @called_nest() == nest }

  @last_whistle = Whistle { step: @steps, nest: if @is_roosting_time() { none } else { nest } }
}

pub fn Meadow.end_call(edit self) {
  claim identical(self, Meadow { ..old self, last_whistle: @last_whistle })
  claim @last_whistle?.nest is none

  if edit @last_whistle is some(whistle) { whistle.nest = none }
}

pub fn Meadow.is_brooding(self, id: SwallowId) -> Bool {
  bird = @swallows[id]
  bird.errand is :at_nest(none) and bird.is_needed_at_nest(@insects, @is_raining())
}

// Only the clock moves, so nothing is fed or grows in that minute.
pub fn Meadow.skip_a_minute(edit self) {
  claim identical(self, Meadow { ..old self, steps: @steps })
  claim @called_nest() is none

  @steps += 60 * steps_per_second
}

pub fn Meadow.step(edit self) {
  // Food only leaves a beak when that bird is at its own nest. It's then shown feeding, unless a
  // chick has just flown from there.
  claim every id, bird in @swallows {
    @insects.beaks[id] >= (old @insects.beaks)[id]
      or bird.errand is :at_nest(some(_))
      or (bird.errand is :at_nest(none)
        and @insects.nests[nest_of(id)].chicks.size < (old @insects.nests)[nest_of(id)].chicks.size)
  }

  // While it rains, a mother who is at her nest never leaves eggs or an unfeathered chick.
  claim if @is_raining() {
    mothers_have_stayed(old @swallows, @swallows, old @insects.nests)
  }

  // Only the called nest's parents fly with the horse, and their loads stay as they were.
  claim only_called_birds_are_with_horse(old self, self) and @last_whistle == old @last_whistle

  // Each catch that's made while it rains is counted for that shower, and nothing else is.
  claim every shower: ShowerId {
    @tally.caught_in(shower)
      == (old @tally).caught_in(shower)
        + (if @weather() == :rain(shower) { taken(@insects) - taken(old @insects) } else { 0 })
  }

  @steps += 1
  @reins.step(@horse, @field, @insects, edit @rng, step_seconds)
  if @horse.step(@field, @reins.goal, @reins.pace, step_seconds) {
    insects.kick_up(edit @insects, @field, @horse, edit @rng, is_raining: @is_raining())
  }

  insects.fly(edit @insects, @field, step_seconds, is_raining: @is_raining())
  airborne = @insects.air.size
  @step_swallows()
  if @weather() is :rain(shower) { @tally.count(shower, airborne - @insects.air.size) }
  @fledglings.step(@field, step_seconds)
  if @steps % steps_per_second == 0 { @pass_second() }
}

// All that have ever been caught are in a beak, or eaten.
spec fn taken(insects: Insects) -> Int {
  insects.beaks.sum() + insects.nests.sum(home => home.eaten)
}

spec fn only_called_birds_are_with_horse(before: Meadow, after: Meadow) -> Bool {
  every id, bird in after.swallows {
    if bird.errand == :with_horse {
      after.called_nest() == nest_of(id) and after.insects.beaks[id] == before.insects.beaks[id]
    }
  }
}

spec fn mothers_have_stayed(before: [Swallow], after: [Swallow], nests: [Nest]) -> Bool {
  every id, home in nests {
    if before.get(id * 2)?.errand is some(:at_nest(_)) and home.needs_brooding() {
      after.get(id * 2)?.errand is some(:at_nest(_))
    }
  }
}

fn Meadow.step_swallows(edit self) {
  claim only_called_birds_are_with_horse(old self, self)
  claim if @is_raining() {
    mothers_have_stayed(old @swallows, @swallows, old @insects.nests)
  }

  claim every id, bird in @swallows {
    @insects.beaks[id] >= (old @insects.beaks)[id] or bird.errand is :at_nest(some(_))
  }

  // A barn only records a load and a distance that one of its own birds has just brought home,
  // and only if that was worth the flight when the bird turned.
  claim every barn, beakfuls in @latest_beakfuls {
    every beakful in beakfuls {
      (any earlier in (old @latest_beakfuls)[barn] { identical(beakful, earlier) })
        or any id, bird in @swallows {
          barn_of(nest_of(id)) == barn
            and (old @swallows)[id].errand is :homing
            and bird.errand is :at_nest(_)
            and bird.had_enough
            and 0 < beakful.load
            and beakful.load == @insects.beaks[id]
            and identical(beakful.meters, bird.meters_at_turn)
        }
    }
  }

  outlook = Outlook {
    field: @field,
    horse: @horse,
    airborne: @insects.air.keys(),
    is_roosting_time: @is_roosting_time(),
    is_raining: @is_raining(),
    called_nest: @called_nest(),
  }

  for stepped, edit bird in @swallows {
    // A beak can only have lost food if its own bird has had its turn.
    invariant every id, other in @swallows {
      @insects.beaks[id] >= (old @insects.beaks)[id]
        or (id < stepped and other.errand is :at_nest(some(_)))
    }

    // A mother has her turn before her mate, so she finds her nest as it was.
    invariant every id, home in old @insects.nests {
      if stepped <= id * 2 {
        @insects.nests[id] == home
      } else if outlook.is_raining and home.needs_brooding() {
        (old @swallows)[id * 2].errand is not :at_nest(_) or @swallows[id * 2].errand is :at_nest(_)
      }
    }

    // A bird's load is as it was until its turn, and stays so if it's with the horse.
    invariant every id, other in @swallows {
      if stepped <= id or other.errand == :with_horse {
        @insects.beaks[id] == (old @insects.beaks)[id]
          and (stepped <= id or outlook.called_nest == nest_of(id))
      }
    }

    was_homing = bird.errand is :homing
    bird.step(edit @insects, outlook, edit @rng, step_seconds)
    if was_homing
        and bird.errand is :at_nest(_)
        and bird.had_enough
        and @insects.beaks[bird.id] > 0 {
      edit beakfuls = @latest_beakfuls[barn_of(nest_of(bird.id))]
      beakfuls.insert(0, Beakful { load: @insects.beaks[bird.id], meters: bird.meters_at_turn })
      beakfuls.truncate(beakfuls_remembered)
    }
  }
}

// How many of a barn's nests, of those before `end`, have a full-grown chick.
spec fn ready_to_fledge(nests: [Nest], barn: Int, end: Int) -> Int {
  range_list(0, end).count(
    id => id / nests_per_barn == barn and nests.get(id) is some(home) and home.has_a_grown_chick()
  )
}

fn Meadow.pass_second(edit self) {
  claim every id, home in @insects.nests { has_aged((old @insects.nests)[id], home) }

  // Each chick that leaves becomes one fledgling, and is counted for the barn that raised it.
  spec broods = old @insects.nests
  claim @fledglings.birds.size
    == old @fledglings.birds.size + broods.count(home => home.has_a_grown_chick())
  claim every barn, raised in @fledglings.raised {
    raised == (old @fledglings.raised)[barn] + ready_to_fledge(broods, barn, nest_count)
  }

  // A parent only breaks off its errand because a chick has left its nest.
  claim every id, bird in @swallows {
    bird.errand == (old @swallows)[id].errand
      or (bird.errand is :at_nest(none) and broods[nest_of(id)].has_a_grown_chick())
  }

  insects.hatch_for_a_second(edit @insects, @field, edit @rng)
  @creepers.pass_second(edit @insects, @field, @steps / steps_per_second, edit @rng)
  for id in 0..nest_count {
    // The nests before this one have been counted.
    invariant every barn, raised in @fledglings.raised {
      raised == (old @fledglings.raised)[barn] + ready_to_fledge(broods, barn, id)
    }

    if @insects.age_nest(id) { @fledglings.welcome(barn_of(id), @field, edit @rng) }
  }

  leave_empty_seats(edit @swallows, @insects)
}

// A parent whose chick has just flown waits on the rim until its next mouthful is due.
fn leave_empty_seats(edit swallows: List<Swallow>, insects: Insects) {
  claim swallows.size == old swallows.size
  claim every id, before in old swallows {
    if before.errand is :at_nest(some(seat))
        and not insects.nests[nest_of(before.id)].has_a_chick_in(seat) {
      identical(swallows[id], Swallow { ..before, errand: :at_nest(none) })
    } else {
      identical(swallows[id], before)
    }
  }

  for edit bird in swallows {
    :at_nest(some(seat)) = bird.errand else continue
    if not insects.nests[nest_of(bird.id)].has_a_chick_in(seat) { bird.errand = :at_nest(none) }
  }
}
