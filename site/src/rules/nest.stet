// A nest and its chicks: who gets the next insect, and when each one is ready to leave.

pub const brood_size = 4
pub const full_growth = 40
pub const feathered_growth = 16
pub const seconds_to_hatch = 12

// A chick's place in the nest, from the left.
pub type Seat = Int where 0 <= it < brood_size

// How much hungrier the chick in each seat gets in a second. These differ so that a brood doesn't
// simply take turns.
const appetites: [u8; brood_size] = [9, 11, 8, 10]

// `head_start` is how much a chick had grown before the world began.
pub data Chick { seat: Seat, hunger: Size = 200, meals: Size = 0, head_start: Size = 0 }

pub fn Chick.growth(self) -> Int { @head_start + @meals }

// A nest that has no chicks has eggs. `eaten` counts the meals of every brood that it has had.
pub type Nest {
  pub readonly chicks: List<Chick>,
  pub readonly eaten: Size = 0,
  seconds_on_eggs: Size = 0,
}
  // The chicks are listed from the left, and no two share a seat.
  claim every right in 0..@chicks.size {
    every left in 0..right { @chicks[left].seat < @chicks[right].seat }
  }

pub fn Nest.new(head_start: Size) -> Nest {
  claim result.eaten == 0

  Nest { chicks: new_brood(head_start) }
}

fn new_brood(head_start: Size) -> List<Chick> {
  claim result.size == brood_size and result.sum(chick => chick.meals) == 0

  List.filled_by(brood_size, seat => Chick { seat, head_start })
}

// Whether the only change is that the chick in this seat has had one insect. None was hungrier than
// it, and none to its left was as hungry.
pub spec fn hungriest_was_fed(before: [Chick], after: [Chick], seat: Seat) -> Bool {
  after.size == before.size and any fed in 0..before.size {
    before[fed].seat == seat and is_fed_alone(before, after, fed)
  }
}

spec fn is_fed_alone(before: [Chick], after: [Chick], fed: Int) -> Bool {
  0 <= fed < before.size
    and after.size == before.size
    and after[fed].meals == before[fed].meals + 1
    and after[fed].hunger == before[fed].hunger / 2
    and after[fed].seat == before[fed].seat
    and after[fed].head_start == before[fed].head_start
    and (every other in before { other.hunger <= before[fed].hunger })
    and (every other in before {
      other.seat >= before[fed].seat or other.hunger < before[fed].hunger
    })
    and (every k in 0..before.size { k == fed or after[k] == before[k] })
}

// Gives one insect to the hungriest chick, and returns its seat. The leftmost wins a tie.
pub fn Nest.feed(edit self) -> Seat {
  require not @chicks.is_empty()
  claim hungriest_was_fed(old @chicks, @chicks, result)
  claim @eaten == old @eaten + 1

  var hungriest = 0
  for k in 1..@chicks.size {
    if @chicks[k].hunger > @chicks[hungriest].hunger { hungriest = k }
  }

  @eaten += 1
  @chicks[hungriest].meals += 1
  @chicks[hungriest].hunger /= 2
  @chicks[hungriest].seat
}

pub fn Nest.has_a_chick_in(self, seat: Seat) -> Bool { @chicks.any(chick => chick.seat == seat) }

// Eggs and unfeathered chicks can't be left out in the rain.
pub fn Nest.needs_brooding(self) -> Bool {
  claim result
    == (@chicks.size == 0 or any chick in @chicks { chick.head_start + chick.meals < 16 })

  @chicks.is_empty() or @chicks.any(chick => chick.growth() < feathered_growth)
}

pub spec fn Nest.has_a_grown_chick(self) -> Bool {
  any chick in @chicks { chick.head_start + chick.meals >= full_growth }
}

// Whether a nest is a second older. Its eggs hatch into a whole brood when their time is up. One
// chick leaves if any is full-grown, and all the others stay, no bigger and hungrier.
pub spec fn has_aged(before: Nest, after: Nest) -> Bool {
  if before.chicks.is_empty() {
    if before.seconds_on_eggs + 1 < seconds_to_hatch {
      return after.chicks.is_empty() and after.seconds_on_eggs == before.seconds_on_eggs + 1
    }

    return after.chicks.size == brood_size
      and after.seconds_on_eggs == 0
      and every chick in after.chicks { chick.head_start + chick.meals == 0 }
  }

  after.chicks.size == before.chicks.size - (if before.has_a_grown_chick() { 1 } else { 0 })
    and every chick in before.chicks {
      chick.head_start + chick.meals >= full_growth or any stayer in after.chicks {
        stayer.hunger > chick.hunger and stayer == Chick { ..chick, hunger: stayer.hunger }
      }
    }
    and every stayer in after.chicks {
      any chick in before.chicks {
        stayer.hunger > chick.hunger and stayer == Chick { ..chick, hunger: stayer.hunger }
      }
    }
}

// Chicks get hungrier, and eggs get nearer to hatching.
pub fn Nest.pass_second(edit self) {
  claim @eaten == old @eaten
  claim @chicks.size >= old @chicks.size

  // A chick that's passed over keeps getting hungrier, and doesn't grow without food.
  claim every k, before in old @chicks {
    @chicks[k].hunger > before.hunger
      and @chicks[k] == Chick { ..before, hunger: @chicks[k].hunger }
  }

  for k in 0..@chicks.size { @chicks[k].hunger += appetites[@chicks[k].seat] }
  if not @chicks.is_empty() { return }

  @seconds_on_eggs += 1
  if @seconds_on_eggs >= seconds_to_hatch {
    @chicks = new_brood(0)
    @seconds_on_eggs = 0
  }
}

// Lets one full-grown chick leave, and returns whether there was one.
pub fn Nest.fledge(edit self) -> Bool {
  claim @eaten == old @eaten
  claim result == (any chick in old @chicks { chick.growth() >= full_growth })
  claim @chicks.size == old @chicks.size - (if result { 1 } else { 0 })

  // No chick is ever lost before it can fly.
  claim every chick in old @chicks { chick.growth() >= full_growth or @chicks.has(chick) }
  claim every chick in @chicks { (old @chicks).has(chick) }

  grown = @chicks.find_where(chick => chick.growth() >= full_growth) else return false
  _ = @chicks.remove(grown)
  true
}
