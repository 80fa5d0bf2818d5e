// How many insects the swallows have caught in each shower of this visit.

// Showers are numbered in order, from the first day's first.
pub type ShowerId = Int

pub type Tally { catches: Map<ShowerId, Int> = Map() }

// `best` is only given if an earlier shower had more.
pub data Score { caught: Int, best: Int? }

pub fn Tally.new() -> Tally {
  claim every shower: ShowerId { result.caught_in(shower) == 0 }

  Tally {}
}

// A shower that was skipped has no entry.
pub fn Tally.caught_in(self, shower: ShowerId) -> Int { @catches.get(shower) else 0 }

pub fn Tally.count(edit self, shower: ShowerId, caught: Int) {
  claim every other: ShowerId {
    @caught_in(other) == (old self).caught_in(other) + (if other == shower { caught } else { 0 })
  }

  @catches.get_or_insert(shower, 0) += caught
}

pub fn Tally.score(self, shower: ShowerId) -> Score {
  claim result.caught == @caught_in(shower)
  claim every earlier in 0..shower { @caught_in(earlier) <= (result.best else result.caught) }
  claim if result.best is some(best) {
    best > result.caught and any earlier in 0..shower { @caught_in(earlier) == best }
  }

  var score = Score { caught: @caught_in(shower), best: none }
  for earlier in 0..shower {
    if @caught_in(earlier) > (score.best else score.caught) { score.best = @caught_in(earlier) }
  }

  score
}
