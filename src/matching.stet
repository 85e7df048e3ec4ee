// Fits referees to places, by Kuhn's algorithm. A place is one required reference. Places and
// referees are both known by their positions.

// `places` has the kind that each place requires, and `ticks` the kinds that each referee ticked.
pub data Puzzle { places: List<Text>, ticks: List<List<Text>> }

// The referee who fills each place, or none if it's empty.
pub type Holders = List<Int?>

// Each referee fills at most one place, and only of a kind that they ticked.
pub spec fn Puzzle.allows(self, holders: [Int?]) -> Bool {
  holders.size == @places.size and every place in 0..holders.size {
    if holders[place] is some(referee) {
      0 <= referee < @ticks.size
        and @ticks[referee].has(@places[place])
        and every other in 0..holders.size { other == place or holders[other] != some(referee) }
    }
  }
}

pub spec fn Puzzle.is_filled_by(self, holders: [Int?]) -> Bool {
  @allows(holders) and every place in 0..holders.size { holders[place] is not none }
}

pub fn Puzzle.is_complete(self) -> Bool {
  // A file is complete exactly when some matching fills every place.
  claim result == any holders: Holders { @is_filled_by(holders) }

  @solve().all(holder => holder is not none)
}

// Fills as many places as can be filled. Where there's a choice, the earlier places come first.
pub fn Puzzle.solve(self) -> Holders {
  claim terminates
  claim @allows(result)
  claim every other: Holders {
    if @is_filled_by(other) { @is_filled_by(result) }
  }

  var holders: Holders = List.filled(@places.size, none)
  for place in 0..@places.size {
    invariant @allows(holders)
    invariant every later in place..holders.size { holders[later] is none }
    invariant every other: Holders {
      if @is_filled_by(other) {
        every done in 0..place { holders[done] is not none }
      }
    }

    var tried = List.filled(@ticks.size, false)
    if not @fill(place, edit holders, edit tried) {
      prove every other: Holders { not @is_filled_by(other) } by {
        too_few_referees(self, holders, tried, place, other)
      }
    }
  }

  holders
}

// Finds a referee for an empty place. One who already has a place is moved, as long as the place
// that they leave can be filled in turn. If there's no such chain of moves, nobody is moved.
fn Puzzle.fill(self, place: Int, edit holders: Holders, edit tried: List<Bool>) -> Bool {
  proved require @allows(holders) and tried.size == @ticks.size
  proved require 0 <= place < holders.size and holders[place] is none
  decreases tried.count(it => not it)
  claim terminates
  claim tried.count(it => not it) <= (old tried).count(it => not it)
  claim @allows(holders) and tried.size == @ticks.size
  claim every referee in 0..tried.size {
    if (old tried)[referee] { tried[referee] }
  }

  claim if result {
    every other in 0..holders.size {
      (holders[other] is not none) == (other == place or (old holders)[other] is not none)
    }
  } else {
    holders == old holders and @is_exhausted(place, tried) and @are_stuck(holders, old tried, tried)
  }

  for referee in 0..@ticks.size {
    invariant holders == old holders and tried.size == @ticks.size
    invariant every earlier in 0..referee {
      if @fits(place, earlier) { tried[earlier] }
    }

    invariant every other in 0..tried.size {
      if (old tried)[other] { tried[other] }
    }

    invariant tried.count(it => not it) <= (old tried).count(it => not it)
    invariant @are_stuck(holders, old tried, tried)

    if tried[referee] or not @fits(place, referee) { continue }
    tried[referee] = true
    former_place = holders.find(some(referee))
    holders[place] = referee
    vacated = former_place else return true

    holders[vacated] = none

    // allow(deep-input): Each level moves a different place's holder, and there are few places.
    if @fill(vacated, edit holders, edit tried) { return true }
    holders[vacated] = referee
    holders[place] = none
  }

  false
}

fn Puzzle.fits(self, place: Int, referee: Int) -> Bool {
  @places.get(place) is some(kind) and @ticks.get(referee) is some(ticked) and ticked.has(kind)
}

// ## Why a failed search means that no matching is complete

// Everyone who fits this place has been tried.
spec fn Puzzle.is_exhausted(self, place: Int, tried: [Bool]) -> Bool {
  every referee in 0..tried.size {
    if @fits(place, referee) { tried[referee] }
  }
}

// Each referee who has been tried since `before` holds a place that's exhausted.
spec fn Puzzle.are_stuck(self, holders: [Int?], before: [Bool], tried: [Bool]) -> Bool {
  before.size == tried.size and every referee in 0..tried.size {
    if tried[referee] and not before[referee] { @is_stuck(holders, referee, tried) }
  }
}

spec fn Puzzle.is_stuck(self, holders: [Int?], referee: Int, tried: [Bool]) -> Bool {
  any place in 0..holders.size {
    holders[place] == some(referee) and @is_exhausted(place, tried)
  }
}

// Only the referees who were tried fit the exhausted places, and each already holds one of them.
// Since one of those places is still empty, there are more of them than referees to go round.
proof fn too_few_referees(
  puzzle: Puzzle,
  holders: [Int?],
  tried: [Bool],
  empty: Int,
  other: [Int?],
) {
  require puzzle.allows(holders), tried.size == puzzle.ticks.size
  require 0 <= empty < holders.size, holders[empty] is none, puzzle.is_exhausted(empty, tried)
  require every referee in 0..tried.size {
    if tried[referee] { puzzle.is_stuck(holders, referee, tried) }
  }

  claim not puzzle.is_filled_by(other)

  if puzzle.is_filled_by(other) {
    exhausted = range_list(0, holders.size).filter(place => puzzle.is_exhausted(place, tried))
    pigeonhole(exhausted, place => other[place], exhausted.map(place => holders[place]))
  }
}

// However many boxes they tick, too few referees never make a complete file.
pub proof fn nobody_counts_twice(puzzle: Puzzle) {
  claim if puzzle.is_complete() { puzzle.ticks.size >= puzzle.places.size }

  if puzzle.is_complete() {
    pigeonhole_in_range(puzzle.solve(), holder => holder else 0, 0, puzzle.ticks.size)
  }
}
