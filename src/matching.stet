// Fits referees to places, by Kuhn's algorithm. A place is one required reference. Places and
// referees are both known by their positions.
part proofs/matching

// `places` has the kind that each place requires, and `ticks` the kinds that each referee ticked.
pub data Puzzle { places: List<Text>, ticks: List<List<Text>> }

// The referee who fills each place, or none if it's empty.
pub type Holders = List<Int?>

// Each referee fills at most one place, and only of a kind that they ticked.
pub spec fn Puzzle.allows(self, holders: [Int?]) -> Bool {
  holders.size == @places.size and every place in 0..holders.size {
    if holders[place] is some(referee) {
      0 <= referee < @ticks.size
        and @ticks[referee].has(@places[place])
        and every other in 0..holders.size { other == place or holders[other] != some(referee) }
    }
  }
}

pub spec fn Puzzle.is_filled_by(self, holders: [Int?]) -> Bool {
  @allows(holders) and every place in 0..holders.size { holders[place] is not none }
}

pub fn Puzzle.is_complete(self) -> Bool {
  // A file is complete exactly when some matching fills every place.
  claim result == any holders: Holders { @is_filled_by(holders) }

  @solve().all(holder => holder is not none)
}

// How many of the first `count` places are empty.
pub spec fn gaps(holders: [Int?], count: Int) -> Int {
  require 0 <= count <= holders.size

  holders[..count].count(holder => holder is none)
}

// No matching leaves fewer of the first `count` places empty.
pub spec fn Puzzle.is_best(self, holders: [Int?], count: Int) -> Bool {
  0 <= count <= holders.size and holders.size == @places.size and every other: Holders {
    if @allows(other) { gaps(holders, count) <= gaps(other, count) }
  }
}

pub fn Puzzle.solve(self) -> Holders {
  claim terminates
  claim @allows(result)
  claim every other: Holders {
    if @is_filled_by(other) { @is_filled_by(result) }
  }

  // It fills as many places as can be filled. Where there's a choice, earlier places come first.
  claim every count in 0..=@places.size { @is_best(result, count) }

  var holders: Holders = List.filled(@places.size, none)

  // A referee whom one search couldn't move can never be moved, so later searches skip them.
  var stuck = List.filled(@ticks.size, false)
  for place in 0..@places.size {
    invariant every later in place..holders.size { holders[later] is none }
    invariant @explains_gaps(holders, stuck, place)
    invariant every count in 0..=place { @is_best(holders, count) }

    var tried = copy stuck
    if not @fill(place, edit holders, edit tried) { stuck = tried }

    // Either this place was filled, or everyone who fits it is now stuck.
    prove @explains_gaps(holders, stuck, place + 1)
    prove every other: Holders {
      if @allows(other) { gaps(holders, place + 1) <= gaps(other, place + 1) }
    } by {
      too_few_referees(self, holders, stuck, place + 1, other)
    }
  }

  prove @is_best(holders, holders.size)
  holders
}

// Finds a referee for an empty place. One who already has a place is moved, as long as the place
// that they leave can be filled in turn. If there's no such chain of moves, nobody is moved.
fn Puzzle.fill(self, place: Int, edit holders: Holders, edit tried: List<Bool>) -> Bool {
  proved require @allows(holders) and tried.size == @ticks.size
  proved require 0 <= place < holders.size and holders[place] is none
  decreases tried.count(it => not it)
  claim terminates
  claim tried.count(it => not it) <= (old tried).count(it => not it)
  claim @allows(holders) and tried.size == @ticks.size
  claim every referee in 0..tried.size {
    if (old tried)[referee] { tried[referee] }
  }

  // Nobody who had already been tried is moved.
  claim every other in 0..holders.size {
    if (old holders)[other] is some(referee) and (old tried)[referee] {
      holders[other] == some(referee)
    }
  }

  claim if result {
    every other in 0..holders.size {
      (holders[other] is not none) == (other == place or (old holders)[other] is not none)
    }
  } else {
    holders == old holders and @is_exhausted(place, tried) and @are_stuck(holders, old tried, tried)
  }

  for referee in 0..@ticks.size {
    invariant holders == old holders and tried.size == @ticks.size

    invariant every other in 0..tried.size {
      if (old tried)[other] { tried[other] }
    }

    invariant @are_stuck(holders, old tried, tried)

    if tried[referee] or not @fits(place, referee) { continue }
    tried[referee] = true
    former_place = holders.find(some(referee))
    holders[place] = referee
    vacated = former_place else return true

    holders[vacated] = none

    // allow(deep-input): Each level moves a different place's holder, and there are few places.
    if @fill(vacated, edit holders, edit tried) { return true }
    holders[vacated] = referee
    holders[place] = none
  }

  false
}

fn Puzzle.fits(self, place: Int, referee: Int) -> Bool {
  @places.get(place) is some(kind) and @ticks.get(referee) is some(ticked) and ticked.has(kind)
}

// ## Why a failed search means that no matching does better

// Everyone who fits this place has been tried.
spec fn Puzzle.is_exhausted(self, place: Int, tried: [Bool]) -> Bool {
  every referee in 0..tried.size {
    if @fits(place, referee) { tried[referee] }
  }
}

// Each referee who has been tried since `before` holds a place that's exhausted.
spec fn Puzzle.are_stuck(self, holders: [Int?], before: [Bool], tried: [Bool]) -> Bool {
  before.size == tried.size and every referee in 0..tried.size {
    if tried[referee] and not before[referee] { @is_stuck(holders, referee, tried) }
  }
}

spec fn Puzzle.is_stuck(self, holders: [Int?], referee: Int, tried: [Bool]) -> Bool {
  any place in 0..holders.size {
    holders[place] == some(referee) and @is_exhausted(place, tried)
  }
}

// Only `stuck` referees fit the gaps in the first `count` places, and none of them can be moved.
spec fn Puzzle.explains_gaps(self, holders: [Int?], stuck: [Bool], count: Int) -> Bool {
  stuck.size == @ticks.size
    and 0 <= count <= holders.size
    and every place in 0..count { holders[place] is not none or @is_exhausted(place, stuck) }
    and every referee in 0..stuck.size { not stuck[referee] or @is_stuck(holders, referee, stuck) }
}

// However many boxes they tick, too few referees never make a complete file.
pub proof fn nobody_counts_twice(puzzle: Puzzle) {
  claim if puzzle.is_complete() { puzzle.ticks.size >= puzzle.places.size }

  if puzzle.is_complete() {
    pigeonhole_in_range(puzzle.solve(), holder => holder else 0, 0, puzzle.ticks.size)
  }
}
