// Turns a matching into what people ask about a file: who counts as what, and what's missing.
part proofs/coverage

import ../share/terms { Kind }
import ./matching { Holders, Puzzle, gaps }

// One required reference, and the position of the referee who fills it.
pub data Place { kind: Text, holder: Int? }

pub data Coverage {
  places: List<Place>,

  // The kind of each empty place. A new referee for each of these would complete the file.
  missing: List<Text>,

  // The other kinds in which a new referee would fill a place, by freeing someone to move.
  also_helpful: List<Text>,
}

pub fn puzzle_for(kinds: [Kind], ticks: List<List<Text>>) -> Puzzle {
  claim result.ticks == ticks

  // Each kind has as many places as are required, and there are no others.
  claim every name: Text {
    result.places.count(place => place == name)
      == kinds.sum(kind => if kind.name == name { Int(kind.count) } else { 0 })
  }

  Puzzle { places: kinds.flat_map(kind => List.filled(kind.count, Text(kind.name))), ticks }
}

pub fn of(puzzle: Puzzle) -> Coverage {
  claim result.describes(puzzle)
  claim result.places.map(place => place.holder) == puzzle.solve()

  // Something is named as missing exactly when no matching fills every place.
  claim result.missing.is_empty() == puzzle.is_complete()

  // A kind is named, as missing or else as helpful, exactly when one more referee of that kind
  // would leave fewer missing.
  claim every kind: Text {
    (result.missing.has(kind) or result.also_helpful.has(kind))
      == would_help(puzzle, kind, result.missing.size)
  }

  claim every kind in result.also_helpful { not result.missing.has(kind) }

  missing = missing_kinds(puzzle)
  var also_helpful = List<Text>()
  required = Set.of(puzzle.places)
  for kind in required {
    invariant every done: Text {
      also_helpful.has(done)
        == (puzzle.places.has(done)
          and not _rest.has(done)
          and not missing.has(done)
          and would_help(puzzle, done, missing.size))
    }

    if missing.is_empty() or missing.has(kind) { continue }
    var with_one_more = copy puzzle
    with_one_more.ticks.push([kind])
    proof helping_leaves_fewer_missing(puzzle, kind, missing.size, with_one_more)
    if missing_kinds(with_one_more).size < missing.size { also_helpful.push(kind) }
  }

  found = Coverage { places: places(puzzle), missing, also_helpful }
  prove found.describes(puzzle)
  prove every kind in found.missing { would_help(puzzle, kind, found.missing.size) } by {
    missing_kind_helps(puzzle, found, kind)
  }

  found
}

// The referees can be shifted so that no more than `count` places are empty, and one is of `kind`.
pub spec fn would_help(puzzle: Puzzle, kind: Text, count: Int) -> Bool {
  any holders: Holders {
    any place in 0..holders.size { leaves_room(puzzle, holders, place, kind, count) }
  }
}

pub spec fn leaves_room(
  puzzle: Puzzle,
  holders: [Int?],
  place: Int,
  kind: Text,
  count: Int,
) -> Bool {
  puzzle.allows(holders)
    and gaps(holders, holders.size) <= count
    and puzzle.places.get(place) == kind
    and holders[place] is none
}

// `would_help` means what it says: with one more referee of that kind, fewer would be missing.
pub proof fn helping_leaves_fewer_missing(puzzle: Puzzle, kind: Text, count: Int, later: Puzzle) {
  require not can_beat(puzzle, count), adds_referees(puzzle, [kind], later)

  claim would_help(puzzle, kind, count) == can_beat(later, count)

  prove every holders: Holders {
    every place in 0..holders.size {
      if leaves_room(puzzle, holders, place, kind, count) { can_beat(later, count) }
    }
  } by {
    newcomer_takes_the_place(puzzle, later, holders, place, kind, count)
  }

  prove every holders: Holders {
    if later.allows(holders) and gaps(holders, holders.size) < count {
      would_help(puzzle, kind, count)
    }
  } by {
    newcomer_leaves_a_place(puzzle, later, holders, kind, count)
  }
}

// The places shown are a matching, `missing` names its gaps, and no matching has fewer.
pub spec fn Coverage.describes(self, puzzle: Puzzle) -> Bool {
  @places.map(place => place.kind) == puzzle.places
    and puzzle.allows(@places.map(place => place.holder))
    and @missing == @places.filter(place => place.holder is none).map(place => place.kind)
    and not can_beat(puzzle, @missing.size)
}

// Some matching leaves fewer than `count` places empty.
pub spec fn can_beat(puzzle: Puzzle, count: Int) -> Bool {
  any holders: Holders {
    puzzle.allows(holders) and gaps(holders, holders.size) < count
  }
}

// `later` is `puzzle` with a new referee for each of `kinds`, who ticks just that one.
pub spec fn adds_referees(puzzle: Puzzle, kinds: [Text], later: Puzzle) -> Bool {
  later.places == puzzle.places
    and later.ticks.size == puzzle.ticks.size + kinds.size
    and every i, ticked in puzzle.ticks { later.ticks[i] == ticked }
    and every i, kind in kinds { later.ticks[puzzle.ticks.size + i] == [kind] }
}

pub fn missing_kinds(puzzle: Puzzle) -> List<Text> {
  claim can_beat(puzzle, result.size + 1) and not can_beat(puzzle, result.size)

  places(puzzle).filter(place => place.holder is none).map(place => place.kind)
}

fn places(puzzle: Puzzle) -> List<Place> {
  claim result.map(place => place.kind) == puzzle.places
  claim result.map(place => place.holder) == puzzle.solve()

  holders = puzzle.solve()
  List.filled_by(holders.size, i => Place { kind: puzzle.places[i], holder: holders[i] })
}

// A new referee for each kind that's missing would complete the file.
pub proof fn missing_kinds_are_enough(puzzle: Puzzle, found: Coverage, later: Puzzle) {
  require found.describes(puzzle), adds_referees(puzzle, found.missing, later)

  claim later.is_complete()

  newcomers_fill_the_gaps(puzzle, found, later)
}

// The referees' order can change who counts as what, but not which kinds are named.
pub proof fn order_makes_no_difference(a: Puzzle, b: Puzzle) {
  require a.places == b.places, is_permutation(a.ticks, b.ticks)

  claim of(a).missing == of(b).missing
  claim every kind: Text { of(a).also_helpful.has(kind) == of(b).also_helpful.has(kind) }

  matching.order_leaves_the_same_gaps(a, b)
  same_gaps_same_kinds(of(a).places, of(b).places)
  count = of(a).missing.size
  prove every kind: Text { would_help(a, kind, count) == would_help(b, kind, count) } by {
    // What helps in either order helps in the other.
    helps_in_any_order(a, b, kind, count)
    helps_in_any_order(b, a, kind, count)
  }
}
