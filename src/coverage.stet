// Turns a matching into what people ask about a file: who counts as what, and what's missing.
part proofs/coverage

import ../share/terms { Kind }
import ./matching { Holders, Puzzle, gaps }

// One required reference, and the position of the referee who fills it.
pub data Place { kind: Text, holder: Int? }

pub data Coverage {
  places: List<Place>,

  // The kind of each empty place. A new referee for each of these would complete the file.
  missing: List<Text>,

  // The other kinds in which a new referee would fill a place, by freeing someone to move.
  also_helpful: List<Text>,
}

pub fn puzzle_for(kinds: [Kind], ticks: List<List<Text>>) -> Puzzle {
  Puzzle { places: kinds.flat_map(kind => List.filled(kind.count, Text(kind.name))), ticks }
}

pub fn of(puzzle: Puzzle) -> Coverage {
  claim result.describes(puzzle)

  // Something is named as missing exactly when no matching fills every place.
  claim result.missing.is_empty() == puzzle.is_complete()

  missing = missing_kinds(puzzle)
  var also_helpful = List<Text>()
  for kind in Set.of(puzzle.places) {
    if missing.is_empty() or missing.has(kind) { continue }
    var with_one_more = copy puzzle
    with_one_more.ticks.push([kind])
    if missing_kinds(with_one_more).size < missing.size { also_helpful.push(kind) }
  }

  Coverage { places: places(puzzle), missing, also_helpful }
}

// The places shown are a matching, `missing` names its gaps, and no matching has fewer.
pub spec fn Coverage.describes(self, puzzle: Puzzle) -> Bool {
  @places.map(place => place.kind) == puzzle.places
    and puzzle.allows(@places.map(place => place.holder))
    and @missing == @places.filter(place => place.holder is none).map(place => place.kind)
    and not can_beat(puzzle, @missing.size)
}

// Some matching leaves fewer than `count` places empty.
pub spec fn can_beat(puzzle: Puzzle, count: Int) -> Bool {
  any holders: Holders {
    puzzle.allows(holders) and gaps(holders, holders.size) < count
  }
}

// `later` is `puzzle` with a new referee for each of `kinds`, who ticks just that one.
pub spec fn adds_referees(puzzle: Puzzle, kinds: [Text], later: Puzzle) -> Bool {
  later.places == puzzle.places
    and later.ticks.size == puzzle.ticks.size + kinds.size
    and every i, ticked in puzzle.ticks { later.ticks[i] == ticked }
    and every i, kind in kinds { later.ticks[puzzle.ticks.size + i] == [kind] }
}

pub fn missing_kinds(puzzle: Puzzle) -> List<Text> {
  claim can_beat(puzzle, result.size + 1) and not can_beat(puzzle, result.size)

  places(puzzle).filter(place => place.holder is none).map(place => place.kind)
}

fn places(puzzle: Puzzle) -> List<Place> {
  claim result.map(place => place.kind) == puzzle.places
  claim result.map(place => place.holder) == puzzle.solve()

  holders = puzzle.solve()
  List.filled_by(holders.size, i => Place { kind: puzzle.places[i], holder: holders[i] })
}

// A new referee for each kind that's missing would complete the file.
pub proof fn missing_kinds_are_enough(puzzle: Puzzle, found: Coverage, later: Puzzle) {
  require found.describes(puzzle), adds_referees(puzzle, found.missing, later)

  claim later.is_complete()

  newcomers_fill_the_gaps(puzzle, found, later)
}
