// Turns a matching into what people ask about a file: who counts as what, and what's missing.
import ../share/terms { Kind }
import ./matching { Puzzle }

// One required reference, and the position of the referee who fills it.
pub data Place { kind: Text, holder: Int? }

pub data Coverage {
  places: List<Place>,

  // The kind of each empty place. A new referee for each of these would complete the file.
  missing: List<Text>,

  // The other kinds in which a new referee would fill a place, by freeing someone to move.
  also_helpful: List<Text>,
}

pub fn puzzle_for(kinds: [Kind], ticks: List<List<Text>>) -> Puzzle {
  Puzzle { places: kinds.flat_map(kind => List.filled(kind.count, Text(kind.name))), ticks }
}

pub fn of(puzzle: Puzzle) -> Coverage {
  // Something is named as missing exactly when no matching fills every place.
  claim result.missing.is_empty() == puzzle.is_complete()

  missing = missing_kinds(puzzle)
  var also_helpful = List<Text>()
  for kind in Set.of(puzzle.places) {
    if missing.is_empty() or missing.has(kind) { continue }
    var with_one_more = copy puzzle
    with_one_more.ticks.push([kind])
    if missing_kinds(with_one_more).size < missing.size { also_helpful.push(kind) }
  }

  Coverage { places: places(puzzle), missing, also_helpful }
}

pub fn missing_kinds(puzzle: Puzzle) -> List<Text> {
  places(puzzle).filter(place => place.holder is none).map(place => place.kind)
}

fn places(puzzle: Puzzle) -> List<Place> {
  holders = puzzle.solve()
  List.filled_by(holders.size, i => Place { kind: puzzle.places[i], holder: holders[i] })
}
