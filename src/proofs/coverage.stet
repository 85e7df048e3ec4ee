// The steps behind the claims in coverage.stet.
part of coverage

// ## The missing kinds are enough

// Everyone keeps their place, and the nth newcomer takes the nth gap.
proof fn newcomers_fill_the_gaps(puzzle: Puzzle, found: Coverage, later: Puzzle) {
  require found.describes(puzzle), adds_referees(puzzle, found.missing, later)

  claim any holders: Holders { later.is_filled_by(holders) }

  shown = found.places
  filled = range_list(0, shown.size).map(i => holder_or_newcomer(shown, puzzle.ticks.size, i))
  prove every i in 0..shown.size {
    if shown[i].holder is none {
      0 <= gaps_before(shown, i) < found.missing.size
        and found.missing[gaps_before(shown, i)] == shown[i].kind
    }
  } by {
    gap_is_listed(shown, i)
  }

  prove every j in 0..shown.size {
    every i in 0..j {
      if shown[i].holder is none { gaps_before(shown, i) < gaps_before(shown, j) }
    }
  } by {
    gaps_grow(shown, j)
  }

  prove later.is_filled_by(filled)
}

spec fn gaps_before(shown: [Place], end: Int) -> Int {
  shown[..end.clamp(0, shown.size)].count(place => place.holder is none)
}

spec fn holder_or_newcomer(shown: [Place], first_newcomer: Int, i: Int) -> Int? {
  some(shown.get(i)?.holder else (first_newcomer + gaps_before(shown, i)))
}

proof fn gap_is_listed(shown: [Place], i: Int) {
  require 0 <= i < shown.size, shown[i].holder is none

  claim shown.filter(place => place.holder is none).get(gaps_before(shown, i)) == shown[i]

  filter_join(shown[..i], shown[i..], place => place.holder is none)
  filter_join([shown[i]], shown[i + 1..], place => place.holder is none)
}

proof fn gaps_grow(shown: [Place], end: Int) {
  require 0 <= end <= shown.size

  claim every i in 0..end {
    if shown[i].holder is none { gaps_before(shown, i) < gaps_before(shown, end) }
  }

  if end > 0 { gaps_grow(shown, end - 1) }
}

// ## Which kinds would help

proof fn missing_kind_helps(puzzle: Puzzle, found: Coverage, kind: Text) {
  require found.describes(puzzle), found.missing.has(kind)

  claim would_help(puzzle, kind, found.missing.size)
}

proof fn newcomer_takes_the_place(
  puzzle: Puzzle,
  later: Puzzle,
  holders: Holders,
  place: Int,
  kind: Text,
  count: Int,
) {
  require adds_referees(puzzle, [kind], later), leaves_room(puzzle, holders, place, kind, count)

  claim can_beat(later, count)

  with_them = holders.with_item_at(place, some(puzzle.ticks.size))
  prove later.allows(with_them) and gaps(with_them, with_them.size) < count
}

proof fn newcomer_leaves_a_place(
  puzzle: Puzzle,
  later: Puzzle,
  holders: Holders,
  kind: Text,
  count: Int,
) {
  require adds_referees(puzzle, [kind], later), not can_beat(puzzle, count)
  require later.allows(holders), gaps(holders, holders.size) < count

  claim would_help(puzzle, kind, count)

  if holders.find(some(puzzle.ticks.size)) is some(place) {
    prove leaves_room(puzzle, holders.with_item_at(place, none), place, kind, count)
  }
}

// ## The referees' order

proof fn same_gaps_same_kinds(a: [Place], b: [Place]) {
  require a.size == b.size
  require every i in 0..a.size {
    a[i].kind == b[i].kind and (a[i].holder is none) == (b[i].holder is none)
  }

  claim a.filter(place => place.holder is none).map(place => place.kind)
    == b.filter(place => place.holder is none).map(place => place.kind)

  if a.size > 0 { same_gaps_same_kinds(a[..a.size - 1], b[..b.size - 1]) }
}

proof fn helps_in_any_order(a: Puzzle, b: Puzzle, kind: Text, count: Int) {
  require a.places == b.places, is_permutation(a.ticks, b.ticks)

  claim if would_help(a, kind, count) { would_help(b, kind, count) }

  prove every holders: Holders {
    every place in 0..holders.size {
      if leaves_room(a, holders, place, kind, count) { would_help(b, kind, count) }
    }
  } by {
    matching.renumbering_keeps_a_matching(a, b, holders, holders.size)
  }
}
