// The steps behind the claims in matching.stet.
part of matching

// ## No matching does better

// Each place that `other` fills can be paired with a different referee whom `holders` uses. That's
// its holder in `other` if they're stuck. If not, the place isn't exhausted, so it has a holder in
// `holders`, who isn't stuck either.
proof fn too_few_referees(
  puzzle: Puzzle,
  holders: [Int?],
  stuck: [Bool],
  count: Int,
  other: [Int?],
) {
  require puzzle.allows(holders), puzzle.allows(other), puzzle.explains_gaps(holders, stuck, count)
  require every later in count..holders.size { holders[later] is none }

  claim gaps(holders, count) <= gaps(other, count)

  filled = range_list(0, count).filter(place => is_held(other, place))
  used = holders[..count].filter(holder => holder is not none)
  prove every place in filled { used.has(partner(holders, stuck, other, place)) }
  prove every a in filled {
    every b in filled {
      a == b or partner(holders, stuck, other, a) != partner(holders, stuck, other, b)
    }
  }

  pigeonhole(filled, place => partner(holders, stuck, other, place), used)
  count_held(other, count)
}

spec fn is_held(holders: [Int?], place: Int) -> Bool {
  0 <= place < holders.size and holders[place] is not none
}

spec fn partner(holders: [Int?], stuck: [Bool], other: [Int?], place: Int) -> Int? {
  if other.get(place) is some(some(referee)) and stuck.get(referee) == true { return other[place] }
  try holders.get(place)
}

proof fn count_held(holders: [Int?], count: Int) {
  require 0 <= count <= holders.size

  claim range_list(0, count).count(place => is_held(holders, place)) == count - gaps(holders, count)

  if count > 0 { count_held(holders, count - 1) }
}

// ## The referees' order

// The same matching, with each referee known by their position in `to`.
pub spec fn renumbered(from: Puzzle, to: Puzzle, holders: [Int?]) -> List<Int?> {
  holders.map(holder => if holder is some(referee) {
    some(new_position(from.ticks, to.ticks, referee))
  } else {
    none
  })
}

// The nth referee with certain ticks in one order stands for the nth with them in the other.
spec fn new_position(from: [List<Text>], to: [List<Text>], referee: Int) -> Int {
  if not (0 <= referee < from.size) { return 0 }
  nth_with(to, from[referee], from[..referee].count_of(from[referee]))
}

spec fn nth_with(ticks: [List<Text>], ticked: List<Text>, n: Int) -> Int {
  claim if 0 <= n < ticks.count_of(ticked) {
    0 <= result < ticks.size
      and identical(ticks[result], ticked)
      and ticks[..result].count_of(ticked) == n
  }

  if ticks.is_empty() { return 0 }
  rest = ticks[..ticks.size - 1]
  if n < rest.count_of(ticked) { nth_with(rest, ticked, n) } else { rest.size }
}

proof fn counts_grow(ticks: [List<Text>], referee: Int, end: Int) {
  require 0 <= referee < end <= ticks.size

  claim ticks[..referee].count_of(ticks[referee]) < ticks[..end].count_of(ticks[referee])

  if end > referee + 1 { counts_grow(ticks, referee, end - 1) }
}

proof fn referees_pair_up(from: [List<Text>], to: [List<Text>]) {
  require is_permutation(from, to)

  claim every i in 0..from.size {
    0 <= new_position(from, to, i) < to.size and identical(to[new_position(from, to, i)], from[i])
  }

  claim every j in 0..from.size {
    every i in 0..j { new_position(from, to, i) != new_position(from, to, j) }
  }

  prove every i in 0..from.size { 0 <= from[..i].count_of(from[i]) < to.count_of(from[i]) }

  prove every j in 0..from.size {
    every i in 0..j { new_position(from, to, i) != new_position(from, to, j) }
  } by {
    counts_grow(from, i, j)
  }
}

pub proof fn renumbering_keeps_a_matching(from: Puzzle, to: Puzzle, holders: [Int?], count: Int) {
  require from.places == to.places, is_permutation(from.ticks, to.ticks)
  require from.allows(holders), 0 <= count <= holders.size

  claim to.allows(renumbered(from, to, holders))
  claim gaps(renumbered(from, to, holders), count) == gaps(holders, count)

  referees_pair_up(from.ticks, to.ticks)
}

// Each order's matching is the best for every count, so the two agree place by place.
pub proof fn order_leaves_the_same_gaps(a: Puzzle, b: Puzzle) {
  require a.places == b.places, is_permutation(a.ticks, b.ticks)

  claim every place in 0..a.places.size { (a.solve()[place] is none) == (b.solve()[place] is none) }

  (first, second) = (a.solve(), b.solve())
  prove every count in 0..=a.places.size { gaps(first, count) == gaps(second, count) } by {
    renumbering_keeps_a_matching(a, b, first, count)
    renumbering_keeps_a_matching(b, a, second, count)
  }

  prove every place in 0..a.places.size { (first[place] is none) == (second[place] is none) } by {
    prove gaps(first, place + 1) == gaps(second, place + 1)
  }
}
