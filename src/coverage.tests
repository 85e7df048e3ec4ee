import random

const three: List<Text> = ["teacher", "employer", "community"]

test "either kind would do when one referee could count as both" {
  found = of(Puzzle { places: three, ticks: [["teacher", "employer"], ["community"]] })
  expect found.missing == ["employer"] and found.also_helpful == ["teacher"]
}

test "a spare teacher doesn't stand in for an employer" {
  found = of(Puzzle { places: three, ticks: [["teacher"], ["teacher"], ["community"]] })
  expect found.missing == ["employer"] and found.also_helpful.is_empty()
}

test "a kind is missing as many times as it's required" {
  kinds = [Kind { id: 1, name: "teacher", count: 2 }, Kind { id: 2, name: "coach" }]
  expect missing_kinds(puzzle_for(kinds, [])) == ["teacher", "teacher", "coach"]
  expect missing_kinds(puzzle_for(kinds, [["teacher"]])) == ["teacher", "coach"]
}

// ## Against trying every matching

type Capacity = teacher | employer | community | coach
type Capacities = List<Capacity> where it.size <= 5
type Referees = List<Capacities> where it.size <= 5

fn puzzle_of(required: Capacities, referees: [Capacities]) -> Puzzle {
  Puzzle { places: names(required), ticks: referees.map(ticked => names(ticked)) }
}

fn names(capacities: [Capacity]) -> List<Text> { capacities.map(it => Text(it.name)) }

// Tries each referee in the first place, and also leaves it empty.
pub fn most_filled(required: [Text], ticks: List<List<Text>>) -> Int {
  kind = required.first() else return 0
  var most = most_filled(required[1..], ticks)
  for referee, ticked in ticks {
    if not ticked.has(kind) { continue }
    var others = copy ticks
    _ = others.remove(referee)
    most = max(most, 1 + most_filled(required[1..], others))
  }

  most
}

test "no matching leaves fewer places empty" (required: Capacities, referees: Referees) {
  puzzle = puzzle_of(required, referees)
  expect of(puzzle).missing.size == required.size - most_filled(puzzle.places, puzzle.ticks)
  expect of(puzzle).missing.is_empty() == puzzle.is_complete()
}

test "the kinds that are named are just those that would help" (
  required: Capacities,
  referees: Referees,
) {
  puzzle = puzzle_of(required, referees)
  (found, filled) = (of(puzzle), most_filled(puzzle.places, puzzle.ticks))
  for kind in names(Capacity.all) {
    var ticks = copy puzzle.ticks
    ticks.push([kind])
    expect (found.missing + found.also_helpful).has(kind)
      == (most_filled(puzzle.places, ticks) > filled)
  }
}

test "getting what's missing completes the file" (required: Capacities, referees: Referees) {
  var puzzle = puzzle_of(required, referees)
  for kind in missing_kinds(puzzle) { puzzle.ticks.push([kind]) }
  expect puzzle.is_complete()
}

test "the referees' order makes no difference to what's missing" (
  required: Capacities,
  referees: Referees,
  seed: u32,
) {
  var shuffled: List<Capacities> = copy referees
  var rng = random.new(seed)
  rng.shuffle(edit shuffled)
  (first, second) = (of(puzzle_of(required, referees)), of(puzzle_of(required, shuffled)))
  expect first.missing == second.missing and first.also_helpful == second.also_helpful
}
