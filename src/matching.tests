const three: List<Text> = ["teacher", "employer", "community"]

test "a referee who fits two kinds is shifted to make room" {
  puzzle = Puzzle { places: three, ticks: [["teacher", "employer"], ["teacher"], ["community"]] }
  expect puzzle.solve() == [some(1), some(0), some(2)] and puzzle.is_complete()
}

test "a shift can take a chain of moves" {
  ticks: List<List<Text>> = [["teacher", "community"], ["teacher", "employer"], ["employer"]]
  expect Puzzle { places: three, ticks }.solve() == [some(1), some(2), some(0)]
}

test "a referee who ticks everything fills one place" {
  puzzle = Puzzle { places: three, ticks: [three] }
  expect puzzle.solve() == [some(0), none, none] and not puzzle.is_complete()
}

test "three statements that tick every kind between them can still fall short" {
  ticks: List<List<Text>> = [["teacher"], ["teacher"], ["employer", "community"]]
  expect not Puzzle { places: three, ticks }.is_complete()
}

test "two places of one kind take two referees" {
  places: List<Text> = ["teacher", "teacher"]
  expect not Puzzle { places, ticks: [["teacher"]] }.is_complete()
  expect Puzzle { places, ticks: [["teacher"], ["teacher"]] }.is_complete()
}

expect Puzzle { places: three, ticks: [] }.solve() == [none, none, none]
