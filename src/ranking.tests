fn found(score: Size, minute: Int, tag: Str, depot: Str) -> Match {
  Match { score, time: Moment.from_seconds(minute * 60), tag, depot, words: "hat" }
}

// Each entry comes after the one above it for a different reason.
fn in_order() -> List<Match> {
  [
    found(2, 9, "z", "z"),
    found(1, 0, "z", "z"),
    found(1, 1, "N-1", "z"),
    found(1, 1, "N-10", "z"),
    found(1, 1, "N-2", "z"),
    found(1, 1, "a", "north"),
    found(1, 1, "a", "south"),
  ]
}

test "matches sort by score, time, tag and then depot" {
  expect rank(in_order().reversed(), none) == in_order()
  expect rank([], none).is_empty()
}

test "a cap keeps the best matches" {
  expect rank(in_order().reversed(), 2) == in_order()[..2]
  expect rank(in_order().reversed(), 1000) == in_order()
}
