// Scores a record against the claim's words (R3, R4).
import ./records { Record }

spec fn lower_case(c: u8) -> Int {
  if 'A' <= c <= 'Z' { Int(c) + 32 } else { Int(c) }
}

// Words compare whole, ignoring ASCII case.
spec fn is_same_word(a: [u8], b: [u8]) -> Bool {
  a.size == b.size and every i in 0..a.size { lower_case(a[i]) == lower_case(b[i]) }
}

spec fn is_present(word: [u8], record: Record) -> Bool {
  any other in record.words { is_same_word(word, other) }
}

spec fn is_repeat(words: [Text], at: Int) -> Bool {
  0 <= at < words.size and any earlier in 0..at { is_same_word(words[at], words[earlier]) }
}

// The number of distinct claim words that are in the record.
spec fn distinct_present(words: [Text], record: Record) -> Int {
  range_list(0, words.size).count(at => is_present(words[at], record) and not is_repeat(words, at))
}

// Returns the record's score, or none if it doesn't match.
pub fn score(words: [Text], since: Moment, record: Record) -> Size? {
  // P1: there's a score exactly when R4 holds, and it's the count in R3.
  claim (result is not none) == (distinct_present(words, record) >= 1 and record.time >= since)
  claim if result is some(points) { points == distinct_present(words, record) }

  // A record that's recent enough is never overlooked if it has any of the words.
  claim every word in words {
    if record.time >= since and is_present(word, record) { result is not none }
  }

  if record.time < since { return none }

  var points = 0
  for at, word in words {
    invariant points
      == range_list(0, at).count(i => is_present(words[i], record) and not is_repeat(words, i))
    invariant points > 0 or every i in 0..at { not is_present(words[i], record) }

    if record.words.any(other => word.equals_no_case_ascii(other))
        and not words[..at].any(earlier => word.equals_no_case_ascii(earlier)) {
      points += 1
    }
  }

  if points == 0 { none } else { points }
}
