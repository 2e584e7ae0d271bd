// What it means for two words to be the same, and for a record to have one (R3). Only claims use
// these, so they share nothing with the code that compares words.
import ./records { Record }

spec fn lower_case(c: u8) -> Int {
  if 'A' <= c <= 'Z' { Int(c) + 32 } else { Int(c) }
}

// Words compare whole, ignoring ASCII case.
spec fn is_same_word(a: [u8], b: [u8]) -> Bool {
  a.size == b.size and every i in 0..a.size { lower_case(a[i]) == lower_case(b[i]) }
}

pub spec fn is_among(word: [u8], words: [Text]) -> Bool {
  any other in words { is_same_word(word, other) }
}

// The record has at least one of the words.
pub spec fn is_present(words: [Text], record: Record) -> Bool {
  any word in words {
    any other in record.words { is_same_word(word, other) }
  }
}
