// Finds which groups of words a record has, ignoring ASCII case. Each of the record's words is
// looked up once, so a long claim takes little longer than a short one.
import ./records { Record }

// A set of groups is a u64, with a bit for each group's position.
pub const max_groups = 64

// Up to this many words, comparing with each is quicker than lowering the case and hashing.
const max_words_to_scan = 16

pub type WordIndex {
  pub readonly groups: List<List<Text>>,
  groups_by_word: Map<Text, u64>,  // Its keys are in lower case.
  sketches: u64,                   // This has the bit for each word's sketch.
}

pub fn WordIndex.new(take groups: List<List<Text>>) -> WordIndex {
  require groups.size <= max_groups

  var groups_by_word = Map<Text, u64>(), sketches: u64 = 0
  for at, group in groups {
    for word in group {
      groups_by_word.get_or_insert(word.lower_ascii(), 0) |= u64(1) << at
      sketches |= u64(1) << sketch(word)
    }
  }

  WordIndex { groups, groups_by_word, sketches }
}

// Returns the number of groups of which the record has at least one word.
pub fn WordIndex.count_present(self, record: Record) -> Size {
  var present: u64 = 0
  for word in record.words { present |= @groups_with(word) }
  present.count_ones()
}

fn WordIndex.groups_with(self, word: Str) -> u64 {
  if (@sketches >> sketch(word)) & 1 == 0 { return 0 }
  if @groups_by_word.size > max_words_to_scan {
    return @groups_by_word.get(word.lower_ascii()) else 0
  }

  for other, groups in @groups_by_word {
    if word.equals_no_case_ascii(other) { return groups }
  }

  0
}

// A rough hash that ignores case. For a short claim, it rules out most words without reading them.
fn sketch(word: [u8]) -> Int {
  if word.is_empty() { return 0 }
  (Int(word[0].lower_ascii()) + 5 * Int(word[word.size - 1].lower_ascii()) + 11 * word.size) % 64
}
