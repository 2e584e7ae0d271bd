// Finds which groups of words a record has, ignoring ASCII case. Each of the record's words is
// looked up once, so a long claim takes little longer than a short one.
import ./records { Record }
import ./word_rules { is_among, is_present }

// A set of small numbers is kept in a u64, which has this many bits.
const set_bits = 64

// A set of groups has a bit for each group's position, and a set of sketches has one for each value
// that `sketch` can return.
pub const max_groups = set_bits
const sketch_values = set_bits

// Up to this many words, comparing with each is quicker than lowering the case and hashing.
const max_words_to_scan = 16

pub type WordIndex {
  pub readonly groups: List<List<Text>>,
  groups_by_word: Map<Text, u64>,  // Its keys are in lower case.
  sketches: u64,                   // This has the bit for each word's sketch.
}
  claim @groups.size <= max_groups
  claim every key: Text {
    every at in 0..max_groups {
      is_listed(@groups_by_word, key, at) == is_in_group(@groups, at, key)
    }
  }
  claim every key, _ in @groups_by_word { is_lowered(key) and has_bit(@sketches, sketch(key)) }

spec fn is_lowered(word: [u8]) -> Bool {
  every c in word { not 'A' <= c <= 'Z' }
}

spec fn is_listed(groups_by_word: Map<Text, u64>, key: Text, at: Int) -> Bool {
  groups_by_word.get(key) is some(groups) and has_bit(groups, at)
}

spec fn is_in_group(groups: [List<Text>], at: Int, key: Str) -> Bool {
  0 <= at < groups.size and any word in groups[at] { word.lower_ascii() == key }
}

pub fn WordIndex.new(take groups: List<List<Text>>) -> WordIndex {
  require groups.size <= max_groups

  claim result.groups == old groups

  var groups_by_word = Map<Text, u64>(), sketches: u64 = 0
  for at, group in groups {
    invariant every key, _ in groups_by_word { is_lowered(key) and has_bit(sketches, sketch(key)) }

    // Each word is listed for exactly the groups so far that have it.
    invariant every key: Text {
      every k in 0..max_groups {
        is_listed(groups_by_word, key, k) == (k < at and is_in_group(groups, k, key))
      }
    }

    for done, word in group {
      invariant every key, _ in groups_by_word {
        is_lowered(key) and has_bit(sketches, sketch(key))
      }

      invariant every key: Text {
        every k in 0..max_groups {
          is_listed(groups_by_word, key, k)
            == ((k < at and is_in_group(groups, k, key))
              or (k == at and any i in 0..done { group[i].lower_ascii() == key }))
        }
      }

      key = word.lower_ascii()
      sketches = with_bit(sketches, sketch(key))
      groups_by_word[key] = with_bit(groups_by_word.get(key) else 0, at)
    }
  }

  WordIndex { groups, groups_by_word, sketches }
}

fn with_bit(bits: u64, at: Int) -> u64 {
  require 0 <= at < set_bits

  claim every k in 0..set_bits { has_bit(result, k) == (has_bit(bits, k) or k == at) }

  bits | (u64(1) << at)
}

// Returns the number of groups of which the record has at least one word.
pub fn WordIndex.count_present(self, record: Record) -> Size {
  claim result == @groups.count(group => is_present(group, record))

  var present: u64 = 0
  for done, word in record.words {
    invariant every at in 0..max_groups {
      has_bit(present, at)
        == (at < @groups.size and any i in 0..done { is_among(record.words[i], @groups[at]) })
    }

    present |= @groups_with(word)
  }

  proof ones_are_counted(present, @groups, record, @groups.size)
  present.count_ones()
}

// Returns true if the record has any word of any group.
pub fn WordIndex.is_any_present(self, record: Record) -> Bool {
  claim result == any group in @groups { is_present(group, record) }

  record.words.any(word => @groups_with(word) != 0)
}

fn WordIndex.groups_with(self, word: Str) -> u64 {
  claim every at in 0..max_groups {
    has_bit(result, at) == (at < @groups.size and is_among(word, @groups[at]))
  }

  spec key = word.lower_ascii()
  prove every at in 0..@groups.size {
    is_in_group(@groups, at, key) == is_among(word, @groups[at])
  } by {
    among_when_lowered(word, @groups[at])
  }

  prove sketch(key) == sketch(word)
  if (@sketches >> sketch(word)) & 1 == 0 { return 0 }
  if @groups_by_word.size > max_words_to_scan {
    return @groups_by_word.get(word.lower_ascii()) else 0
  }

  for other, groups in @groups_by_word {
    if word.equals_no_case_ascii(other) { return groups }
  }

  0
}

// A rough hash that ignores case. For a short claim, it rules out most words without reading them.
//
// The weights only affect speed. They differ so that words such as "top" and "pot" get different
// sketches, and they're odd so that no bit of the last letter or of the size is multiplied away.
fn sketch(word: [u8]) -> Int {
  if word.is_empty() { return 0 }
  first = Int(word[0].lower_ascii())
  last = Int(word[word.size - 1].lower_ascii())
  (first + 5 * last + 11 * word.size) % sketch_values
}

proof fn among_when_lowered(word: Str, group: [Text]) {
  claim is_among(word, group) == any other in group { other.lower_ascii() == word.lower_ascii() }
}

// If the bits stand for those of the first `count` groups that are present, they count them.
proof fn ones_are_counted(bits: u64, groups: [List<Text>], record: Record, count: Int) {
  require 0 <= count <= groups.size <= max_groups
  require every at in 0..max_groups {
    has_bit(bits, at) == (at < count and is_present(groups[at], record))
  }

  claim bits.count_ones() == groups[..count].count(group => is_present(group, record))

  if count > 0 {
    spec rest = bits & ~(u64(1) << (count - 1))
    clearing_a_bit(bits, count - 1)
    ones_are_counted(rest, groups, record, count - 1)
  }
}

proof fn clearing_a_bit(bits: u64, at: Int) {
  require 0 <= at < set_bits

  spec rest = bits & ~(u64(1) << at)
  claim every k in 0..set_bits { has_bit(rest, k) == (has_bit(bits, k) and k != at) }
  claim bits.count_ones() == rest.count_ones() + Int(has_bit(bits, at))
}
