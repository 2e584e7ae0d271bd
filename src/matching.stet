// Compares a record with the claim's terms and words (R3, R4).
import ./records { Record }
import ./word_index { WordIndex }
import ./word_rules { is_among, is_present }

// The names that one thing goes by, such as umbrella and brolly.
pub type Term = List<Text> where 1 <= it.size <= 8

// What the thing has to be, may be and isn't, as the claim's three lines wrote it. A list is empty
// exactly if its line was left out. Repeats are found, and words indexed, once for all the depots.
pub type Sought {
  pub readonly need: List<Term>,
  pub readonly words: List<Term>,
  pub readonly without: List<Text>,
  needed: WordIndex,
  distinct: WordIndex,
  ruled_out: WordIndex,
}
  claim @needed.groups == @need
  claim @distinct.groups == first_mentions(@need + @words, @need.size + @words.size)
  claim @ruled_out.groups == [@without]

// Terms with the same set of words are one term.
spec fn is_same_term(a: [Text], b: [Text]) -> Bool {
  (every word in a { is_among(word, b) }) and every word in b { is_among(word, a) }
}

spec fn is_repeat(terms: [Term], at: Int) -> Bool {
  0 <= at < terms.size and any earlier in 0..at { is_same_term(terms[at], terms[earlier]) }
}

// Those of the first `count` terms that aren't repeats.
spec fn first_mentions(terms: [Term], count: Int) -> [Term] {
  if not 0 < count <= terms.size { return [] }
  earlier = first_mentions(terms, count - 1)
  if is_repeat(terms, count - 1) { earlier } else { earlier + [terms[count - 1]] }
}

// The number of distinct terms that the record has.
spec fn distinct_present(terms: [Term], record: Record) -> Int {
  range_list(0, terms.size).count(at => is_present(terms[at], record) and not is_repeat(terms, at))
}

// R4: a record qualifies if it has a term, has every `need` term, and is recent enough.
spec fn qualifies(sought: Sought, since: Moment, record: Record) -> Bool {
  distinct_present(sought.need + sought.words, record) >= 1
    and (every term in sought.need { is_present(term, record) })
    and record.time >= since
}

proof fn same_terms_are_present_together(a: [Text], b: [Text], record: Record) {
  claim if is_same_term(a, b) and is_present(a, record) { is_present(b, record) }
}

// Leaving out the repeats changes no score, and loses no term that the record has.
proof fn first_mentions_score(terms: [Term], count: Int, record: Record) {
  require 0 <= count <= terms.size

  spec points = first_mentions(terms, count).count(term => is_present(term, record))
  claim points
    == range_list(0, count).count(at => is_present(terms[at], record) and not is_repeat(terms, at))
  claim points > 0 or every at in 0..count { not is_present(terms[at], record) }

  if count > 0 {
    first_mentions_score(terms, count - 1, record)
    spec last = terms[count - 1]
    prove every earlier in 0..count - 1 {
      if is_same_term(last, terms[earlier]) and is_present(last, record) {
        is_present(terms[earlier], record)
      }
    } by {
      same_terms_are_present_together(last, terms[earlier], record)
    }

    prove points
      == first_mentions(terms, count - 1).count(term => is_present(term, record))
        + Int(is_present(last, record) and not is_repeat(terms, count - 1))
  }
}

pub fn Sought.new(need: [Term], words: [Term], without: [Text]) -> Sought {
  require need.size + words.size <= word_index.max_groups

  claim result.need == need and result.words == words and result.without == without

  terms = need + words
  var distinct = List<Term>()
  for at, term in terms {
    invariant distinct == first_mentions(terms, at)

    if not terms[..at].any(earlier => has_same_words(term, earlier)) { distinct.push(term) }
  }

  Sought {
    need,
    words,
    without,
    needed: WordIndex(need),
    distinct: WordIndex(distinct),
    ruled_out: WordIndex([without]),
  }
}

pub spec fn is_in_any_term(sought: Sought, word: [u8]) -> Bool {
  any term in sought.need + sought.words { is_among(word, term) }
}

pub fn Sought.mentions(self, word: Str) -> Bool {
  claim result == is_in_any_term(self, word)

  @need.any(term => has_word(term, word)) or @words.any(term => has_word(term, word))
}

fn has_same_words(a: Term, b: Term) -> Bool {
  a.all(word => has_word(b, word)) and b.all(word => has_word(a, word))
}

fn has_word(term: Term, word: Str) -> Bool { term.any(other => word.equals_no_case_ascii(other)) }

pub fn Sought.rules_out(self, record: Record) -> Bool {
  // R4: any one `without` word rules a record out.
  claim result == is_present(@without, record)

  @ruled_out.is_any_present(record)
}

// Returns the record's score, or none if it doesn't qualify.
pub fn score(sought: Sought, since: Moment, record: Record) -> Size? {
  // P1: there's a score exactly when the record qualifies by R4, and it's the count in R3.
  claim (result is not none) == qualifies(sought, since, record)
  claim if result is some(points) {
    points == distinct_present(sought.need + sought.words, record)
  }

  // A record that's recent enough and lacks nothing that's needed is never overlooked, whichever
  // name it uses for a term.
  claim if record.time >= since and every term in sought.need { is_present(term, record) } {
    every term in sought.need + sought.words {
      if is_present(term, record) { result is not none }
    }
  }

  if record.time < since or sought.needed.count_present(record) < sought.need.size { return none }

  proof first_mentions_score(
    sought.need + sought.words,
    sought.need.size + sought.words.size,
    record,
  )
  points = sought.distinct.count_present(record)
  if points == 0 { none } else { points }
}
