// Reads the lost-property claim. It's called a query here, since `claim` is a word of Stet's.
import ./matching { Sought, Term }
import ./syntax
import ./word_index

const max_depots = 64
const max_per_line = 32
const max_limit_ms = 60_000

// The terms of `need` and `words` are scored from one index, so it has to hold two full lines.
claim 2 * max_per_line <= word_index.max_groups

pub type Depots = List<Text> where 1 <= it.size <= max_depots
type Terms = List<Term> where 1 <= it.size <= max_per_line
type Words = List<Text> where 1 <= it.size <= max_per_line
pub type Tries = Int where 1 <= it <= 5
pub type Cap = Int where 1 <= it <= 1000

pub data Query {
  depots: Depots,
  sought: Sought,
  since: Moment,
  deadline: Duration,
  attempt: Duration,
  tries: Tries,
  show: Cap?,
  hides_empty: Bool,
}

pub type MissingLine { pub key: Text }
pub type ConflictingWord { pub word: Text }

// The lines that have been read so far.
type Draft {
  depots: Depots? = none,
  words: Terms? = none,
  need: Terms? = none,
  without: Words? = none,
  since: Moment? = none,
  deadline: Duration? = none,
  attempt: Duration? = none,
  tries: Tries? = none,
  show: Cap? = none,
  hides_empty: Bool? = none,
}

pub fn parse(input: [u8]) -> Query {
  // A claim that's accepted never rules out a word that it seeks.
  claim if succeeds {
    every word in result.sought.without { not matching.is_in_any_term(result.sought, word) }
  }

  var draft = Draft {}
  syntax.each_line(input, line => draft.add(line))

  // The order of these fields decides which missing line is reported.
  query = Query {
    depots: required(draft.depots, "depots"),
    sought: draft.sought(),
    since: required(draft.since, "since"),
    deadline: required(draft.deadline, "deadline"),
    attempt: required(draft.attempt, "attempt"),
    tries: required(draft.tries, "tries"),
    show: draft.show,
    hides_empty: draft.hides_empty else false,
  }

  if query.sought.without.first_where(word => query.sought.mentions(word)) is some(word) {
    fail ConflictingWord { word }
  }

  query
}

fn required<T: Owned>(take value: T?, key: Str) -> T { value else fail MissingLine { key } }

fn Draft.sought(self) -> Sought {
  if @need is none and @words is none { fail MissingLine { key: "words" } }
  Sought(need: @need else [], words: @words else [], without: @without else [])
}

// Returns false if the line is unknown, repeated or ill-formed.
fn Draft.add(edit self, line: [u8]) -> Bool {
  (key, some(value)) = line.cut(' ') else return false
  match key {
    "depots" => set_once(edit @depots, parse_depots(value))
    "words" => set_once(edit @words, parse_terms(value))
    "need" => set_once(edit @need, parse_terms(value))
    "without" => set_once(edit @without, parse_without(value))
    "since" => set_once(edit @since, syntax.parse_time(value))
    "deadline" => set_once(edit @deadline, parse_limit(value))
    "attempt" => set_once(edit @attempt, parse_limit(value))
    "tries" => set_once(edit @tries, parse_tries(value))
    "show" => set_once(edit @show, parse_cap(value))
    "hide" if value == "empty" => set_once(edit @hides_empty, true)
    else => false
  }
}

fn set_once<T: Owned>(edit slot: T?, take value: T?) -> Bool {
  if slot is not none or value is none { return false }
  slot = value
  true
}

fn parse_depots(value: [u8]) -> Depots? {
  var names = Set<Text>()
  for field in value.split(' ') {
    if not names.add(try syntax.parse_name(field)) { return none }
  }

  Depots.of(names.keys())
}

fn parse_terms(value: [u8]) -> Terms? {
  var terms = List<Term>()
  for field in value.split(' ') { terms.push(try parse_term(field)) }
  Terms.of(terms)
}

fn parse_term(field: [u8]) -> Term? { Term.of(try parse_words(field, '/')) }
fn parse_without(value: [u8]) -> Words? { Words.of(try parse_words(value, ' ')) }

fn parse_words(value: [u8], separator: u8) -> List<Text>? {
  var words = List<Text>()
  for field in value.split(separator) { words.push(try syntax.parse_word(field)) }
  words
}

fn parse_limit(value: [u8]) -> Duration? {
  ms = try syntax.parse_integer(value)
  if 1 <= ms <= max_limit_ms { Duration.from_ms(ms) } else { none }
}

fn parse_tries(value: [u8]) -> Tries? { Tries.of(try syntax.parse_integer(value)) }
fn parse_cap(value: [u8]) -> Cap? { Cap.of(try syntax.parse_integer(value)) }
