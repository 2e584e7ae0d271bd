// Examines how one depot's search ended, and finds the matches in its answer (R2, R4). The code
// comes first, then the terms that its claims use, and then the proof of P7.
import ./matching
import ./query { Query }
import ./ranking { Match }
import ./records { Record }
import ./status { Outcome, Status }
import ./word_rules { is_present }

pub data Findings {
  status: Status,
  matches: List<Match> = [],
  excluded: Size = 0,
  bad_record: Int? = none,  // This is the place of the answer's first bad record, if it has one.
}

pub fn examine(query: Query, depot: Str, outcome: Outcome) -> Findings {
  claim result.status == status_for(outcome)
  claim is_bad_record_of(result.bad_record, outcome)

  // R4: a complete depot has answered, and its matches are exactly its records that qualify and
  // aren't ruled out. The others that qualify are counted as excluded.
  claim if result.status == :complete {
    outcome is :answered(answer)
      and records.parse_answer(answer.value) is :valid(valid)
      and are_matches_of(result.matches, query, depot, valid)
      and result.excluded == valid.count(record => is_excluded(query, record))
  }

  // R10: only a complete depot has matches or excluded records.
  claim result.status == :complete or (result.matches.is_empty() and result.excluded == 0)

  match outcome {
    :answered(answer) => examine_answer(query, depot, answer.value)
    :malformed => Findings { status: :malformed }
    :failed => Findings { status: :failed }
    :timeout => Findings { status: :timeout }
    :deadline => Findings { status: :deadline }
    :cancelled => Findings { status: :cancelled }
  }
}

fn examine_answer(query: Query, depot: Str, answer: [List<u8>]) -> Findings {
  match records.parse_answer(answer) {
    :valid(valid) => find_matches(query, depot, valid)
    :bad_record(place) => Findings { status: :malformed, bad_record: place }
  }
}

fn find_matches(query: Query, depot: Str, valid: [Record]) -> Findings {
  var matches = List<Match>(), excluded = 0
  for record in valid {
    score = matching.score(query.sought, query.since, record) else continue
    if query.sought.rules_out(record) {
      excluded += 1
    } else {
      words = record.words.join(" ")
      matches.push(Match { score, time: record.time, tag: record.tag, depot, words })
    }
  }

  Findings { status: :complete, matches, excluded }
}

// R2, R6 to R8: the status that a search's outcome earns.
pub spec fn status_for(outcome: Outcome) -> Status {
  match outcome {
    :answered(answer) => if records.is_valid_answer(answer.value) { :complete } else { :malformed }
    :malformed => :malformed
    :failed => :failed
    :timeout => :timeout
    :deadline => :deadline
    :cancelled => :cancelled
  }
}

// R12: only an answer has a bad record, and every answer that isn't valid has a first one.
pub spec fn is_bad_record_of(bad_record: Int?, outcome: Outcome) -> Bool {
  if outcome is :answered(answer) and not records.is_valid_answer(answer.value) {
    bad_record is some(place) and records.is_first_bad(answer.value, place)
  } else {
    bad_record is none
  }
}

// By P1, a record has a score exactly if it qualifies.
spec fn has_score(query: Query, record: Record) -> Bool {
  matching.score(query.sought, query.since, record) is not none
}

spec fn is_match(query: Query, record: Record) -> Bool {
  has_score(query, record) and not is_present(query.sought.without, record)
}

spec fn is_excluded(query: Query, record: Record) -> Bool {
  has_score(query, record) and is_present(query.sought.without, record)
}

// There's one entry for each record that's a match, with that record's own score and fields.
spec fn are_matches_of(matches: [Match], query: Query, depot: Str, valid: [Record]) -> Bool {
  kept = valid.filter(record => is_match(query, record))
  matches.size == kept.size
    and every at, record in kept { is_entry_for(matches[at], query, depot, record) }
}

spec fn is_entry_for(entry: Match, query: Query, depot: Str, record: Record) -> Bool {
  matching.score(query.sought, query.since, record) == entry.score
    and entry.time == record.time
    and entry.tag == record.tag
    and entry.depot == depot
    and entry.words == record.words.join(" ")
}

// `plain` is the same claim as `query`, with no `without` line.
spec fn is_plain_form_of(plain: Query, query: Query) -> Bool {
  plain == Query { ..query, sought: plain.sought }
    and plain.sought.need == query.sought.need
    and plain.sought.words == query.sought.words
    and plain.sought.without.is_empty()
}

// P7: nothing is ruled out unseen.
pub proof fn without_only_removes(query: Query, plain: Query, depot: Str, outcome: Outcome) {
  require is_plain_form_of(plain, query)

  spec before = examine(plain, depot, outcome)
  spec after = examine(query, depot, outcome)
  claim after.status == before.status
  claim after.matches.size + after.excluded == before.matches.size
  claim every entry in after.matches { before.matches.has(entry) }

  if outcome is :answered(answer) and records.parse_answer(answer.value) is :valid(valid) {
    kept_and_excluded_add_up(query, plain, valid)
    spec kept = valid.filter(record => is_match(query, record))
    spec all = valid.filter(record => is_match(plain, record))
    prove every record in kept { all.has(record) }
    prove every record in all {
      any entry in before.matches { is_entry_for(entry, query, depot, record) }
    }
  }
}

proof fn kept_and_excluded_add_up(query: Query, plain: Query, valid: [Record]) {
  require is_plain_form_of(plain, query)

  claim valid.count(record => is_match(query, record))
      + valid.count(record => is_excluded(query, record))
    == valid.count(record => is_match(plain, record))

  if valid.size > 0 {
    kept_and_excluded_add_up(query, plain, valid[..valid.size - 1])
  }
}
