// Turns what was gathered into the output. It sees no timing, so the order in which calls ended
// can't matter (P5).
import ./gather { Outcome, Search }
import ./matching
import ./query { Query }
import ./ranking { Match }
import ./records { Record }
import ./status { Status, Summary }
import ./syntax
import ./word_index { WordIndex }

// `depots` has every depot's line, and `listed` has those that are left after `hide empty`.
// `total` counts all the matches, and `shown` has those that are left after `show`.
// `excluded` is none if the claim has no `without`.
pub data Report {
  summary: Summary,
  depots: List<DepotLine>,
  listed: List<DepotLine>,
  total: Size,
  excluded: Int?,
  shown: List<Match>,
}

// `bad_record` is the place of the first bad record in the depot's answer, if there's one.
pub data DepotLine {
  depot: Text,
  status: Status,
  calls: Int,
  matches: Size,
  excluded: Size,
  bad_record: Int?,
}

// R11: a depot whose answer is missing may have the item, and so may one whose records were ruled
// out, so neither is empty.
fn DepotLine.is_empty(self) -> Bool { @status == :complete and @matches == 0 and @excluded == 0 }

data Findings {
  status: Status,
  matches: List<Match> = [],
  excluded: Size = 0,
  bad_record: Int? = none,
}

pub spec fn has_valid_answer(search: Search) -> Bool {
  search.outcome is :answered(answer) and records.is_valid_answer(answer.value)
}

pub fn report(query: Query, searches: [Search]) -> Report {
  require not searches.is_empty()

  // Each search has one line, in order, with its own depot, status, calls and counts.
  claim result.depots.size == searches.size
  claim every at, search in searches {
    line = result.depots[at]
    line.depot == search.depot
      and line.status == status_for(search.outcome)
      and line.calls == search.calls
      and line.matches == examine(query, search.depot, search.outcome).matches.size
      and line.excluded == examine(query, search.depot, search.outcome).excluded
      and line.bad_record == examine(query, search.depot, search.outcome).bad_record
  }

  // P9: a depot's line has the place of its answer's first bad record, exactly if there's one.
  claim every at, search in searches {
    is_bad_record_of(result.depots[at].bad_record, search.outcome)
  }

  // Staff are never sent to mend a register that gave a valid answer, or none at all.
  claim every line in result.depots { line.bad_record is none or line.status == :malformed }

  // R11: `hide empty` leaves out exactly the complete depots with no match and no excluded record.
  claim result.listed
    == if query.hides_empty {
      result.depots.filter(line => line.status != :complete or line.matches + line.excluded > 0)
    } else {
      result.depots
    }

  // P8: a depot is never left out if it has a match or an excluded record, or its answer is
  // missing.
  claim every line in result.depots {
    if line.matches > 0 or line.excluded > 0 { result.listed.has(line) }
  }

  claim every at, search in searches {
    has_valid_answer(search) or result.listed.has(result.depots[at])
  }

  // M is the sum of the Ks, and C, D and the state are those of the depots' lines.
  claim result.total == result.depots.sum(line => line.matches)
  claim result.summary == status.summarize(result.depots.map(line => line.status))

  // Exactly when the claim has `without`, there's a total of the depots' excluded records.
  claim (result.excluded is none) == query.without.is_empty()
  claim if result.excluded is some(sum) { sum == result.depots.sum(line => line.excluded) }

  // What's shown is the ranking of all the depots' matches, cut off at `show`.
  claim result.shown == ranking.rank(
    searches.flat_map(search => examine(query, search.depot, search.outcome).matches),
    query.show,
  )

  // The result is complete exactly if every depot gave a valid answer, and none if no depot did.
  claim (result.summary.state == :complete) == every search in searches { has_valid_answer(search) }
  claim (result.summary.state == :nothing)
    == every search in searches { not has_valid_answer(search) }

  // Nothing is shown from a depot that gave a bad record, or no answer.
  claim every entry in result.shown {
    any search in searches { search.depot == entry.depot and has_valid_answer(search) }
  }

  var depots = List<DepotLine>(), matches = List<Match>()
  for done, search in searches {
    invariant depots.size == done
    invariant matches.size == depots.sum(line => line.matches)
    invariant matches
      == searches[..done].flat_map(each => examine(query, each.depot, each.outcome).matches)

    findings = examine(query, search.depot, search.outcome)
    depots.push(DepotLine {
      depot: search.depot,
      status: findings.status,
      calls: search.calls,
      matches: findings.matches.size,
      excluded: findings.excluded,
      bad_record: findings.bad_record,
    })

    matches.append(findings.matches)
  }

  summary = status.summarize(depots.map(line => line.status))
  listed = depots.filter(line => not (query.hides_empty and line.is_empty()))
  total = matches.size
  excluded = if query.without.is_empty() { none } else { depots.sum(line => line.excluded) }
  Report { summary, depots, listed, total, excluded, shown: ranking.rank(matches, query.show) }
}

// P8: `hide empty` changes nothing in the report but which depots are listed. `plain` is the same
// claim without that line.
pub proof fn hiding_changes_nothing_else(query: Query, plain: Query, searches: [Search]) {
  require identical(plain, Query { ..query, hides_empty: false }), not searches.is_empty()

  spec before = report(plain, searches)
  spec after = report(query, searches)
  claim after == Report { ..before, listed: after.listed }
}

// R2, R6 to R8: the status that a search's outcome earns.
spec fn status_for(outcome: Outcome) -> Status {
  match outcome {
    :answered(answer) => if records.is_valid_answer(answer.value) { :complete } else { :malformed }
    :garbled => :malformed
    :failed => :failed
    :timeout => :timeout
    :deadline => :deadline
    :cancelled => :cancelled
  }
}

// R12: only an answer has a bad record, and every answer that isn't valid has a first one.
spec fn is_bad_record_of(bad_record: Int?, outcome: Outcome) -> Bool {
  if outcome is :answered(answer) and not records.is_valid_answer(answer.value) {
    bad_record is some(place) and records.is_first_bad(answer.value, place)
  } else {
    bad_record is none
  }
}

spec fn qualifies(query: Query, record: Record) -> Bool {
  matching.score(query.sought, query.since, record) is not none
}

spec fn is_ruled_out(query: Query, record: Record) -> Bool {
  matching.is_present(query.without, record)
}

// There's one match for each record that qualifies and isn't ruled out, with that record's own
// score and fields.
spec fn are_matches_of(matches: [Match], query: Query, depot: Str, valid: [Record]) -> Bool {
  kept = valid.filter(record => qualifies(query, record) and not is_ruled_out(query, record))
  matches.size == kept.size
    and every at, record in kept { is_match_of(matches[at], query, depot, record) }
}

spec fn is_match_of(entry: Match, query: Query, depot: Str, record: Record) -> Bool {
  matching.score(query.sought, query.since, record) == entry.score
    and entry.time == record.time
    and entry.tag == record.tag
    and entry.depot == depot
    and entry.words == record.words.join(" ")
}

fn examine(query: Query, depot: Str, outcome: Outcome) -> Findings {
  claim result.status == status_for(outcome)
  claim is_bad_record_of(result.bad_record, outcome)

  // R4: a complete depot's matches are exactly its records that qualify and aren't ruled out. The
  // others that qualify are counted as excluded.
  claim if result.status == :complete {
    outcome is :answered(answer)
      and records.parse_answer(answer.value) is :valid(valid)
      and are_matches_of(result.matches, query, depot, valid)
      and result.excluded
        == valid.count(record => qualifies(query, record) and is_ruled_out(query, record))
  }

  // R10: only a complete depot has matches or excluded records.
  claim result.status == :complete or (result.matches.is_empty() and result.excluded == 0)

  // A depot that didn't answer is never called complete.
  claim if result.status == :complete { outcome is :answered(_) }

  match outcome {
    :answered(answer) => examine_answer(query, depot, answer.value)
    :garbled => Findings { status: :malformed }
    :failed => Findings { status: :failed }
    :timeout => Findings { status: :timeout }
    :deadline => Findings { status: :deadline }
    :cancelled => Findings { status: :cancelled }
  }
}

// P7: nothing is ruled out unseen. `plain` is the same claim with no `without` line.
pub proof fn without_only_removes(query: Query, plain: Query, depot: Str, outcome: Outcome) {
  require plain == Query { ..query, without: [] }

  spec before = examine(plain, depot, outcome)
  spec after = examine(query, depot, outcome)
  claim after.status == before.status
  claim after.matches.size + after.excluded == before.matches.size
  claim every entry in after.matches { before.matches.has(entry) }

  if outcome is :answered(answer) and records.parse_answer(answer.value) is :valid(valid) {
    kept_and_excluded_add_up(query, plain, valid)
    spec kept = valid.filter(record => qualifies(query, record) and not is_ruled_out(query, record))
    spec all = valid.filter(record => qualifies(plain, record) and not is_ruled_out(plain, record))
    prove every record in kept { all.has(record) }
    prove every record in all {
      any entry in before.matches { is_match_of(entry, query, depot, record) }
    }
  }
}

proof fn kept_and_excluded_add_up(query: Query, plain: Query, valid: [Record]) {
  require plain == Query { ..query, without: [] }

  claim valid.count(record => qualifies(query, record) and not is_ruled_out(query, record))
      + valid.count(record => qualifies(query, record) and is_ruled_out(query, record))
    == valid.count(record => qualifies(plain, record) and not is_ruled_out(plain, record))

  if valid.size > 0 {
    kept_and_excluded_add_up(query, plain, valid[..valid.size - 1])
  }
}

fn examine_answer(query: Query, depot: Str, answer: [List<u8>]) -> Findings {
  match records.parse_answer(answer) {
    :valid(valid) => find_matches(query, depot, valid)
    :bad_record(place) => Findings { status: :malformed, bad_record: place }
  }
}

fn find_matches(query: Query, depot: Str, valid: [Record]) -> Findings {
  ruled_out = WordIndex([query.without])
  var matches = List<Match>(), excluded = 0
  for record in valid {
    score = matching.score(query.sought, query.since, record) else continue
    if ruled_out.count_present(record) > 0 {
      excluded += 1
    } else {
      words = record.words.join(" ")
      matches.push(Match { score, time: record.time, tag: record.tag, depot, words })
    }
  }

  Findings { status: :complete, matches, excluded }
}

pub fn Report.text(self) -> Text {
  var text = "result {@summary.state.word} {@summary.complete}/{@summary.depots} "
  text.add("matches {@total} shown {@shown.size}")
  if @excluded is some(count) { text.add(" excluded {count}") }
  text.add("\n")

  for line in @listed {
    text.add("depot {line.depot} {line.status.name} tries {line.calls} matches {line.matches}")
    if @excluded is not none { text.add(" excluded {line.excluded}") }
    text.add("\n")
  }

  for index, entry in @shown { text.add(match_line(index + 1, entry)) }
  text
}

fn match_line(rank: Int, entry: Match) -> Text {
  time = syntax.format_time(entry.time)
  "match {rank} score {entry.score} {time} {entry.tag} {entry.depot} {entry.words}\n"
}
