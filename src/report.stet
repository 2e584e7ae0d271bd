// Turns what was gathered into the output. It sees no timing, so the order in which calls ended
// can't matter (P5).
import ./gather { Outcome, Search }
import ./matching
import ./query { Query }
import ./ranking { Match }
import ./records { Record }
import ./status { Status, Summary }
import ./syntax

pub data Report { summary: Summary, text: Text }

data Findings { status: Status, matches: List<Match> = [] }

pub fn report(query: Query, searches: [Search]) -> Report {
  require not searches.is_empty()

  var statuses = List<Status>(), matches = List<Match>(), depot_lines = ""
  for search in searches {
    findings = examine(query, search.depot, search.outcome)
    depot_lines.add("depot {search.depot} {findings.status.name} tries {search.calls} ")
    depot_lines.add("matches {findings.matches.size}\n")
    statuses.push(findings.status)
    matches.append(findings.matches)
  }

  summary = status.summarize(statuses)
  total = matches.size
  shown = ranking.rank(matches, query.show)

  var text = "result {summary.state.word} {summary.complete}/{summary.depots} "
  text.add("matches {total} shown {shown.size}\n")
  text.add(depot_lines)
  for index, entry in shown { text.add(match_line(index + 1, entry)) }
  Report { summary, text }
}

// R2, R6 to R8: the status that a search's outcome earns.
spec fn status_for(outcome: Outcome) -> Status {
  match outcome {
    :answered(answer) => if records.is_valid_answer(answer.value) { :complete } else { :malformed }
    :garbled => :malformed
    :failed => :failed
    :timeout => :timeout
    :deadline => :deadline
    :cancelled => :cancelled
  }
}

// There's one match for each record that scores, with that record's own score and fields.
spec fn are_matches_of(matches: [Match], query: Query, depot: Str, valid: [Record]) -> Bool {
  scoring = valid.filter(record => matching.score(query.words, query.since, record) is not none)
  matches.size == scoring.size
    and every at, record in scoring { is_match_of(matches[at], query, depot, record) }
}

spec fn is_match_of(entry: Match, query: Query, depot: Str, record: Record) -> Bool {
  matching.score(query.words, query.since, record) == entry.score
    and entry.time == record.time
    and entry.tag == record.tag
    and entry.depot == depot
    and entry.words == record.words.join(" ")
}

fn examine(query: Query, depot: Str, outcome: Outcome) -> Findings {
  claim result.status == status_for(outcome)

  // R4: a complete depot's matches are exactly its records that score.
  claim if result.status == :complete {
    outcome is :answered(answer)
      and records.parse_answer(answer.value) is some(valid)
      and are_matches_of(result.matches, query, depot, valid)
  }

  // R10: only a complete depot contributes matches.
  claim result.status == :complete or result.matches.is_empty()

  // A depot that didn't answer is never called complete.
  claim if result.status == :complete { outcome is :answered(_) }

  match outcome {
    :answered(answer) => examine_answer(query, depot, answer.value)
    :garbled => Findings { status: :malformed }
    :failed => Findings { status: :failed }
    :timeout => Findings { status: :timeout }
    :deadline => Findings { status: :deadline }
    :cancelled => Findings { status: :cancelled }
  }
}

fn examine_answer(query: Query, depot: Str, answer: [List<u8>]) -> Findings {
  valid = records.parse_answer(answer) else return Findings { status: :malformed }
  matches = valid.filter_map(record => {
    score = try matching.score(query.words, query.since, record)
    Match { score, time: record.time, tag: record.tag, depot, words: record.words.join(" ") }
  })

  Findings { status: :complete, matches }
}

fn match_line(rank: Int, entry: Match) -> Text {
  time = syntax.format_time(entry.time)
  "match {rank} score {entry.score} {time} {entry.tag} {entry.depot} {entry.words}\n"
}
