// Turns what was gathered into the output. It sees no timing, so the order in which calls ended
// can't matter (P5).
import ./gather { Outcome, Search }
import ./matching
import ./query { Query }
import ./ranking { Match }
import ./records
import ./status { Status, Summary }
import ./syntax

pub data Report { summary: Summary, text: Text }

data Findings { status: Status, matches: List<Match> = [] }

pub fn report(query: Query, searches: [Search]) -> Report {
  require not searches.is_empty()

  var statuses = List<Status>(), matches = List<Match>(), depot_lines = ""
  for search in searches {
    findings = examine(query, search.depot, search.outcome)
    depot_lines.add("depot {search.depot} {findings.status.name} tries {search.calls} ")
    depot_lines.add("matches {findings.matches.size}\n")
    statuses.push(findings.status)
    matches.append(findings.matches)
  }

  summary = status.summarize(statuses)
  total = matches.size
  shown = ranking.rank(matches, query.show)

  var text = "result {summary.state.word} {summary.complete}/{summary.depots} "
  text.add("matches {total} shown {shown.size}\n")
  text.add(depot_lines)
  for index, entry in shown { text.add(match_line(index + 1, entry)) }
  Report { summary, text }
}

fn examine(query: Query, depot: Str, outcome: Outcome) -> Findings {
  // R10: only a complete depot contributes matches.
  claim result.status == :complete or result.matches.is_empty()

  // A depot that didn't answer is never called complete.
  claim if result.status == :complete { outcome is :answered(_) }

  match outcome {
    :answered(answer) => examine_answer(query, depot, answer.value)
    :garbled => Findings { status: :malformed }
    :failed => Findings { status: :failed }
    :timeout => Findings { status: :timeout }
    :deadline => Findings { status: :deadline }
    :cancelled => Findings { status: :cancelled }
  }
}

fn examine_answer(query: Query, depot: Str, answer: [List<u8>]) -> Findings {
  valid = records.parse_answer(answer) else return Findings { status: :malformed }
  matches = valid.filter_map(record => {
    score = try matching.score(query.words, query.since, record)
    Match { score, time: record.time, tag: record.tag, depot, words: record.words.join(" ") }
  })

  Findings { status: :complete, matches }
}

fn match_line(rank: Int, entry: Match) -> Text {
  time = syntax.format_time(entry.time)
  "match {rank} score {entry.score} {time} {entry.tag} {entry.depot} {entry.words}\n"
}
