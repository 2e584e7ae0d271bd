// Turns what was gathered into the output. It sees no timing, so the order in which calls ended
// can't matter (P5).
import ./findings { examine, is_bad_record_of, status_for }
import ./gather { Search }
import ./query { Query }
import ./ranking { Match }
import ./records
import ./status { Status, Summary }
import ./syntax

// `depots` has every depot's line, and `listed` has those that are left after `hide empty`.
// `total` counts all the matches, and `shown` has those that are left after `show`.
// `excluded` is none if the claim has no `without`.
pub data Report {
  summary: Summary,
  depots: List<DepotLine>,
  listed: List<DepotLine>,
  total: Size,
  excluded: Int?,
  shown: List<Match>,
}

// `bad_record` is the place of the first bad record in the depot's answer, if there's one.
pub data DepotLine {
  depot: Text,
  status: Status,
  calls: Int,
  matches: Size,
  excluded: Size,
  bad_record: Int?,
}

// R11: a depot whose answer is missing may have the item, and so may one whose records were ruled
// out, so neither is empty.
fn DepotLine.is_empty(self) -> Bool { @status == :complete and @matches == 0 and @excluded == 0 }

pub spec fn has_valid_answer(search: Search) -> Bool {
  search.outcome is :answered(answer) and records.is_valid_answer(answer.value)
}

pub fn report(query: Query, searches: [Search]) -> Report {
  require not searches.is_empty()

  // Each search has one line, in order, with its own depot, status, calls and counts.
  claim result.depots.size == searches.size
  claim every at, search in searches {
    line = result.depots[at]
    line.depot == search.depot
      and line.status == status_for(search.outcome)
      and line.calls == search.calls
      and line.matches == examine(query, search.depot, search.outcome).matches.size
      and line.excluded == examine(query, search.depot, search.outcome).excluded
      and line.bad_record == examine(query, search.depot, search.outcome).bad_record
  }

  // P9: a depot's line has the place of its answer's first bad record, exactly if there's one.
  claim every at, search in searches {
    is_bad_record_of(result.depots[at].bad_record, search.outcome)
  }

  // Staff are never sent to mend a register that gave a valid answer, or none at all.
  claim every line in result.depots { line.bad_record is none or line.status == :malformed }

  // R11: `hide empty` leaves out exactly the complete depots with no match and no excluded record.
  claim result.listed
    == if query.hides_empty {
      result.depots.filter(line => line.status != :complete or line.matches + line.excluded > 0)
    } else {
      result.depots
    }

  // P8: a depot is never left out if it has a match or an excluded record, or its answer is
  // missing.
  claim every line in result.depots {
    if line.matches > 0 or line.excluded > 0 { result.listed.has(line) }
  }

  claim every at, search in searches {
    has_valid_answer(search) or result.listed.has(result.depots[at])
  }

  // M is the sum of the Ks, and C, D and the state are those of the depots' lines.
  claim result.total == result.depots.sum(line => line.matches)
  claim result.summary == status.summarize(result.depots.map(line => line.status))

  // Exactly when the claim has `without`, there's a total of the depots' excluded records.
  claim (result.excluded is none) == query.without.is_empty()
  claim if result.excluded is some(sum) { sum == result.depots.sum(line => line.excluded) }

  // What's shown is the ranking of all the depots' matches, cut off at `show`.
  claim result.shown == ranking.rank(
    searches.flat_map(search => examine(query, search.depot, search.outcome).matches),
    query.show,
  )

  // The result is complete exactly if every depot gave a valid answer, and none if no depot did.
  claim (result.summary.state == :complete) == every search in searches { has_valid_answer(search) }
  claim (result.summary.state == :nothing)
    == every search in searches { not has_valid_answer(search) }

  // Nothing is shown from a depot that gave a bad record, or no answer.
  claim every entry in result.shown {
    any search in searches { search.depot == entry.depot and has_valid_answer(search) }
  }

  var depots = List<DepotLine>(), matches = List<Match>()
  for done, search in searches {
    invariant depots.size == done
    invariant matches.size == depots.sum(line => line.matches)
    invariant matches
      == searches[..done].flat_map(each => examine(query, each.depot, each.outcome).matches)

    found = examine(query, search.depot, search.outcome)
    depots.push(DepotLine {
      depot: search.depot,
      status: found.status,
      calls: search.calls,
      matches: found.matches.size,
      excluded: found.excluded,
      bad_record: found.bad_record,
    })

    matches.append(found.matches)
  }

  summary = status.summarize(depots.map(line => line.status))
  listed = depots.filter(line => not (query.hides_empty and line.is_empty()))
  total = matches.size
  excluded = if query.without.is_empty() { none } else { depots.sum(line => line.excluded) }
  Report { summary, depots, listed, total, excluded, shown: ranking.rank(matches, query.show) }
}

// P8: `hide empty` changes nothing in the report but which depots are listed. `plain` is the same
// claim without that line.
pub proof fn hiding_changes_nothing_else(query: Query, plain: Query, searches: [Search]) {
  require identical(plain, Query { ..query, hides_empty: false }), not searches.is_empty()

  spec before = report(plain, searches)
  spec after = report(query, searches)
  claim after == Report { ..before, listed: after.listed }

  prove every search in searches {
    examine(query, search.depot, search.outcome) == examine(plain, search.depot, search.outcome)
  }
}

pub fn Report.text(self) -> Text {
  var text = "result {@summary.state.word} {@summary.complete}/{@summary.depots} "
  text.add("matches {@total} shown {@shown.size}")
  if @excluded is some(count) { text.add(" excluded {count}") }
  text.add("\n")

  for line in @listed {
    text.add("depot {line.depot} {line.status.name} tries {line.calls} matches {line.matches}")
    if @excluded is not none { text.add(" excluded {line.excluded}") }
    text.add("\n")
  }

  for index, entry in @shown { text.add(match_line(index + 1, entry)) }
  text
}

fn match_line(rank: Int, entry: Match) -> Text {
  time = syntax.format_time(entry.time)
  "match {rank} score {entry.score} {time} {entry.tag} {entry.depot} {entry.words}\n"
}
