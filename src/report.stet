// Assembles all the depots' findings into one report. It sees no timing, so the order in which
// calls ended can't matter (P5).
import ./findings { examine, is_bad_record_of, status_for }
import ./gather { Search }
import ./query { Query }
import ./ranking { Match }
import ./records
import ./status { Status, Summary }

// `depots` has every depot, and `listed` has those that keep their line after `hide empty`.
// `total` counts all the matches, and `shown` has those that are left after `show`.
// `excluded` is none if the claim has no `without`.
pub data Report {
  summary: Summary,
  depots: List<DepotResult>,
  listed: List<DepotResult>,
  total: Size,
  excluded: Int?,
  shown: List<Match>,
}

// What became of one depot, whether or not it's listed. `bad_record` is the place of the first bad
// record in its answer, if there's one.
pub data DepotResult {
  name: Text,
  status: Status,
  calls: Int,
  matches: Size,
  excluded: Size,
  bad_record: Int?,
}

// R11: a depot whose answer is missing may have the item, and so may one whose records were ruled
// out, so neither is empty.
fn DepotResult.is_empty(self) -> Bool { @status == :complete and @matches == 0 and @excluded == 0 }

pub spec fn has_valid_answer(search: Search) -> Bool {
  search.outcome is :answered(answer) and records.is_valid_answer(answer.value)
}

pub fn report(query: Query, searches: [Search]) -> Report {
  require not searches.is_empty()

  // Each search has one result, in order, with its own depot, status, calls and counts.
  claim result.depots.size == searches.size
  claim every at, search in searches {
    depot = result.depots[at]
    findings = examine(query, search.depot, search.outcome)
    depot.name == search.depot
      and depot.status == status_for(search.outcome)
      and depot.calls == search.calls
      and depot.matches == findings.matches.size
      and depot.excluded == findings.excluded
      and depot.bad_record == findings.bad_record
  }

  // P9: a depot's result has the place of its answer's first bad record, exactly if there's one.
  claim every at, search in searches {
    is_bad_record_of(result.depots[at].bad_record, search.outcome)
  }

  // Staff are never sent to mend a register that gave a valid answer, or none at all.
  claim every depot in result.depots { depot.bad_record is none or depot.status == :malformed }

  // R11: `hide empty` leaves out exactly the complete depots with no match and no excluded record.
  claim result.listed
    == if query.hides_empty {
      result.depots.filter(depot => depot.status != :complete or depot.matches + depot.excluded > 0)
    } else {
      result.depots
    }

  // P8: a depot is never left out if it has a match or an excluded record, or its answer is
  // missing.
  claim every depot in result.depots {
    if depot.matches > 0 or depot.excluded > 0 { result.listed.has(depot) }
  }

  claim every at, search in searches {
    has_valid_answer(search) or result.listed.has(result.depots[at])
  }

  // M is the sum of the Ks, and C, D and the state are those of the depots' results.
  claim result.total == result.depots.sum(depot => depot.matches)
  claim result.summary == status.summarize(result.depots.map(depot => depot.status))

  // Exactly when the claim has `without`, there's a total of the depots' excluded records.
  claim (result.excluded is none) == query.sought.without.is_empty()
  claim if result.excluded is some(sum) { sum == result.depots.sum(depot => depot.excluded) }

  // What's shown is the ranking of all the depots' matches, cut off at `show`.
  claim result.shown == ranking.rank(
    searches.flat_map(search => examine(query, search.depot, search.outcome).matches),
    query.show,
  )

  // The result is complete exactly if every depot gave a valid answer, and none if no depot did.
  claim (result.summary.state == :complete) == every search in searches { has_valid_answer(search) }
  claim (result.summary.state == :nothing)
    == every search in searches { not has_valid_answer(search) }

  // Nothing is shown from a depot that gave a bad record, or no answer.
  claim every entry in result.shown {
    any search in searches { search.depot == entry.depot and has_valid_answer(search) }
  }

  var depots = List<DepotResult>(), matches = List<Match>()
  for done, search in searches {
    invariant depots.size == done
    invariant matches.size == depots.sum(depot => depot.matches)
    invariant matches
      == searches[..done].flat_map(each => examine(query, each.depot, each.outcome).matches)

    findings = examine(query, search.depot, search.outcome)
    depots.push(DepotResult {
      name: search.depot,
      status: findings.status,
      calls: search.calls,
      matches: findings.matches.size,
      excluded: findings.excluded,
      bad_record: findings.bad_record,
    })

    matches.append(findings.matches)
  }

  summary = status.summarize(depots.map(depot => depot.status))
  listed = depots.filter(depot => not (query.hides_empty and depot.is_empty()))
  total = matches.size
  excluded = if query.sought.without.is_empty() {
    none
  } else {
    depots.sum(depot => depot.excluded)
  }

  Report { summary, depots, listed, total, excluded, shown: ranking.rank(matches, query.show) }
}

// P8: `hide empty` changes nothing in the report but which depots are listed. `plain` is the same
// claim without that line.
pub proof fn hiding_changes_nothing_else(query: Query, plain: Query, searches: [Search]) {
  require identical(plain, Query { ..query, hides_empty: false }), not searches.is_empty()

  spec before = report(plain, searches)
  spec after = report(query, searches)
  claim after == Report { ..before, listed: after.listed }

  prove every search in searches {
    examine(query, search.depot, search.outcome) == examine(plain, search.depot, search.outcome)
  }
}
