// Spells a report as the lines that are printed.
import ./ranking { Match }
import ./report { Report }
import ./status { Summary }
import ./syntax

// Returns all of standard output.
pub fn text(found: Report) -> Text {
  summary = found.summary
  var lines = "result {summary.state.word} {summary.complete}/{summary.depots} "
  lines.add("matches {found.total} shown {found.shown.size}")
  if found.excluded is some(count) { lines.add(" excluded {count}") }
  lines.add("\n")

  for depot in found.listed {
    lines.add("depot {depot.name} {depot.status.name} tries {depot.calls} matches {depot.matches}")
    if found.excluded is not none { lines.add(" excluded {depot.excluded}") }
    lines.add("\n")
  }

  for index, entry in found.shown { lines.add(match_line(index + 1, entry)) }
  lines
}

fn match_line(rank: Int, entry: Match) -> Text {
  time = syntax.format_time(entry.time)
  "match {rank} score {entry.score} {time} {entry.tag} {entry.depot} {entry.words}\n"
}

// Returns the line for standard error that says that some answers are missing, if any are.
pub fn incomplete_line(summary: Summary) -> Text? {
  if summary.state == :complete { none } else { "incomplete {summary.complete}/{summary.depots}" }
}

// R12: returns the lines for standard error that say which records to mend, in the claim's order.
pub fn bad_record_lines(found: Report) -> List<Text> {
  found.depots.filter_map(depot => depot.bad_record.map(place => "bad record {depot.name} {place}"))
}
