// Builds the values that several modules' tests start from.
import ./outside { Answer }
import ./query { Query }

// Returns a claim for `red hat` at depots a and b. Both arguments are more of its lines, with ", "
// between them.
pub fn sample_query(limits: Str = "deadline 1, attempt 1, tries 5", extra: Str = "") -> Query {
  lines = "depots a b, words red hat, since 2024-05-01T00:00, {limits}, {extra}"
  query.parse(lines.replace(", ", "\n"))
}

pub fn answer_of(items: [Str]) -> Answer { Frozen.of(items.map(item => copy item.bytes)) }
