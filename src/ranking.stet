// Puts the matches in order (R5).

// `words` are the record's, as they were written.
pub data Match { score: Size, time: Moment, tag: Text, depot: Text, words: Text }

// R5: true if `a` has to be listed ahead of `b`.
spec fn outranks(a: Match, b: Match) -> Bool {
  if a.score != b.score { return a.score > b.score }
  if a.time != b.time { return a.time < b.time }
  if a.tag != b.tag { return a.tag < b.tag }
  a.depot < b.depot
}

spec fn is_ranking_of(ranking: [Match], matches: [Match]) -> Bool {
  is_permutation(ranking, matches) and ranking.sorted((a, b) => outranks(a, b))
}

// Returns the best `cap` matches in order, or all of them if there's no cap.
pub fn rank(take matches: List<Match>, cap: Size?) -> List<Match> {
  // P2: the result is the first min(cap, length) entries of the sorted list.
  claim result.size
    == if cap is some(limit) { min(limit, old matches.size) } else { old matches.size }
  claim any ranking: List<Match> {
    is_ranking_of(ranking, old matches) and result.is_prefix_of(ranking)
  }

  // No entry is invented or duplicated.
  claim every entry in result { result.count_of(entry) <= (old matches).count_of(entry) }

  // The cap never hides a match that scores higher than one that's shown.
  claim every entry in old matches {
    result.has(entry) or every shown in result { shown.score >= entry.score }
  }

  matches.sort_by(entry => (-entry.score, entry.time, entry.tag[..], entry.depot[..]))
  if cap is some(limit) { matches.truncate(limit) }
  matches
}
