fn record_with(words: [Text]) -> Record {
  Record { tag: "A", time: Moment.epoch(), words: words.map(word => word[..]) }
}

fn count_in(groups: List<List<Text>>, words: [Text]) -> Int {
  WordIndex(groups).count_present(record_with(words))
}

// Few letters make many words the same, and give many others the same sketch.
table Letter | text: Str {
  a          | "a"
  loud_a     | "A"
  b          | "b"
  hyphen     | "-"
}

type Spelling = List<Letter> where 1 <= it.size <= 3
type Group = List<Spelling> where it.size <= 8
type Groups = List<Group> where it.size <= 12

fn spelled(group: Group) -> List<Text> {
  group.map(word => word.map(letter => letter.text).join(""))
}

fn lowered(words: [Text]) -> Set<Text> { Set.of(words.map(word => word.lower_ascii())) }

test "the count agrees with a plain search, in a small index and a large one" (
  drawn: Groups,
  written: Group,
) {
  var groups = drawn.map(spelled)
  groups.push(List.filled_by(each(0, max_words_to_scan), n => "filler-{n}"))
  words = spelled(written)
  present = groups.count(group => lowered(group).has_any(lowered(words)))
  expect count_in(groups, words) == present
  expect WordIndex(groups).is_any_present(record_with(words)) == (present > 0)
}

test "each of the most groups that an index can have counts once" {
  groups = List.filled_by<List<Text>>(max_groups, n => ["Word-{n}", "hat"])
  expect count_in(groups, ["WORD-{each(0..max_groups)}"]) == 1
  expect count_in(groups, ["word-63", "HAT", "hat"]) == 64
  expect count_in(groups, ["word-64", "hot"]) == 0
}
