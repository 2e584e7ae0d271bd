import ./syntax

fn terms_in(text: Str) -> List<Term> {
  text.words().map(term => {
    Term.of(term.split('/').map(word => "{word}")) else panic("the term is valid")
  })
}

fn score_line(words: Str, line: Str) -> Int? { score_with_need("", words, line) }

fn score_with_need(need: Str, words: Str, line: Str) -> Int? {
  since = syntax.parse_time("2024-05-01T00:00") else panic("the time is valid")
  record = records.parse(line) else panic("the record is valid")
  score(Sought(terms_in(need), terms_in(words), without: []), since, record)
}

test score_line {
  "black hat", "A 2024-05-02T10:00 hat red BLACK" => 2
  "hat HAT hat", "A 2024-05-02T10:00 Hat hat"     => 1
  "hat", "A 2024-05-02T10:00 hats top-hat ha"     => none
  "hat", "hat 2024-05-02T10:00 cap"               => none
  "hat", "A 2024-05-01T00:00 hat"                 => 1
  "hat", "A 2024-04-30T23:59 hat"                 => none
}

test "a term scores once, for any of its words" {
  expect score_line("hat/cap", "A 2024-05-02T10:00 CAP") == 1
  expect score_line("hat/cap", "A 2024-05-02T10:00 cap hat cap") == 1
  expect score_line("hat/cap", "A 2024-05-02T10:00 caps") is none
}

test "terms are one exactly if they have the same set of words" {
  line = "A 2024-05-02T10:00 hat"
  expect score_line("hat/cap CAP/Hat cap/hat/cap", line) == 1
  expect score_line("hat hat/HAT", line) == 1
  expect score_line(each("hat hat/cap", "hat/cap hat", "hat/cap hat/fez"), line) == 2
}

test score_with_need {
  "bag/rucksack", "rucksack", "A 2024-05-02T10:00 rucksack" => 2
  "bag/rucksack", "rucksack", "A 2024-05-02T10:00 bag"      => 1
  "bag/rucksack", "Rucksack/BAG", "A 2024-05-02T10:00 bag"  => 1
  "bag BAG", "", "A 2024-05-02T10:00 bag"                   => 1
  "bag", "black", "A 2024-05-02T10:00 black phone"          => none
  "bag strap", "black", "A 2024-05-02T10:00 black bag"      => none
  "bag", "", "A 2024-04-30T23:59 bag"                       => none
}

test "any one `without` word rules a record out, in any case" {
  record = try records.parse("A 2024-05-02T10:00 red Torn hat")
  expect Sought(need: [], words: [["hat"]], without: ["wool", "tORN"]).rules_out(record)
  expect not Sought(need: [], words: [["hat"]], without: ["wool", "tor"]).rules_out(record)
  expect not Sought(need: [], words: [["hat"]], without: []).rules_out(record)
}
