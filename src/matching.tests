import ./syntax

fn score_line(words: Str, line: Str) -> Int? {
  since = syntax.parse_time("2024-05-01T00:00") else panic("the time is valid")
  record = records.parse(line) else panic("the record is valid")
  score(words.split(' ').map(word => "{word}"), since, record)
}

test score_line {
  "black hat", "A 2024-05-02T10:00 hat red BLACK" => 2
  "hat HAT hat", "A 2024-05-02T10:00 Hat hat"     => 1
  "hat", "A 2024-05-02T10:00 hats top-hat ha"     => none
  "hat", "hat 2024-05-02T10:00 cap"               => none
  "hat", "A 2024-05-01T00:00 hat"                 => 1
  "hat", "A 2024-04-30T23:59 hat"                 => none
}
