fn tags_in(lines: [Str]) -> List<Text>? {
  answer = lines.map(line => copy line.bytes)
  (try parse_answer(answer)).map(record => "{record.tag}")
}

test "a record keeps its words as they were written" {
  record = try parse("N-2 2024-05-02T10:00 Black umbrella black")
  expect record.tag == "N-2" and syntax.format_time(record.time) == "2024-05-02T10:00"
  expect record.words.join(" ") == "Black umbrella black"
}

test "an empty answer is valid" { expect tags_in([]) == [] }

test "one malformed record spoils the whole answer" {
  good = "A-1 2024-05-02T10:00 hat"
  bad = each(
    "",
    "broken",
    "A-2 2024-05-02T10:00",
    "A-2 2024-05-02T10:00 ",
    "A-2 2024-05-02T10:00 hat ",
    "A-2 2024-05-02T10:00 red  hat",
    " A-2 2024-05-02T10:00 hat",
    "A_2 2024-05-02T10:00 hat",
    "A-2 2023-02-29T10:00 hat",
    "A-2 2024-05-02T10:00 béret",
    "A-2 2024-05-02T10:00 hat/cap",
  )
  expect tags_in([good, bad]) is none and tags_in([bad, good]) is none
}

test "a tag can't repeat in one answer, though its case counts" {
  expect tags_in(["A 2024-05-02T10:00 hat", "A 2024-05-03T10:00 cap"]) is none
  expect tags_in(["A 2024-05-02T10:00 hat", "a 2024-05-02T10:00 hat"]) == ["A", "a"]
}
