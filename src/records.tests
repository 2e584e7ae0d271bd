import ./samples { answer_of }

fn tags_in(lines: [Str]) -> List<Text>? {
  answer = answer_of(lines)
  :valid(valid) = parse_answer(answer.value) else return none
  valid.map(record => "{record.tag}")
}

fn first_bad_in(lines: [Str]) -> Int? {
  answer = answer_of(lines)
  if parse_answer(answer.value) is :bad_record(place) { place } else { none }
}

test "a record keeps its words as they were written" {
  record = try parse("N-2 2024-05-02T10:00 Black umbrella black")
  expect record.tag == "N-2" and syntax.format_time(record.time) == "2024-05-02T10:00"
  expect record.words.join(" ") == "Black umbrella black"
}

test "an empty answer is valid" { expect tags_in([]) == [] }

test "one malformed record spoils the whole answer" {
  good = "A-1 2024-05-02T10:00 hat"
  bad = each(
    "",
    "broken",
    "A-2 2024-05-02T10:00",
    "A-2 2024-05-02T10:00 ",
    "A-2 2024-05-02T10:00 hat ",
    "A-2 2024-05-02T10:00 red  hat",
    " A-2 2024-05-02T10:00 hat",
    "A_2 2024-05-02T10:00 hat",
    "A-2 2023-02-29T10:00 hat",
    "A-2 2024-05-02T10:00 béret",
    "A-2 2024-05-02T10:00 hat/cap",
  )
  expect tags_in([good, bad]) is none and tags_in([bad, good]) is none
  expect first_bad_in([good, bad]) == 2 and first_bad_in([bad, good, bad]) == 1
}

test "a tag can't repeat in one answer, though its case counts" {
  expect tags_in(["A 2024-05-02T10:00 hat", "A 2024-05-03T10:00 cap"]) is none
  expect tags_in(["A 2024-05-02T10:00 hat", "a 2024-05-02T10:00 hat"]) == ["A", "a"]
}

test "the first bad record is named, whether it's malformed or a repeat" {
  (a, b) = ("A 2024-05-02T10:00 hat", "B 2024-05-02T10:00 hat")
  expect first_bad_in([a, b, a, "broken"]) == 3
  expect first_bad_in([a, "broken", b, a]) == 2
  expect first_bad_in([a, b]) is none
}
