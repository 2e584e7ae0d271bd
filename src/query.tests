import ./syntax { MalformedLine }

const required_lines: List<Text> = [
  "depots south north",
  "words black Hat/cap black",
  "since 2024-05-01T00:00",
  "deadline 60000",
  "attempt 1",
  "tries 5",
]

fn numbered(key: Str, count: Int) -> Text { "{key} {List.filled_by(count, i => "n{i}").join(" ")}" }

test "a claim's lines may come in any order, and `show`, `without` and `hide empty` are optional" {
  words: List<Term> = [["black"], ["Hat", "cap"], ["black"]]
  expected = Query {
    depots: ["south", "north"],
    sought: Sought(need: [], words: words, without: []),
    since: try syntax.parse_time("2024-05-01T00:00"),
    deadline: 60s,
    attempt: 1ms,
    tries: 5,
    show: none,
    hides_empty: false,
  }

  expect parse(required_lines.join("\n")) == expected
  expect parse("show 1000\n" + required_lines.reversed().join("\n\n") + "\n")
    == Query { ..expected, show: 1000 }
  expect parse("without Torn red torn\n" + required_lines.join("\n")) == Query {
    ..expected,
    sought: Sought(need: [], words: words, without: ["Torn", "red", "torn"]),
  }

  expect parse("hide empty\n" + required_lines.join("\n"))
    == Query { ..expected, hides_empty: true }
}

test "the first missing line is named, in the spec's order" {
  present = each(0..6)
  key = required_lines[present].cut(' ').0
  expect parse(required_lines[..present].join("\n")) fails MissingLine { key: missing }
    and missing == key
}

test "`need` stands in for `words`, and for no other line" {
  expect parse(required_lines.join("\n").replace("words", "need")).sought
    == Sought(need: [["black"], ["Hat", "cap"], ["black"]], words: [], without: [])
  expect parse("need hat") fails MissingLine { key: "depots" }
  expect parse("need hat\ndepots a") fails MissingLine { key: "since" }
}

test "a repeated line is malformed" {
  repeated = required_lines[each(0..6)]
  expect parse("{required_lines.join("\n")}\n{repeated}") fails MalformedLine { number: 7 }
  expect parse("show 1\nshow 1") fails MalformedLine { number: 2 }
  expect parse("need a\nneed b") fails MalformedLine { number: 2 }
  expect parse("without a\nwithout b") fails MalformedLine { number: 2 }
  expect parse("hide empty\nhide empty") fails MalformedLine { number: 2 }
}

test "the first ill-formed line is reported ahead of any that's missing" {
  line = each(
    "color red",
    "Depots a",
    "depots",
    "depots ",
    "depots a ",
    " depots a",
    "depots a  b",
    "depots a b a",
    "depots A",
    "words",
    "words a_b",
    "words hat\r",
    "words a/",
    "words /a",
    "words /",
    "words a//b",
    "words a/b_c",
    "words a / b",
    "need",
    "need ",
    "need a/",
    "need a//b",
    "need a  b",
    "without",
    "without ",
    "without a/b",
    "without a  b",
    "without a_b",
    "since 2024-05-01T00:00 x",
    "deadline 0",
    "deadline 60001",
    "deadline 1 2",
    "attempt 0",
    "attempt 60001",
    "tries 0",
    "tries 6",
    "tries 01",
    "show 0",
    "show 1001",
    "hide",
    "hide ",
    "Hide empty",
    "hide Empty",
    "hide  empty",
    "hide empty ",
    "hide empty\r",
    "hide empty all",
    " ",
  )
  expect parse("\n{line}\nnonsense") fails MalformedLine { number: 2 }
}

test "a claim has at most 64 depots and 32 terms" {
  rest = required_lines[2..].join("\n")
  largest = parse("{numbered("depots", 64)}\n{numbered("words", 32)}\n{rest}")
  expect largest.depots.size == 64 and largest.sought.words.size == 32

  expect parse(numbered("depots", 65)) fails MalformedLine { number: 1 }
  expect parse("words" + " hat".repeat(33)) fails MalformedLine { number: 1 }
}

test "`need` has its own 32 terms, counted as written" {
  largest = parse("{numbered("need", 32)}\n{required_lines.join("\n")}")
  expect largest.sought.need.size == 32 and largest.sought.words.size == 3

  expect parse("need" + " hat".repeat(33)) fails MalformedLine { number: 1 }
}

test "`without` has its own 32 words, counted as written, and doesn't stand in for `words`" {
  expect parse("{numbered("without", 32)}\n{required_lines.join("\n")}").sought.without.size == 32
  expect parse("without" + " hat".repeat(33)) fails MalformedLine { number: 1 }
  expect parse("depots a\nwithout hat") fails MissingLine { key: "words" }
}

test "a term has at most 8 words as written, each of up to 40 characters" {
  rest = "depots a\n{required_lines[2..].join("\n")}"
  longest = List.filled(8, "a".repeat(40))
  expect parse("words {longest.join("/")}\n{rest}").sought.words[0] == longest

  expect parse("words a" + "/a".repeat(8)) fails MalformedLine { number: 1 }
  expect parse("words a/" + "a".repeat(41)) fails MalformedLine { number: 1 }
}

test "the first ruled-out word that's in any term is named, as `without` has it" {
  lines = required_lines.join("\n") + "\nneed bag/Rucksack"
  first = each("black", "hAT", "CAP", "Bag", "rucksack")
  expect parse("without torn {first} BLACK\n{lines}") fails ConflictingWord { word }
    and word == first
  expect parse("without hats ha top-hat torn TORN\n{lines}") succeeds
}
