import ./output
import ./samples { answer_of, sample_query }

fn answered(depot: Str, items: [Str]) -> Search {
  Search { depot, calls: 1, outcome: :answered(answer_of(items)) }
}

test "the counts are taken before `show` is applied" {
  searches = [
    answered("b", ["X 2024-05-02T10:00 HAT blue", "Y 2024-05-02T10:00 glove"]),
    answered("a", ["X 2024-05-02T10:00 hat", "Z 2024-05-03T10:00 Hat red"]),
  ]
  expect output.text(report(sample_query(extra: "show 2"), searches)) == """
    result complete 2/2 matches 3 shown 2
    depot b complete tries 1 matches 1
    depot a complete tries 1 matches 2
    match 1 score 2 2024-05-03T10:00 Z a Hat red
    match 2 score 1 2024-05-02T10:00 X a hat

    """
}

test "every depot whose answer is missing is named, and contributes nothing" {
  searches = [
    answered("a", ["X 2024-05-02T10:00 hat", "broken"]),
    Search { depot: "b", calls: 1, outcome: :malformed },
    Search { depot: "c", calls: 2, outcome: :failed },
    Search { depot: "d", calls: 3, outcome: :timeout },
    Search { depot: "e", calls: 4, outcome: :deadline },
    Search { depot: "f", calls: 5, outcome: :cancelled },
  ]
  expect output.text(report(sample_query(), searches)) == """
    result none 0/6 matches 0 shown 0
    depot a malformed tries 1 matches 0
    depot b malformed tries 1 matches 0
    depot c failed tries 2 matches 0
    depot d timeout tries 3 matches 0
    depot e deadline tries 4 matches 0
    depot f cancelled tries 5 matches 0

    """
}

test "only a depot whose answer could be read has a bad record" {
  searches = [
    answered("a", ["X 2024-05-02T10:00 hat", "broken"]),
    answered("b", ["X 2024-05-02T10:00 hat"]),
    Search {
      depot: "c",
      calls: 1,
      outcome: each(:malformed, :failed, :timeout, :deadline, :cancelled),
    },
  ]
  expect report(sample_query(), searches).depots.map(depot => depot.bad_record) == [2, none, none]
}

test "a depot that isn't complete has excluded nothing" {
  searches = [
    answered("a", ["X 2024-05-02T10:00 torn hat", "broken"]),
    Search {
      depot: "b",
      calls: 1,
      outcome: each(:malformed, :failed, :timeout, :deadline, :cancelled),
    },
  ]
  lines =
    output.text(report(sample_query(extra: "without torn"), searches)).lines().map(line => "{line}")
  expect lines.size == 3 and lines.all(line => line.ends_with(" excluded 0"))
}

type Word = red | hat | cap | torn | wool
type Words = List<Word> where 1 <= it.size <= 3
type Day = Int where 1 <= it <= 2
type Register = List<(Day, Words)> where it.size <= 9

fn answered_from(depot: Str, register: Register) -> Search {
  var items = List<Text>()
  for at, (day, words) in register {
    items.push("T{at} 2024-05-0{day}T10:00 {words.map(word => word.name).join(" ")}")
  }

  answered(depot, items.map(item => item[..]))
}

test "`without` only removes matches, counts each, and keeps the rest in order (P7)" (
  registers: (Register, Register),
  has_need: Bool,
) {
  searches = [answered_from("b", registers.0), answered_from("a", registers.1)]
  need = if has_need { "need hat/cap" } else { "" }
  before = report(sample_query(extra: need), searches)
  after = report(sample_query(extra: "{need}, without TORN wool"), searches)

  expect after.shown == before.shown.filter(
    entry => not entry.words.words().any(word => word == "torn" or word == "wool")
  )
  expect after.depots.map(depot => depot.matches + depot.excluded)
    == before.depots.map(depot => depot.matches)
  expect after.excluded == before.total - after.total
}
