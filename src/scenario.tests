import ./samples { answer_of }
import ./syntax { MalformedLine }

test "an empty scenario is valid, and every call in it is silent" {
  var scenario = parse("")
  expect scenario.next_reply("a") == :silent and scenario.cancel_delay() is none
}

test "each depot's replies play in order, and then it's silent" {
  var scenario = parse(
    "reply a 5 fail\nreply b 0 answer\nreply a silent\ncancel 0\nreply a 60000 answer\nitem x"
  )
  expect scenario.next_reply("a") == :failure(5ms)
  expect scenario.next_reply("a") == :silent
  expect scenario.next_reply("a") == :answer(60s, answer_of(["x"]))
  expect scenario.next_reply("a") == :silent
  expect scenario.next_reply("b") == :answer(0ms, answer_of([]))
  expect scenario.cancel_delay() == 0ms
}

test "an item's text isn't checked, and empty lines don't end an answer" {
  var scenario = parse("reply a 0 answer\n\nitem \n\nitem  é \r\nitem cancel 1\n")
  expect scenario.next_reply("a") == :answer(0ms, answer_of(["", " é \r", "cancel 1"]))
  expect parse(concat(["reply a 0 answer\nitem ", [0xff, 0]])) succeeds
}

test "an item has to follow an answer or its items" {
  between = each("reply a 0 fail", "reply a silent", "cancel 1")
  expect parse("reply a 0 answer\n{between}\nitem x") fails MalformedLine { number: 3 }
  expect parse("item x") fails MalformedLine { number: 1 }
}

test "a second cancel is malformed" {
  expect parse("cancel 1\n\ncancel 1") fails MalformedLine { number: 3 }
}

test "the first ill-formed line is reported" {
  line = each(
    "item",
    "reply",
    "reply a",
    "reply a answer",
    "reply a 0",
    "reply a 0 silent",
    "reply A silent",
    "reply A 0 fail",
    "reply a 60001 fail",
    "reply a 00 answer",
    "reply a 0 answer ",
    "reply a  0 answer",
    "reply a 0 fail\r",
    "cancel",
    "cancel -1",
    "cancel 60001",
    "cancel 1 2",
    " ",
  )
  expect parse("reply a 0 answer\n{line}\nnonsense") fails MalformedLine { number: 2 }
}
