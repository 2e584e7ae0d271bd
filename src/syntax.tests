test "empty lines are skipped but counted, and the last LF is optional" {
  expect each_line("a\n\na\n", line => line == "a") succeeds
  expect each_line("a\n\n\nb", line => line == "a") fails MalformedLine { number: 4 }
  expect each_line("a\r\n", line => line == "a") fails MalformedLine { number: 1 }
}

test "names, tags and words have their own characters and sizes" {
  expect parse_name("north-2") == "north-2"
  expect parse_name("North") is none
  expect parse_tag("N-2") == "N-2"
  expect parse_word("Black-2") == "Black-2"

  expect parse_name("a".repeat(32)) is not none and parse_name("a".repeat(33)) is none
  expect parse_tag("a".repeat(32)) is not none and parse_tag("a".repeat(33)) is none
  expect parse_word("a".repeat(40)) is not none and parse_word("a".repeat(41)) is none

  bad = each("", "a_b", "a\r", "a\tb", "café")
  expect parse_name(bad) is none and parse_tag(bad) is none and parse_word(bad) is none
}

test parse_integer {
  "0"                    => 0
  "60000"                => 60000
  ""                     => none
  "00"                   => none
  "07"                   => none
  "+7"                   => none
  "-7"                   => none
  "1_0"                  => none
  "99999999999999999999" => none
}

test "a time is printed as it was written" {
  written = each("0001-01-01T00:00", "1969-12-31T23:59", "2000-02-29T08:05", "9999-12-31T23:59")
  expect format_time(try parse_time(written)) == written
}

test "an unreal or misspelled time is refused" {
  written = each(
    "0000-01-01T00:00",
    "1900-02-29T00:00",
    "2023-02-29T00:00",
    "2024-04-31T00:00",
    "2024-13-01T00:00",
    "2024-00-01T00:00",
    "2024-01-00T00:00",
    "2024-01-01T24:00",
    "2024-01-01T00:60",
    "2024-01-01t00:00",
    "2024-01-01T00:00:00",
    "2024-01-01T00:00Z",
    "2024-01-01T0:000",
    "2024-01-01T+1:00",
    "2024-01-01T01.00",
    "+024-01-01T00:00",
    "2024/01/01T00:00",
    "2024-1-1T00:00",
    "2024-01-01",
    "",
  )
  expect parse_time(written) is none
}

test "times compare as their texts do" (a: (time.Date, u8, u8), b: (time.Date, u8, u8)) {
  texts = [a, b].map(((date, hour, minute)) => {
    "{date}T{(hour % 24).zero_pad(2)}:{(minute % 60).zero_pad(2)}"
  })

  if texts.any(text => text.starts_with("0000")) { return }
  expect ((try parse_time(texts[0])) < (try parse_time(texts[1]))) == (texts[0] < texts[1])
}
