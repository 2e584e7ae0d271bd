test "empty lines are skipped but counted, and the last LF is optional" {
  expect each_line("a\n\na\n", line => line == "a") succeeds
  expect each_line("a\n\n\nb", line => line == "a") fails MalformedLine { number: 4 }
  expect each_line("a\r\n", line => line == "a") fails MalformedLine { number: 1 }
}

test "names, tags and words have their own characters and sizes" {
  expect parse_name("north-2") == "north-2"
  expect parse_name("North") is none
  expect parse_tag("N-2") == "N-2"
  expect parse_word("Black-2") == "Black-2"

  expect parse_name("a".repeat(32)) is not none and parse_name("a".repeat(33)) is none
  expect parse_tag("a".repeat(32)) is not none and parse_tag("a".repeat(33)) is none
  expect parse_word("a".repeat(40)) is not none and parse_word("a".repeat(41)) is none

  bad = each("", "a_b", "a\r", "a\tb", "café")
  expect parse_name(bad) is none and parse_tag(bad) is none and parse_word(bad) is none
}

test parse_integer {
  "0"                    => 0
  "60000"                => 60000
  ""                     => none
  "00"                   => none
  "07"                   => none
  "+7"                   => none
  "-7"                   => none
  "1_0"                  => none
  "99999999999999999999" => none
}

test "a time is printed as it was written" {
  written = each("0001-01-01T00:00", "1969-12-31T23:59", "2000-02-29T08:05", "9999-12-31T23:59")
  expect format_time(try parse_time(written)) == written
}

test "an unreal or misspelled time is refused" {
  written = each(
    "0000-01-01T00:00",
    "1900-02-29T00:00",
    "2023-02-29T00:00",
    "2024-04-31T00:00",
    "2024-13-01T00:00",
    "2024-00-01T00:00",
    "2024-01-00T00:00",
    "2024-01-01T24:00",
    "2024-01-01T00:60",
    "2024-01-01t00:00",
    "2024-01-01T00:00:00",
    "2024-01-01T00:00Z",
    "2024-01-01T0:000",
    "2024-01-01T+1:00",
    "2024-01-01T01.00",
    "+024-01-01T00:00",
    "2024/01/01T00:00",
    "2024-1-1T00:00",
    "2024-01-01",
    "",
  )
  expect parse_time(written) is none
}

test "times compare as their texts do" (a: (time.Date, u8, u8), b: (time.Date, u8, u8)) {
  texts = [a, b].map(((date, hour, minute)) => {
    "{date}T{(hour % 24).zero_pad(2)}:{(minute % 60).zero_pad(2)}"
  })

  if texts.any(text => text.starts_with("0000")) { return }
  expect ((try parse_time(texts[0])) < (try parse_time(texts[1]))) == (texts[0] < texts[1])
}

// The claims about records take `parse_time` on trust, so it's compared with the spec's own words.
fn is_time(field: [u8]) -> Bool {
  shape = "0000-00-00T00:00"
  if field.size != shape.size { return false }
  for at, c in field {
    if not (if shape[at] == '0' { c.is_digit() } else { c == shape[at] }) { return false }
  }

  [year, month, day, hour, minute] = [(0, 4), (5, 7), (8, 10), (11, 13), (14, 16)].filter_map(
    ((from, to)) => field[from..to].to_int()
  ) else return false
  is_leap = year % 4 == 0 and (year % 100 != 0 or year % 400 == 0)
  days = [31, if is_leap { 29 } else { 28 }, 31, 30, 31, 30, 31, 31, 30, 31, 30, 31]
  year >= 1 and 1 <= month <= 12 and 1 <= day <= days[month - 1] and hour <= 23 and minute <= 59
}

fn expect_read_as_specified(field: [u8]) {
  expect (parse_time(field) is not none) == is_time(field)
  if parse_time(field) is some(moment) { expect format_time(moment).bytes == field }
}

test "exactly the real days and minutes are read, and each is printed as it was written" {
  for year in ["0000", "0001", "0004", "0100", "0400", "1900", "1969", "2000", "2024", "9999"] {
    for month in 0..=13 {
      for day in 0..=32 {
        expect_read_as_specified("{year}-{month.zero_pad(2)}-{day.zero_pad(2)}T23:59")
      }
    }
  }

  for hour in 0..=99 {
    for minute in 0..=99 {
      expect_read_as_specified("1969-12-31T{hour.zero_pad(2)}:{minute.zero_pad(2)}")
    }
  }
}

test "a time with any one byte changed is read only if it's still a time" {
  for at in 0..16 {
    for byte in 0..=255 {
      var field = copy "2024-02-29T10:30".bytes
      field[at] = u8(byte)
      expect_read_as_specified(field)
    }
  }
}
