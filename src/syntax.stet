// The lines and fields that claims, scenarios and records are made of. Input is read as bytes,
// since an item's text may be anything. Each parser returns none for a field that's ill-formed.
import time

const max_name_size = 32
const max_tag_size = 32
const max_word_size = 40

const name_characters = ascii_set_where(c => c is 'a'..='z' | '0'..='9' | '-')
const word_characters = ascii_set_where(c => c is 'a'..='z' | 'A'..='Z' | '0'..='9' | '-')

pub type MalformedLine { pub number: Int }

// Passes each line that isn't empty to `accept`, and fails at the first one that it refuses.
pub fn each_line(input: [u8], accept: fn([u8]) -> Bool) {
  for index, line in input.split('\n') {
    if not line.is_empty() and not accept(line) { fail MalformedLine { number: index + 1 } }
  }
}

// A stray space makes an empty field, which no parser below accepts.
pub fn fields(line: [u8]) -> List<[u8]> { line.split(' ').list() }

spec fn has_only_word_characters(field: [u8]) -> Bool {
  every c in field {
    'a' <= c <= 'z' or 'A' <= c <= 'Z' or '0' <= c <= '9' or c == '-'
  }
}

pub spec fn is_tag(field: [u8]) -> Bool {
  1 <= field.size <= 32 and has_only_word_characters(field)
}

pub spec fn is_word(field: [u8]) -> Bool {
  1 <= field.size <= 40 and has_only_word_characters(field)
}

fn parse_token(field: [u8], characters: AsciiSet, max_size: Int) -> Str? {
  if 1 <= field.size <= max_size and field.all(c => characters.has(c)) {
    field.utf8()
  } else {
    none
  }
}

pub fn parse_name(field: [u8]) -> Str? { parse_token(field, name_characters, max_name_size) }

pub fn parse_tag(field: [u8]) -> Str? {
  claim (result is not none) == is_tag(field)
  claim if result is some(tag) { tag.bytes == field }

  parse_token(field, word_characters, max_tag_size)
}

pub fn parse_word(field: [u8]) -> Str? {
  claim (result is not none) == is_word(field)
  claim if result is some(word) { word.bytes == field }

  parse_token(field, word_characters, max_word_size)
}

pub fn parse_integer(field: [u8]) -> Int? {
  if field.size > 1 and field[0] == '0' { return none }
  field.parse_digits(10)
}

// Reads YYYY-MM-DDTHH:MM. All times are in one zone, so they're held as if it were UTC.
pub fn parse_time(field: [u8]) -> Moment? {
  (date_part, some(clock_part)) = field.cut('T') else return none
  date = try time.Date.parse(date_part)

  // The library also takes the year 0000, and seconds.
  if date.year == 0 or clock_part.size != "HH:MM".size { return none }
  date.at(try time.TimeOfDay.parse(clock_part))
}

pub fn format_time(moment: Moment) -> Text {
  clock = time.time_of_day(moment)
  "{time.date(moment)}T{clock.hour.zero_pad(2)}:{clock.minute.zero_pad(2)}"
}
