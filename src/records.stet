// Reads the records in a depot's answer (R2).
import ./syntax

// The texts are borrowed from the answer.
pub data Record { tag: Str, time: Moment, words: List<Str> }

pub fn parse(line: [u8]) -> Record? {
  fields = syntax.fields(line)
  if fields.size < 3 { return none }

  var words = List<Str>()
  for field in fields[2..] { words.push(try syntax.parse_word(field)) }
  Record { tag: try syntax.parse_tag(fields[0]), time: try syntax.parse_time(fields[1]), words }
}

// Returns none if any record is malformed or a tag repeats, since the rest can't be trusted then.
pub fn parse_answer(lines: [List<u8>]) -> List<Record>? {
  var records = List<Record>(), tags = Set<Text>()
  for line in lines {
    record = try parse(line)
    if not tags.add(record.tag) { return none }
    records.push(record)
  }

  records
}
