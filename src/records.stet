// Reads the records in a depot's answer (R2).
import ./syntax

// The texts are borrowed from the answer.
pub data Record { tag: Str, time: Moment, words: List<Str> }

// An answer's records, or else the place of its first bad one, counted from 1.
pub type Reading = valid(List<Record>) | bad_record(Int)

// R2: a record is `TAG TIME WORD...`, with at least one word.
pub spec fn is_record(line: [u8]) -> Bool {
  fields = line.parts(' ')
  fields.size >= 3
    and syntax.is_tag(fields[0])
    and syntax.parse_time(fields[1]) is not none
    and every at in 2..fields.size { syntax.is_word(fields[at]) }
}

// The record has the line's own tag, time and words, in their order.
pub spec fn is_read_from(record: Record, line: [u8]) -> Bool {
  fields = line.parts(' ')
  fields.size == record.words.size + 2
    and record.tag.bytes == fields[0]
    and syntax.parse_time(fields[1]) == record.time
    and every at, word in record.words { word.bytes == fields[at + 2] }
}

pub spec fn tag_of(line: [u8]) -> [u8] { line.parts(' ')[0] }

// R2: no record is malformed, and no tag repeats.
pub spec fn is_valid_answer(lines: [List<u8>]) -> Bool {
  every at, line in lines {
    is_record(line) and every earlier in 0..at { tag_of(lines[earlier]) != tag_of(line) }
  }
}

// R12: a record is bad if it's malformed, or repeats an earlier record's tag.
spec fn is_bad(lines: [List<u8>], at: Int) -> Bool {
  0 <= at < lines.size
    and (not is_record(lines[at])
      or any earlier in 0..at { tag_of(lines[earlier]) == tag_of(lines[at]) })
}

// `place` counts from 1.
pub spec fn is_first_bad(lines: [List<u8>], place: Int) -> Bool {
  is_bad(lines, place - 1) and every earlier in 0..place - 1 { not is_bad(lines, earlier) }
}

pub fn parse(line: [u8]) -> Record? {
  claim (result is not none) == is_record(line)
  claim if result is some(record) { is_read_from(record, line) }

  fields = syntax.fields(line)
  if fields.size < 3 { return none }

  var words = List<Str>()
  words.reserve(fields.size - 2)
  for field in fields[2..] { words.push(try syntax.parse_word(field)) }
  Record { tag: try syntax.parse_tag(fields[0]), time: try syntax.parse_time(fields[1]), words }
}

// One bad record spoils the whole answer, since the rest can't be trusted then.
pub fn parse_answer(lines: [List<u8>]) -> Reading {
  claim (result is :valid(_)) == is_valid_answer(lines)
  claim if result is :valid(all) {
    all.size == lines.size and every at, record in all { is_read_from(record, lines[at]) }
  }

  claim if result is :bad_record(place) { is_first_bad(lines, place) }

  var records = List<Record>(), tags = Set<Text>()
  for index, line in lines {
    invariant every earlier in 0..index { not is_bad(lines, earlier) }
    invariant every tag: Text {
      tags.has(tag) == any earlier in 0..index { tag_of(lines[earlier]) == tag.bytes }
    }

    record = parse(line) else return :bad_record(index + 1)
    if not tags.add(record.tag) { return :bad_record(index + 1) }
    records.push(record)
  }

  :valid(records)
}
