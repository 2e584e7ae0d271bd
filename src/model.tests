// A plain model of SPEC.md, which works out a gather by arithmetic and calls none of the program.
//
// Limits are whole hundreds of milliseconds, and so are replies, or 10 more, so they often tie. The
// limit wins then (R6, R7). A call that ties with a cancellation may go either way, so a
// cancellation comes 70 past a hundred, or exactly at the deadline.
import server/scenarios { CommandResult }

table Word | text: Str {
  hat      | "hat"
  loud_hat | "HAT"
  hats     | "hats"
  red      | "Red"
  torn     | "torn"
}

table Time | text: Str {
  early    | "1969-12-31T23:59"
  middle   | "2024-02-29T10:00"
  late     | "2024-03-01T00:00"
}

type Hundreds = Int where 0 <= it <= 3
type Words = List<Word> where 1 <= it.size <= 3
type Terms = List<Words> where 1 <= it.size <= 3
type Wanted = words(Terms) | need(Terms) | both(need: Terms, words: Terms)
type Tag = Int where 0 <= it <= 11
type Item { tag: Tag, time: Time, words: Words }
type Items = List<Item> where it.size <= 4
type Delay { hundreds: Hundreds, is_round: Bool }

type Reply =
  | answer(Delay, Items)
  | broken_answer(Delay, before: Items, after: Items)
  | failure(Delay)
  | silent

type Replies = List<Reply> where it.size <= 5
type Depots = List<Replies> where 1 <= it.size <= 3
type Cancel = after(Hundreds) | at_deadline
type Small = Int where 1 <= it <= 5

pub type Story {
  depots: Depots,
  wanted: Wanted,
  unwanted: Words?,
  since: Time,
  deadline: Small,
  attempt: Hundreds,
  tries: Small,
  show: Small?,
  hides_empty: Bool,
  cancel: Cancel?,
}

const names: [Str; 3] = ["north", "east", "south"]

fn spelled(words: [Word]) -> Text { words.map(word => word.text).join(" ") }

fn spelled_terms(terms: [Words]) -> Text {
  terms.map(term => spelled(term).replace(" ", "/")).join(" ")
}

fn delay_ms(delay: Delay) -> Int {
  delay.hundreds * 100 + if delay.is_round { 0 } else { 10 }
}

fn Story.need(self) -> List<Words> {
  match @wanted {
    :need(terms) | :both(terms, _) => terms
    :words(_) => []
  }
}

fn Story.words(self) -> List<Words> {
  match @wanted {
    :words(terms) | :both(_, terms) => terms
    :need(_) => []
  }
}

// A word that's also in a term would have the claim refused, and leave no gather to compare.
fn Story.without(self) -> List<Word> {
  in_terms = lowered((@words() + @need()).flat_map(term => term))
  (@unwanted else return []).filter(word => not in_terms.has(word.text.lower_ascii()))
}

fn Story.deadline_ms(self) -> Int { @deadline * 200 }
fn Story.attempt_ms(self) -> Int { (@attempt + 1) * 100 }

fn Story.cancel_ms(self) -> Int? {
  match try @cancel {
    :after(hundreds) => hundreds * 100 + 70
    :at_deadline => @deadline_ms()
  }
}

pub fn Story.claim_text(self) -> Text {
  var text = "depots {names[..@depots.size].join(" ")}\n"
  if not @words().is_empty() { text.add("words {spelled_terms(@words())}\n") }
  if not @need().is_empty() { text.add("need {spelled_terms(@need())}\n") }
  if not @without().is_empty() { text.add("without {spelled(@without())}\n") }
  text.add("since {@since.text}\ndeadline {@deadline_ms()}\nattempt {@attempt_ms()}\n")
  text.add("tries {@tries}\n")
  if @show is some(cap) { text.add("show {cap}\n") }
  if @hides_empty { text.add("hide empty\n") }
  text
}

pub fn Story.scenario_text(self) -> Text {
  var text = ""
  for at, replies in @depots {
    for reply in replies { text.add("reply {names[at]} {reply_text(reply)}\n") }
  }

  if @cancel_ms() is some(ms) { text.add("cancel {ms}\n") }
  text
}

fn reply_text(reply: Reply) -> Text {
  match reply {
    :answer(delay, items) => "{delay_ms(delay)} answer\n{item_lines(items)}"
    :broken_answer(delay, before, after) =>
      "{delay_ms(delay)} answer\n{item_lines(before)}\nitem \n{item_lines(after)}"
    :failure(delay) => "{delay_ms(delay)} fail"
    :silent => "silent"
  }
}

fn item_lines(items: [Item]) -> Text {
  items.map(item => "item T{item.tag} {item.time.text} {spelled(item.words)}\n").join("")
}

// The place, counted from 1, of the first item that repeats an earlier one's tag.
fn first_repeat(items: [Item]) -> Int? {
  for at, item in items {
    if items[..at].any(earlier => earlier.tag == item.tag) { return at + 1 }
  }

  none
}

type Finish {
  status: Text,
  calls: Int,
  at_ms: Int,
  items: List<Item> = [],
  bad_record: Int? = none,
}

// How one call ends if the gather goes on, with `at_ms` counted from the call's start.
fn Story.play(self, reply: Reply, calls: Int) -> Finish {
  timeout = Finish { status: "timeout", calls, at_ms: @attempt_ms() }
  finish = match reply {
    :answer(delay, items) if Set.of(items.map(item => item.tag)).size == items.size => Finish {
      status: "complete",
      calls,
      at_ms: delay_ms(delay),
      items,
    }
    :answer(delay, items) | :broken_answer(delay, items, _) => Finish {
      status: "malformed",
      calls,
      at_ms: delay_ms(delay),
      bad_record: first_repeat(items) else (items.size + 1),
    }
    :failure(delay) => Finish { status: "failed", calls, at_ms: delay_ms(delay) }
    :silent => timeout
  }

  if finish.at_ms >= @attempt_ms() { timeout } else { finish }
}

fn Story.finish(self, replies: [Reply]) -> Finish {
  var stop = "deadline", stop_ms = @deadline_ms(), now = 0, calls = 0
  if @cancel_ms() is some(ms) and ms < stop_ms {
    stop = "cancelled"
    stop_ms = ms
  }

  loop {
    calls += 1
    finish = @play(replies.get(calls - 1) else :silent, calls)
    now += finish.at_ms
    if now >= stop_ms { return Finish { status: stop, calls, at_ms: stop_ms } }
    if finish.status == "complete" or finish.status == "malformed" or calls == @tries {
      return Finish { ..finish, at_ms: now }
    }
  }
}

fn lowered(words: [Word]) -> Set<Text> { Set.of(words.map(word => word.text.lower_ascii())) }

fn has_term(item: Item, term: [Word]) -> Bool { lowered(term).has_any(lowered(item.words)) }

fn Story.score(self, item: Item) -> Int {
  present = (@words() + @need()).filter(term => has_term(item, term))
  Set.of(present.map(term => lowered(term).keys().sorted())).size
}

fn Story.qualifies(self, item: Item) -> Bool {
  @score(item) >= 1 and @need().all(term => has_term(item, term)) and item.time.text >= @since.text
}

fn Story.line_end(self, excluded: Int) -> Text {
  if @without().is_empty() { "\n" } else { " excluded {excluded}\n" }
}

pub data Expected { result: CommandResult, ends_at_ms: Int }

pub fn Story.expected(self) -> Expected {
  var lines = "", found = List<(Int, Text, Text, Text, Text)>(), complete = 0, ends_at_ms = 0
  var all_excluded = 0, bad_records = ""
  for at, replies in @depots {
    finish = @finish(replies)
    qualifying = finish.items.filter(item => @qualifies(item))
    matches = qualifying.filter(item => not has_term(item, @without()))
    for item in matches {
      found.push((-@score(item), item.time.text, "T{item.tag}", names[at], spelled(item.words)))
    }

    excluded = qualifying.size - matches.size
    all_excluded += excluded
    has_nothing = finish.status == "complete" and qualifying.is_empty()
    if not (@hides_empty and has_nothing) {
      lines.add("depot {names[at]} {finish.status} tries {finish.calls} matches {matches.size}")
      lines.add(@line_end(excluded))
    }

    if finish.bad_record is some(place) { bad_records.add("bad record {names[at]} {place}\n") }
    if finish.status == "complete" { complete += 1 }
    ends_at_ms = max(ends_at_ms, finish.at_ms)
  }

  shown = min(found.size, @show else found.size)
  for at, (negated, time, tag, depot, words) in found.sorted()[..shown] {
    lines.add("match {at + 1} score {-negated} {time} {tag} {depot} {words}\n")
  }

  ratio = "{complete}/{@depots.size}"
  (state, exit_code) = match complete {
    0 => ("none", 3)
    _ if complete < @depots.size => ("partial", 1)
    else => ("complete", 0)
  }

  stdout =
    "result {state} {ratio} matches {found.size} shown {shown}{@line_end(all_excluded)}{lines}"
  stderr = if exit_code == 0 { "" } else { "incomplete {ratio}\n{bad_records}" }
  Expected { result: CommandResult { exit_code, stdout, stderr }, ends_at_ms }
}
