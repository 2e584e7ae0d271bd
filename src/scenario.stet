// Reads the scenario file, which says how the outside behaves.
import ./outside { Answer }
import ./syntax

const max_delay_ms = 60_000

pub type Reply = answer(Duration, Answer) | failure(Duration) | silent

// Replies are kept after they've been played. Otherwise giving up on a large answer would free it
// during the gather, which takes long enough to hold up other depots' calls.
type Replies { all: List<Reply> = [], played: Size = 0 }

pub type Scenario { replies: Map<Text, Replies> = Map(), cancel: Duration? = none }

// Returns the reply that plays the depot's next call, and moves on to the one after it.
pub fn Scenario.next_reply(edit self, depot: Str) -> Reply {
  edit replies = @replies.get(depot) else return :silent
  reply = replies.all.get(replies.played) else return :silent
  replies.played += 1
  reply
}

pub fn Scenario.cancel_delay(self) -> Duration? { @cancel }

// An answer that the next line may still add an item to.
type OpenAnswer { depot: Text, delay: Duration, items: List<List<u8>> = [] }

type Reader { scenario: Scenario = Scenario {}, open: OpenAnswer? = none }

pub fn parse(input: [u8]) -> Scenario {
  var reader = Reader {}
  syntax.each_line(input, line => reader.add(line))
  reader.close_answer()
  reader.scenario
}

// Returns false if the line is ill-formed or out of place.
fn Reader.add(edit self, line: [u8]) -> Bool {
  if line.strip_prefix("item ") is some(text) {
    edit answer = @open else return false
    answer.items.push(text)
    return true
  }

  @close_answer()
  match syntax.fields(line)[..] {
    ["reply", name, "silent"] => {
      depot = syntax.parse_name(name) else return false
      @add_reply(depot, :silent)
    }
    ["reply", name, ms, kind] => {
      depot = syntax.parse_name(name) else return false
      delay = parse_delay(ms) else return false
      match kind {
        "answer" => @open = OpenAnswer { depot, delay }
        "fail" => @add_reply(depot, :failure(delay))
        else => return false
      }
    }
    ["cancel", ms] if @scenario.cancel is none => {
      delay = parse_delay(ms) else return false
      @scenario.cancel = delay
    }
    else => return false
  }

  true
}

fn Reader.close_answer(edit self) {
  OpenAnswer { depot, delay, items } = @open.take() else return
  @add_reply(depot, :answer(delay, Frozen.of(items)))
}

fn Reader.add_reply(edit self, depot: Str, take reply: Reply) {
  @scenario.replies.get_or_insert(depot, Replies {}).all.push(reply)
}

fn parse_delay(field: [u8]) -> Duration? {
  ms = try syntax.parse_integer(field)
  if ms <= max_delay_ms { Duration.from_ms(ms) } else { none }
}
