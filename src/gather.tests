import sim
import ./player { Player, Script }
import ./samples { sample_query }
import ./scenario

// Gathers from depots a and b, and returns each one's outcome and calls, and then the time taken.
fn run(limits: Str, script: Str) -> Text {
  sim.set_max_delay(0ms)
  asked = sample_query(limits)
  with Script = scenario.parse(script.replace(", ", "\n")), Outside = Player {} {
    started = Clock.monotonic()
    earlier_calls = Script.next_reply.calls.size
    searches = gather(asked)

    // Every call that's reported has really reached the depot.
    expect Script.next_reply.calls.size - earlier_calls == searches.sum(search => search.calls)
    "{searches.map(search => describe(search)).join(", ")} in {(Clock.monotonic() - started).ms()}"
  }
}

fn describe(search: Search) -> Text {
  match search.outcome {
    :answered(_) => "answered {search.calls}"
    else => "{search.outcome} {search.calls}".trim_prefix(":")
  }
}

const two_tries = "deadline 1500, attempt 500, tries 2"

test "the depots are called together, and the gather ends with the last" {
  expect run(two_tries, "reply a 300 answer, reply b 200 answer") == "answered 1, answered 1 in 300"
}

test "a failure or a timeout is retried at once" {
  expect run(two_tries, "reply a 100 fail, reply a 5 answer, reply b 900 answer, reply b 7 answer")
    == "answered 2, answered 2 in 507"
}

test "the last call decides between failed and timeout" {
  expect run(two_tries, "reply a silent, reply a 1 fail, reply b 1 fail, reply b silent")
    == "failed 2, timeout 2 in 501"
}

test "a silent depot delays no other, and is abandoned (P6)" {
  expect run(two_tries, "reply b 1 fail, reply b 1 answer") == "timeout 2, answered 2 in 1000"
}

test "only the deadline applies if an attempt's limit is at or after it" {
  expect run("deadline 600, attempt 600, tries 3", "") == "deadline 1, deadline 1 in 600"
  expect run("deadline 600, attempt 599, tries 1", "") == "timeout 1, timeout 1 in 599"
  expect run("deadline 600, attempt 300, tries 2", "reply b 299 fail")
    == "deadline 2, timeout 2 in 600"
}

test "a reply counts just before a limit, and is discarded just after it" {
  script = "reply a 499 answer, reply b 501 answer"
  expect run("deadline 900, attempt 500, tries 1", script) == "answered 1, timeout 1 in 500"
  expect run("deadline 500, attempt 900, tries 1", script) == "answered 1, deadline 1 in 500"
}

fn run_in_any_order(limits: Str, script: Str) -> Text {
  simulate(only: [], () => run(limits, script))
}

test "a reply of exactly `attempt` is too late, on a first call or a retry" {
  script =
    "reply a 500 answer, reply a 499 answer, reply b 1 fail, reply b 500 {each("answer", "fail")}"
  expect run_in_any_order(two_tries, script) == "answered 2, timeout 2 in 999"
}

test "a reply exactly at the deadline is too late" {
  script = "reply a 600 {each("answer", "fail")}, reply b 100 fail, reply b 500 answer"
  expect run_in_any_order("deadline 600, attempt {each(600, 900)}, tries 2", script)
    == "deadline 1, deadline 2 in 600"
}

test "a cancellation ends the unfinished depots, and the finished keep their results" {
  expect run(two_tries, "cancel 400, reply a 0 answer, reply b 401 answer")
    == "answered 1, cancelled 1 in 400"
  expect run(two_tries, "cancel 700, reply a 0 fail, reply a 0 fail")
    == "failed 2, cancelled 2 in 700"
}

test "every first call starts, even if the operator cancels at once" {
  expect run_in_any_order(two_tries, "cancel 0") == "cancelled 1, cancelled 1 in 0"
}

test "the deadline wins if a reply, a timeout and the cancellation all tie with it" {
  expect run_in_any_order("deadline 600, attempt 600, tries 2", "cancel 600, reply a 600 answer")
    == "deadline 1, deadline 1 in 600"
}

test "the earlier of cancellation and deadline applies, and the deadline wins a tie" {
  limits = "deadline 600, attempt 900, tries 1"
  expect run(limits, "cancel 599") == "cancelled 1, cancelled 1 in 599"
  expect run(limits, "cancel 600") == "deadline 1, deadline 1 in 600"
  expect run(limits, "cancel 601") == "deadline 1, deadline 1 in 600"
}

// The spec leaves this tie open. So a's result has to be exactly that of a cancellation just before
// its call ends, or of one just after. Either way the gather ends then, and b keeps its answer.
fn expect_tie(reply: Str, cancel_ms: Int, tries: Int, if_call_wins: Str) {
  script = "reply a {reply}, reply a 1 answer, reply b 1 answer, cancel {cancel_ms}"
  allowed = ["cancelled 1", if_call_wins].map(a => "{a}, answered 1 in {cancel_ms}")
  expect allowed.has(run_in_any_order("deadline 1500, attempt 500, tries {tries}", script))
}

test "an answer that ties with the cancellation is kept whole or dropped" {
  expect_tie("100 answer", cancel_ms: 100, tries: each(1, 2), if_call_wins: "answered 1")
}

test "a failure that ties with the cancellation gets no further than starting its retry" {
  (tries, if_call_wins) = each((1, "failed 1"), (2, "cancelled 2"))
  expect_tie("100 fail", cancel_ms: 100, tries: tries, if_call_wins: if_call_wins)
}

test "a timeout that ties with the cancellation gets no further than starting its retry" {
  (tries, if_call_wins) = each((1, "timeout 1"), (2, "cancelled 2"))
  expect_tie(each("silent", "500 answer"), cancel_ms: 500, tries: tries, if_call_wins: if_call_wins)
}

test "a cancellation after all have finished has no effect, and isn't waited for" {
  expect run(two_tries, "cancel 400, reply a 1 answer, reply b 2 answer")
    == "answered 1, answered 1 in 2"
}

test "a broken cancel button doesn't end the gather" {
  Outside.wait_for_cancel.answer_next(:malformed)
  expect run(two_tries, "reply a 1 answer, reply b 2 answer") == "answered 1, answered 1 in 2"
}

test "a reply that broke on its way isn't retried" {
  Outside.search.answer_next(:malformed)
  asked = sample_query(two_tries)
  with Script = scenario.parse("reply a 0 answer\nreply b 0 answer"), Outside = Player {} {
    expect gather(asked).map(describe) == ["malformed 1", "answered 1"]
  }
}

// Holds the core from 100 ms until 700 ms, as an overloaded machine might.
fn run_with_stall(script: Str) -> Text {
  sim.set_max_delay(0ms)
  simulate(
    only: [],
    () => tasks.all(
      () => run("deadline 500, attempt 200, tries 2", script),
      () => if tasks.sleep(100ms) is :woke { Timer.block_core(600ms) },
    ).0,
  )
}

test "no retry starts after a stall past the deadline" {
  expect run_with_stall("reply a 150 fail, {each("", "cancel 500", "cancel 550")}")
    == "deadline 1, deadline 1 in 700"
}

test "a cancellation before the deadline applies to a retry that a stall held up" {
  expect run_with_stall("reply a 150 fail, cancel 400") == "cancelled 1, cancelled 1 in 700"
}
