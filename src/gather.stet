// Calls all the depots at once, with retries, until each has answered or been given up on (R6 to
// R9).
//
// Answers are only collected here. Tasks share one core, so checking a large answer while other
// calls were under way would use up their time. That changes no retry, since no answer is retried.
import tasks
import ./outside { Answer, Outside }
import ./query { Query }
import ./status { Ending, may_retry }

// `garbled` is a reply that broke on its way, before it could be read as records.
pub type Outcome = answered(Answer) | garbled | failed | timeout | deadline | cancelled
pub data Search { depot: Text, calls: Int, outcome: Outcome }

// Counts the depots whose first call hasn't started. A cancellation waits for those (R1).
shared port FirstCalls = Countdown { count_one, is_over }

type Countdown { left: Size }

const countdown_changed = tasks.Notify.new()

fn Countdown.count_one(edit self) {
  @left -= 1
  countdown_changed.wake_all()
}

fn Countdown.is_over(self) -> Bool { @left == 0 }

// Returns a search for each depot, in the claim's order.
pub fn gather(query: Query) -> List<Search> uses Outside, Clock.monotonic, tasks {
  started = Clock.monotonic()
  deadline = started + query.deadline
  with FirstCalls = Countdown { left: query.depots.size } {
    tasks.cancel_when(
      () => tasks.map(query.depots, depot => search_depot(depot, query, started, deadline)),
      () => wait_for_cancellation(deadline),
    )
  }
}

// Returns when the operator cancels, or else when the searches have ended. A cancellation at or
// after the deadline is ignored, so that the deadline wins a tie.
fn wait_for_cancellation(deadline: MonotonicTime) {
  if Outside.wait_for_cancel() is :cancelled_at(moment) and moment < deadline {
    _ = countdown_changed.wait_until(forever, () => FirstCalls.is_over())
  } else {
    while tasks.sleep(forever) is :woke {}
  }
}

fn search_depot(
  depot: Str,
  query: Query,
  started: MonotonicTime,
  deadline: MonotonicTime,
) -> Search {
  // A depot is never called more often than the claim allows, and every call is reported.
  claim 1 <= result.calls <= query.tries
  claim result.calls == Outside.search.calls.size

  FirstCalls.count_one()  // No other task runs between this and the first call.
  var calls = 0, call_started = started
  loop {
    calls += 1
    outcome = call(depot, call_started + query.attempt, deadline)
    if not (ending_of(outcome) is some(ending) and may_retry(ending, calls, query.tries)) {
      return Search { depot, calls, outcome }
    }

    // The gather may have ended while this task was waiting for its turn to run.
    if tasks.is_canceled() { return Search { depot, calls, outcome: :cancelled } }
    call_started = Clock.monotonic()
    if call_started >= deadline { return Search { depot, calls, outcome: :deadline } }
  }
}

// Makes one call, and returns what the depot's outcome is if that's the last.
fn call(depot: Str, attempt_limit: MonotonicTime, deadline: MonotonicTime) -> Outcome {
  // With no time at all, the call wouldn't even start.
  time_left = max(min(attempt_limit, deadline) - Clock.monotonic(), 1us)
  match tasks.limit_waits(time_left, () => Outside.search(depot)) {
    :answered(answer) => :answered(answer)
    :failed => :failed
    :malformed => :garbled
    :timed_out => if attempt_limit < deadline { :timeout } else { :deadline }
    :canceled => :cancelled
  }
}

// Returns none if it was the gather that ended, and not the call.
table ending_of(outcome: Outcome) -> Ending? {
  :answered(_)            => :answer
  :garbled                => :malformed
  :failed                 => :failure
  :timeout                => :timeout
  :deadline or :cancelled => none
}
