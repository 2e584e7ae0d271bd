// Calls all the depots at once, with retries, until each has answered or been given up on (R6 to
// R9).
//
// Answers are only collected here. Tasks share one core, so checking a large answer while other
// calls were under way would use up their time. That changes no retry, since no answer is retried.
import tasks
import ./outside { Answer, Outside }
import ./query { Query }
import ./status { Ending, may_retry }

// `garbled` is a reply that broke on its way, before it could be read as records.
pub type Outcome = answered(Answer) | garbled | failed | timeout | deadline | cancelled
pub data Search { depot: Text, calls: Int, outcome: Outcome }

// Returns a search for each depot, in the claim's order.
pub fn gather(query: Query) -> List<Search> uses Outside, Clock.monotonic, tasks {
  started = Clock.monotonic()
  deadline = started + query.deadline
  tasks.map(query.depots, depot => search_depot(depot, query, started, deadline))
}

fn search_depot(
  depot: Str,
  query: Query,
  started: MonotonicTime,
  deadline: MonotonicTime,
) -> Search {
  // A depot is never called more often than the claim allows, and every call is reported.
  claim 1 <= result.calls <= query.tries
  claim result.calls == Outside.search.calls.size

  var calls = 0, call_started = started
  loop {
    calls += 1
    outcome = call(depot, call_started + query.attempt, deadline)
    if not (ending_of(outcome) is some(ending) and may_retry(ending, calls, query.tries)) {
      return Search { depot, calls, outcome }
    }

    call_started = Clock.monotonic()
    if call_started >= deadline { return Search { depot, calls, outcome: :deadline } }
  }
}

// Makes one call, and returns what the depot's outcome is if that's the last.
fn call(depot: Str, attempt_limit: MonotonicTime, deadline: MonotonicTime) -> Outcome {
  // With no time at all, the call wouldn't even start.
  time_left = max(min(attempt_limit, deadline) - Clock.monotonic(), 1us)
  match tasks.limit_waits(time_left, () => Outside.search(depot)) {
    :answered(answer) => :answered(answer)
    :failed => :failed
    :malformed => :garbled
    :timed_out => if attempt_limit < deadline { :timeout } else { :deadline }
    :canceled => :cancelled
  }
}

// Returns none if it was the gather that ended, and not the call.
table ending_of(outcome: Outcome) -> Ending? {
  :answered(_)            => :answer
  :garbled                => :malformed
  :failed                 => :failure
  :timeout                => :timeout
  :deadline or :cancelled => none
}
