// Calls all the depots at once, with retries, until each has answered or been given up on (R6 to
// R9).
//
// Answers are only collected here. Tasks share one core, so checking a large answer while other
// calls were under way would use up their time. That changes no retry, since no answer is retried.
import tasks
import ./outside { Outside }
import ./query { Query }
import ./status { Outcome, ending_of, may_retry }

pub data Search { depot: Text, calls: Int, outcome: Outcome }

// Counts the depots whose first call hasn't started. A cancellation waits for those (R1).
shared port FirstCalls = Countdown { count_one, is_over }

type Countdown { left: Size }

const countdown_changed = tasks.Notify.new()

fn Countdown.count_one(edit self) {
  @left -= 1
  countdown_changed.wake_all()
}

fn Countdown.is_over(self) -> Bool { @left == 0 }

// Returns a search for each depot, in the claim's order.
pub fn gather(query: Query) -> List<Search> uses Outside, Clock.monotonic, tasks {
  claim result.size == query.depots.size
  claim every at, search in result { search.depot == query.depots[at] }

  // No depot is called more often than the claim allows: each has one search, with the claim's own
  // limits, and nothing else calls it.
  claim every search in result { 1 <= search.calls <= query.tries }
  claim search_depot.calls.size == query.depots.size
  claim before search_depot(_, asked, _, _) { asked == query }
  claim never uses Outside.search except [search_depot]

  // Each is what its depot's search returned, except that a cancellation may replace the deadline.
  claim every search in result {
    any search_depot(_, _, _, _) returned made {
      search == made
        or (wait_for_cancellation returned true
          and made.outcome is :deadline
          and search == Search { ..made, outcome: :cancelled })
    }
  }

  // R8: after a cancellation that came first, the deadline applies to no depot.
  claim if wait_for_cancellation returned true {
    every search in result { search.outcome is not :deadline }
  }

  started = Clock.monotonic()
  deadline = started + query.deadline

  // The searches and the wait for the operator run side by side, and whichever ends first stops the
  // other. Each search keeps the deadline by itself.
  var was_cancelled = false
  searches = with FirstCalls = Countdown { left: query.depots.size } {
    tasks.cancel_when_with(
      edit was_cancelled,
      () => search_all(query, started, deadline),
      (edit heard) => { heard = wait_for_cancellation(deadline) },
    )
  }

  // Waking for the timers changes no search. Without this step, the proof needs the longer search.
  prove every search in searches {
    any search_depot(_, _, _, _) returned made { search == made }
  }

  // After a stall, a search may see the deadline before it hears of an earlier cancellation.
  searches.map(search => if was_cancelled and search.outcome is :deadline {
    Search { ..search, outcome: :cancelled }
  } else {
    search
  })
}

// Searches every depot at once, and returns when they've all ended.
fn search_all(query: Query, started: MonotonicTime, deadline: MonotonicTime) -> List<Search> {
  // This never stops the searches, since `keep_timers_punctual` never ends by itself. `cancel_when`
  // is only here to run it alongside them, and to stop it afterward.
  tasks.cancel_when(
    () => tasks.map(query.depots, depot => search_depot(depot, query, started, deadline)),
    keep_timers_punctual,
  )
}

// Linux lets a sleeping program oversleep by a thousandth of the time, and by five thousandths
// under `nice`. The program only sleeps until its next timer, so this one keeps all the others
// within half a millisecond, including a provider's. It runs until it's canceled.
fn keep_timers_punctual() {
  while tasks.sleep(100ms) is :woke {}
}

// Returns true when the operator cancels, or else false when the searches have ended. A
// cancellation at or after the deadline is ignored, so that the deadline wins a tie.
fn wait_for_cancellation(deadline: MonotonicTime) -> Bool {
  claim result == any Outside.wait_for_cancel() returned :cancelled_at(moment) { moment < deadline }

  if Outside.wait_for_cancel() is :cancelled_at(moment) and moment < deadline {
    _ = countdown_changed.wait_until(forever, () => FirstCalls.is_over())
    return true
  }

  while tasks.sleep(forever) is :woke {}
  false
}

// The clock has shown the deadline, or a call that had until then has run out of time.
spec fn has_met_deadline(deadline: MonotonicTime) -> Bool {
  (any Clock.monotonic() returned now { now >= deadline })
    or any call(_, attempt_limit, _) returned :deadline { attempt_limit >= deadline }
}

fn search_depot(
  depot: Str,
  query: Query,
  started: MonotonicTime,
  deadline: MonotonicTime,
) -> Search {
  // A depot is never called more often than the claim allows, and every call is reported.
  claim 1 <= result.calls <= query.tries
  claim result.calls == Outside.search.calls.size

  // Only this depot is called, and it's called again only after a failure or a timeout.
  claim result.depot == depot
  claim before Outside.search(name) { name == depot }
  claim before Outside.search(_) {
    every Outside.search(_) returned reply { reply is :failed | :timed_out }
  }

  // R6 to R8: the last call decides. A search without an answer only stops when its tries are used
  // up, or the gather has ended.
  claim last Outside.search returned reply and match result.outcome {
    :answered(answer) => reply == :answered(answer)
    :malformed => reply is :malformed
    :failed => reply is :failed and result.calls == query.tries
    :timeout => reply is :timed_out and result.calls == query.tries
    :deadline => has_met_deadline(deadline)
    :cancelled => reply is :canceled or is_cancelled returned true
  }

  // An answer that has arrived is never thrown away.
  claim every Outside.search(_) returned reply {
    if reply is :answered(answer) { result.outcome == :answered(answer) }
  }

  FirstCalls.count_one()  // No other task runs between this and the first call.
  var calls = 0, call_started = started
  loop {
    calls += 1
    outcome = call(depot, call_started + query.attempt, deadline)
    if not (ending_of(outcome) is some(ending) and may_retry(ending, calls, query.tries)) {
      return Search { depot, calls, outcome }
    }

    // The gather may have ended while this task was waiting for its turn to run.
    if is_cancelled() { return Search { depot, calls, outcome: :cancelled } }
    call_started = Clock.monotonic()
    if call_started >= deadline { return Search { depot, calls, outcome: :deadline } }
  }
}

// A claim can ask about calls of this, but not about those of `tasks`.
fn is_cancelled() -> Bool { tasks.is_canceled() }

// Makes one call, and returns what the depot's outcome is if that's the last.
fn call(depot: Str, attempt_limit: MonotonicTime, deadline: MonotonicTime) -> Outcome {
  // R7: only the deadline applies if the attempt's limit is at or after it.
  claim (result is :timeout) == (Outside.search returned :timed_out and attempt_limit < deadline)
  claim (result is :deadline) == (Outside.search returned :timed_out and attempt_limit >= deadline)

  // With no time at all, the call wouldn't even start.
  time_left = max(min(attempt_limit, deadline) - Clock.monotonic(), 1us)
  match tasks.limit_waits(time_left, () => Outside.search(depot)) {
    :answered(answer) => :answered(answer)
    :failed => :failed
    :malformed => :malformed
    :timed_out => if attempt_limit < deadline { :timeout } else { :deadline }
    :canceled => :cancelled
  }
}
