// Plays the outside from a scenario. No other part sees a delay or an outcome ahead of time.
import tasks
import ./outside { Outside }
import ./scenario { Scenario }

// The calls share the scenario through this, since each one uses up a reply and then waits.
pub shared port Script = Scenario { next_reply, cancel_delay }

pub data Player {}

pub Player is Outside {
  fn search(self, depot: Str) -> Outside.search {
    match Script.next_reply(depot) {
      :answer(delay, answer) => if replies_after(delay) { :answered(answer) } else { :canceled }
      :failure(delay) => if replies_after(delay) { :failed } else { :canceled }
      :silent => {
        wait_until_given_up()
        :canceled
      }
    }
  }

  fn wait_for_cancel(self) -> Outside.wait_for_cancel {
    if Script.cancel_delay() is some(delay) {
      due = Clock.monotonic() + delay
      if waits_out(delay) or Clock.monotonic() >= due { :cancelled_at(due) } else { :canceled }
    } else {
      wait_until_given_up()
      :canceled
    }
  }
}

// A real call takes a little longer than its delay, so one that needs all of its caller's time is
// too late. That's decided here, and not by a race of two timers, so that every clock agrees.
fn replies_after(delay: Duration) -> Bool {
  if delay < tasks.deadline_left() { return waits_out(delay) }
  wait_until_given_up()
  false
}

// Returns false if the caller gave up first. `tasks.sleep` won't do, as it may add a millisecond.
fn waits_out(delay: Duration) -> Bool {
  match Timer.sleep(delay) {
    :woke => true
    :timed_out | :canceled | :malformed => false
  }
}

fn wait_until_given_up() {
  while waits_out(forever) {}
}
