// What becomes of a call, of a depot and of the whole gather (R6, R10).

pub type Ending = answer | malformed | failure | timeout

// The output spells these as their names.
pub type Status = complete | malformed | failed | timeout | deadline | cancelled

pub table State | word: Str  | exit_code: u8 {
  complete      | "complete" | 0
  partial       | "partial"  | 1
  nothing       | "none"     | 3
}

pub data Summary { complete: Size, depots: Size, state: State }

pub fn may_retry(ending: Ending, calls_started: Int, calls_allowed: Int) -> Bool {
  // P3: only a failure or a timeout is retried, and only while there are calls left.
  claim result == ((ending == :failure or ending == :timeout) and calls_started < calls_allowed)

  match ending {
    :answer | :malformed => false
    :failure | :timeout => calls_started < calls_allowed
  }
}

pub fn summarize(statuses: [Status]) -> Summary {
  require not statuses.is_empty()

  // P4: the counts and the state are as R10 says.
  claim result.complete == statuses.count_of(:complete) and result.depots == statuses.size
  claim (result.state == :complete) == (result.complete == result.depots)
  claim (result.state == :nothing) == (result.complete == 0)
  claim (result.state == :partial) == (0 < result.complete < result.depots)

  // A result that lacks any depot's answer never passes for a complete one.
  claim if result.state == :complete {
    every status in statuses { status == :complete }
  }

  complete = statuses.count(status => status is :complete)
  state: State = if complete == statuses.size {
    :complete
  } else if complete == 0 {
    :nothing
  } else {
    :partial
  }

  Summary { complete, depots: statuses.size, state }
}
