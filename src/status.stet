// What becomes of a call, of a depot and of the whole gather (R6, R10).
//
// Ending, Outcome and Status are three types because more is known at each stage: after one call,
// after the gather, and after the records have been checked. A case has the same name in each.
import ./outside { Answer }

// How one call ended, which is all that a retry depends on (P3). `malformed` is a reply that broke
// on its way, before it could be read as records.
pub type Ending = answered | malformed | failed | timeout

// How a depot's search ended: as its last call did, or with the gather. An answer is still
// unchecked, so it may have bad records.
pub type Outcome = answered(Answer) | malformed | failed | timeout | deadline | cancelled

// What staff are told, spelled as these names. An answer has become `complete`, or `malformed` if
// it has a bad record.
pub type Status = complete | malformed | failed | timeout | deadline | cancelled

pub table State | word: Str  | exit_code: u8 {
  complete      | "complete" | 0
  partial       | "partial"  | 1
  nothing       | "none"     | 3
}

pub data Summary { complete: Size, depots: Size, state: State }

// Returns none if it was the gather that ended, and not the call.
pub table ending_of(outcome: Outcome) -> Ending? {
  :answered(_)            => :answered
  :malformed              => :malformed
  :failed                 => :failed
  :timeout                => :timeout
  :deadline or :cancelled => none
}

pub fn may_retry(ending: Ending, calls_started: Int, calls_allowed: Int) -> Bool {
  // P3: only a failure or a timeout is retried, and only while there are calls left.
  claim result == ((ending == :failed or ending == :timeout) and calls_started < calls_allowed)

  match ending {
    :answered | :malformed => false
    :failed | :timeout => calls_started < calls_allowed
  }
}

pub fn summarize(statuses: [Status]) -> Summary {
  require not statuses.is_empty()

  // P4: the counts and the state are as R10 says.
  claim result.complete == statuses.count_of(:complete) and result.depots == statuses.size
  claim (result.state == :complete) == (result.complete == result.depots)
  claim (result.state == :nothing) == (result.complete == 0)
  claim (result.state == :partial) == (0 < result.complete < result.depots)

  // A result that lacks any depot's answer never passes for a complete one.
  claim if result.state == :complete {
    every status in statuses { status == :complete }
  }

  complete = statuses.count(status => status is :complete)
  state: State = if complete == statuses.size {
    :complete
  } else if complete == 0 {
    :nothing
  } else {
    :partial
  }

  Summary { complete, depots: statuses.size, state }
}
