// All that the gather knows of the world. The scenario's player provides it, and a real device
// could.

// The records that a depot returned, unchecked. It's frozen so that passing a large one on doesn't
// hold up other calls.
pub type Answer = Frozen<List<List<u8>>>

// Both operations block. Their give-up signal is the calling task's time limit or cancellation,
// which ends them at once with `:timed_out` or `:canceled`. All the calls share one core, so a
// provider that does long work on an answer, even just freeing it, holds up the other depots.
pub port Outside {
  search(depot: Str) within forever -> answered(Answer) | failed

  // Says when the operator cancelled, since on a busy machine the caller may hear of it late. A
  // cancellation that has already happened is reported even if the caller has just given up.
  wait_for_cancel() within forever -> cancelled_at(MonotonicTime)
}
