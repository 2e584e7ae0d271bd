test may_retry {
  :failed, 1, 2    => true
  :timeout, 4, 5   => true
  :failed, 2, 2    => false
  :timeout, 1, 1   => false
  :answered, 1, 5  => false
  :malformed, 1, 5 => false
}

test summarize {
  [:complete, :complete]            => Summary { complete: 2, depots: 2, state: :complete }
  [:malformed, :complete, :failed]  => Summary { complete: 1, depots: 3, state: :partial }
  [:timeout, :deadline, :cancelled] => Summary { complete: 0, depots: 3, state: :nothing }
}
