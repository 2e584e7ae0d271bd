# Notes

## Open questions about the spec
- **What wins when a call ends exactly at a limit?** R6 abandons a call that *exceeds* `attempt`, but
  the examples abandon calls *at* it. Here the limit wins: a reply of 500 ms is too late for
  `attempt 500`, and for `deadline 500`.
- **What wins when the operator cancels just as a call ends?** R8 only settles the tie with the
  deadline. Here it's whichever the gather hears of first, so either may.

## Rules that must always hold
1. A partial result never passes for a complete one. Every depot whose answer is missing is named,
   and the exit code is 0 only if there's none.
2. An item is listed exactly when it has one of my words and came in at or after `since`, and its
   score is the number of my different words that it has.
3. The best matches come first. `show` only cuts the end off the list, and no match is invented or
   listed twice.
4. Nothing from a register that gave a bad record is shown.
5. A depot is called again only after a failure or a timeout, and never more than `tries` times.
6. A silent depot holds up no other, and I never wait past the deadline or my own cancellation.
7. The same answers give the same output, whatever order they came in.
