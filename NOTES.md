# Notes

## Open questions about the spec
- **Is a reply of exactly `attempt` or `deadline` milliseconds in time?** R6 abandons a call that
  *exceeds* `attempt`, but the examples abandon calls *at* it. A real call takes a little longer than its
  delay, so here such a reply is too late, on the real clock and the simulated one alike.
- **What wins when the operator cancels just as a call ends?** R8 only settles the tie with the
  deadline. Here it's whichever the gather hears of first, which in practice is the cancellation. If
  it's the call, its answer or last failure stands, or its retry starts, is counted and is cancelled. Even
  with `cancel 0`, every depot's first call starts.

## Rules that must always hold
1. A partial result never passes for a complete one. Every depot whose answer is missing is named,
   and the exit code is 0 only if there's none.
2. An item is listed exactly when it has one of my words and came in at or after `since`, and its
   score is the number of my different words that it has.
3. The best matches come first. `show` only cuts the end off the list, and no match is invented or
   listed twice.
4. Nothing from a register that gave a bad record is shown.
5. A depot is called again only after a failure or a timeout, and never more than `tries` times.
6. A silent depot holds up no other, and no depot is waited for past the deadline or my cancellation.
7. The same answers give the same output, whatever order they came in.

## Other rules
- A retry's `attempt` counts from when that call really starts. No retry starts once the gather has ended.
- Records are checked and ranked after the gather, so an answer that arrived in time counts however long
  it takes to read. With very large answers, the output can come after the deadline.
- `item` with no space after it is a malformed scenario line. `item ` is an empty record, which makes
  its depot `malformed`.
- A CR or a byte outside ASCII makes its line malformed, or its depot if it's in an item's text.
- The one argument is always a path, even `-` or `--help`.
- If standard input can't be read, it prints `unreadable claim` and exits with 2.
- If the output can't be written, it prints `output lost: …` and exits with 4.
