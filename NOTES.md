# Notes

## Open questions about the spec
None.

## Rules that must always hold
1. A partial result never passes for a complete one. Every depot whose answer is missing is named,
   even with `hide empty`, and the exit code is 0 only if there's none.
2. An item is a match exactly when it qualifies and has no ruled-out word. It qualifies if it has one of
   my terms, has every `need` term, and came in at or after `since`. Its score is the number of my
   different terms that it has, so a term adds one at most, however many of its names the item has.
3. The best matches come first. `show` only cuts the end off the list, and no match is invented or
   listed twice.
4. Nothing from a register that gave a bad record is shown.
5. A depot is called again only after a failure or a timeout, and never more than `tries` times.
6. No depot holds up another, whether it's silent or its answer is large. None is waited for past the
   deadline or my cancellation.
7. The same answers give the same output, whatever order they came in.
8. Nothing is ruled out unseen. Adding a `without` line that's accepted only removes matches. The rest
   keep their scores and order, and each depot's matches plus excluded equal its matches without that
   line. A depot with an excluded item keeps its line, even with `hide empty`.
9. `hide empty` only takes out depot lines. It adds nothing, and changes no other line, no count and no
   exit code.
10. A depot that has a match always keeps its line, even if `show` cuts all of its matches off the list.
11. A `bad record` line points at the first bad record of that answer, and every depot with a bad record
    in an answer that arrived in time gets exactly one.
12. A long wait doesn't make a retry later.

## Other rules
- If a call wins a tie with the cancellation, its answer or last failure stands, or its retry starts, is
  counted and is cancelled. Even with `cancel 0`, every depot's first call starts.
- No retry starts once the gather has ended. But if the machine pauses the program, a retry that was due
  before a cancellation may still start after it. It's counted, and cancelled at once.
- Records are checked and ranked after the gather, so an answer that arrived in time counts however long
  it takes to read. Neither the deadline nor a cancellation cuts that work short, so with very large
  answers, the output can come after them.
- `item` with no space after it is a malformed scenario line. `item ` is an empty record, which makes
  its depot `malformed`.
- A CR or a byte outside ASCII makes its line malformed, or its depot if it's in an item's text.
- The one argument is always a path, even `-` or `--help`.
- As it starts, Stet's runtime reads its own variables, such as STET_MEMORY, reads the memory limits in
  /proc and /sys, and asks the system for random bytes. A bad STET_MEMORY stops the program with the
  runtime's own message.
- If standard input can't be read, it prints `unreadable claim` and exits with 2.
- If the output can't be written, it prints `output lost: …` in place of any `incomplete C/D`, and exits
  with 4. The `bad record` lines still follow, by rule 11.
