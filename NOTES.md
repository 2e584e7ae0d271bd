# Notes

## Rules that must always hold
1. Nothing that's missing or found is hidden. A partial result never passes for a complete one: every
   depot whose answer is missing is named, and the exit code is 0 only if there's none. `hide empty` only
   takes out the lines of complete depots with no match and no excluded item, and a match that `show`
   cuts off is still a match. It adds nothing, and changes no other line, no count and no exit code.
2. An item is a match exactly when it qualifies and has no ruled-out word. It qualifies if it has one of
   the claim's terms, has every `need` term, and came in at or after `since`. Its score is the number of
   different terms that it has, so a term adds one at most, however many of its names the item has.
3. Nothing is ruled out unseen. Adding a `without` line that's accepted only removes matches. The rest
   keep their scores and order, and each depot's matches plus excluded equal its matches without that
   line.
4. The best matches come first. `show` only cuts the end off the list, and no match is invented or
   listed twice.
5. Nothing from a register that gave a bad record is shown. Every depot with a bad record in an answer
   that arrived in time gets exactly one `bad record` line, which points at the first.
6. A depot is called again only after a failure or a timeout, and never more than `tries` times. A long
   wait doesn't make a retry later.
7. No depot holds up another, whether it's silent or its answer is large. None is waited for past the
   deadline or the operator's cancellation.
8. The same answers give the same output, whatever order they came in.

## Other rules
- If a call wins a tie with the cancellation, its answer or last failure stands, or its retry starts, is
  counted and is cancelled. Even with `cancel 0`, every depot's first call starts.
- No retry starts once the gather has ended. But if the machine pauses the program, a retry that was due
  before a cancellation may still start after it. It's counted, and cancelled at once.
- Records are checked and ranked after the gather, so an answer that arrived in time counts however long
  it takes to read. With very large answers, the output can come after the deadline or a cancellation.
- `item` with no space after it is a malformed scenario line.
- A CR or a byte outside ASCII makes its line malformed, or its depot if it's in an item's text.
- The one argument is always a path, even `-` or `--help`.
- As it starts, Stet's runtime reads its own variables, such as STET_MEMORY, reads the memory limits in
  /proc and /sys, and asks the system for random bytes. If STET_MEMORY is bad, the message is the
  runtime's own.
- If standard input can't be read, it prints `unreadable claim` and exits with 2.
- If the output can't be written, it prints `output lost: …` in place of any `incomplete C/D`. The
  `bad record` lines still follow, by rule 5.
