# Station claim search gatherer

This command helps station staff to find lost property. Given a claim that describes the lost thing, it
searches several depots' registers of found items at once, and ranks the matches that arrive before a
deadline. It names every depot whose answer is missing, so a partial result can't pass for a complete one.

## Running a search
The claim is standard input. The one argument is a scenario file, which stands in for the depots and says
what each one answers and when. SPEC.md gives both formats in full. Run this from the project's top:

    stet build
    printf '%s\n' 'reply north 300 answer' 'item N-1 2024-05-02T10:00 Black umbrella' \
      'reply south silent' > tmp/scenario.txt
    printf '%s\n' 'depots north south' 'words black umbrella' 'since 2024-05-01T00:00' \
      'deadline 1500' 'attempt 500' 'tries 2' | tmp/main tmp/scenario.txt

The claim allows 1,500 ms for the whole search, 500 ms for a call, and two calls to each depot. North
answers and south never does, so after a second the program prints this:

    result partial 1/2 matches 1 shown 1
    depot north complete tries 1 matches 1
    depot south timeout tries 2 matches 0
    match 1 score 2 2024-05-02T10:00 N-1 north Black umbrella

The match scores 2 because it has both words. The program also prints `incomplete 1/2` on standard error,
and exits with 1.

A claim can also say what else the thing is called, what it has to be, and what it isn't:

    need umbrella/brolly
    words black grey/silver
    without broken

That finds only umbrellas and brollies, and puts the black, grey or silver ones first. Broken ones are
left out, and the result line and each depot line end with how many, as in `excluded 2`.

The line `show 10` prints only the ten best matches. The line `hide empty` leaves out the depots that
answered and have nothing for the claim, though they still count in the result line. A depot keeps its
line if it has a match or an excluded record, or if its answer is missing.

One bad record makes its whole depot `malformed`, and standard error then says which record to mend. For
example, `bad record north 2` means that the second record in north's answer is the first that's malformed
or repeats an earlier one's tag.

To use real depots, provide the port in src/outside.stet in place of src/player.stet.

## Exit codes
| Code | Meaning |
|-|-|
| 0 | Every depot completed. |
| 1 | Some depots completed, but not all. |
| 2 | Nothing was searched. The input was refused, or Stet's runtime couldn't start, as with a bad STET_MEMORY. |
| 3 | No depot completed. |
| 4 | The output couldn't be written, so it's missing or cut short. |
| 101 | The program hit a bug of its own, and panicked. |
| 102 | Memory ran out. It prints `stopped: Memory`. |

## Limits
`complete` vouches only for the records that were delivered. The scenario has no end mark, so one that was
cut short, after a word or a whole line, can pass for a whole one.

Everything is held in memory, and an answer may be of any size. Running out of memory loses the whole
search, including the answers of the depots that had completed. Measured by hand, a million records of 11
words took about a second and 600 MB. With only 400 MB allowed, the program exited with 102.

The program's own code is denied every file but the scenario, which it can only read.

## What's proved
The proofs run from the claim as it was read to the report, which holds the counts and lists that are to be
printed. They don't show that the program ends, or that it has enough memory.

- The depots are searched exactly if both inputs are accepted. An accepted claim never rules out a word
  that it seeks.
- Each depot is called from 1 to `tries` times. It's called again exactly after a failure or a timeout,
  while it has tries left and its search hasn't been stopped. An answer that a call returned is never
  dropped.
- A depot is `complete` exactly if it answered with no bad record, and only such a depot has matches. If an
  answer has a bad record, the report has the place of the first.
- The matches are exactly the records that have one of the claim's terms, every `need` term and no
  `without` word, and came in at or after `since`. Each scores the number of different terms that it has.
- Given the same answers, adding `without` only removes matches, and counts each one as excluded.
- The report has the best matches first, cut off at `show`, and none is invented or duplicated. Its counts
  and totals are right, and its depots are in the claim's order.
- `hide empty` leaves out exactly the complete depots with no match and no excluded record. Given the same
  searches, it changes nothing else in the report.
- After a search, the exit code says whether all, some or none of the depots completed, or else that the
  output couldn't be written.

## What's only tested
- Reading the claim, the scenario and the times in records is only tested, and so is playing the scenario.
- Turning the report into text is only tested, as is every message on standard error.
- All timing is only tested. That covers when the deadline, a call's limit and a cancellation take effect,
  that nothing else stops a search, that a late answer is ignored, and what happens in a tie or a stall. It
  also covers that no depot holds up another, and that the order of answers doesn't matter.
- Only tests show that `without` keeps the other matches in order, and that neither it nor `hide empty`
  affects the calls.
- Speed is only tested. On an idle machine a retry starts within 10 ms of when it's due, waiting takes next
  to no processor time, and the largest claim takes at most five times as long as `words hat`.

`stet prove` checks the proofs, and `stet test --scripts` runs the tests. They compare generated searches
with a plain model of the spec on a simulated clock, and the scripts in test/ run the built program on the
real clock and with large answers. To try the longest waits, run slow/retries.sh in an empty folder, with
the built program's path in PROGRAM.
