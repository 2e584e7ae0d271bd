# Station claim search gatherer

Searches several depots' found-item registers at once for a lost-property claim. It ranks the matches
that arrive before a deadline, and names every depot whose answer is missing. The claim is standard
input, and a scenario file plays the depots and the operator. SPEC.md has both formats.

    stet build
    printf '%s\n' 'reply north 300 answer' 'item N-1 2024-05-02T10:00 Black umbrella' \
      'reply south silent' > tmp/scenario.txt
    printf '%s\n' 'depots north south' 'words black umbrella' 'since 2024-05-01T00:00' \
      'deadline 1500' 'attempt 500' 'tries 2' | tmp/main tmp/scenario.txt

After a second, that prints this, and `incomplete 1/2` on standard error:

    result partial 1/2 matches 1 shown 1
    depot north complete tries 1 matches 1
    depot south timeout tries 2 matches 0
    match 1 score 2 2024-05-02T10:00 N-1 north Black umbrella

A claim can also say what else the thing is called, what it has to be, and what it isn't:

    need umbrella/brolly
    words black grey/silver
    without broken

That finds only umbrellas and brollies, and puts the black, grey or silver ones first. Broken ones are
left out, and the result line and each depot line end with how many, as in `excluded 2`.

The line `hide empty` leaves out the lines of the depots that answered and have nothing for the claim.
They still count in the result line. A depot keeps its line if it has a match or an excluded record, or
if its answer is missing, so some lines may still say `matches 0`.

One bad record makes its whole depot `malformed`. Standard error then says which to mend, after the
`incomplete` line: `bad record north 2` means that the second record in north's answer is the first that's
malformed or repeats an earlier one's tag.

`complete` vouches only for the records that were delivered. The scenario has no end mark, so one that was
cut short, after a word or a whole line, can pass for a whole one.

To use real depots, provide the port in src/outside.stet in place of src/player.stet.

## Exit codes
| Code | Meaning |
|-|-|
| 0 | Every depot completed. |
| 1 | Some depots completed, but not all. |
| 2 | Nothing was searched. The input was refused, or Stet's runtime couldn't start, as with a bad STET_MEMORY. |
| 3 | No depot completed. |
| 4 | The output couldn't be written, so it's missing or cut short. |
| 101 | The program hit a bug of its own, and panicked. |
| 102 | Memory ran out. It prints `stopped: Memory`. |

Running out of memory loses the whole search, including the answers of the depots that had completed.
There's no limit on an answer's size, so one huge answer can cause it.

## What's proved
The proofs start from the claim as it was read, and end at the report: the counts and lists that are to be
printed. Reading the input, timing and turning the report into text are only tested (see below).

Calling the depots, whatever the calls return:
- The depots are searched only after the claim and the scenario have both been accepted, and then always.
  Otherwise it exits with 2 and prints no result.
- A claim that's accepted has no `without` word in any term.
- Each depot is called from 1 to `tries` times, and its calls are counted correctly.
- A depot is called again only after a failure or a timeout. After one of those it's always called again,
  unless its tries are used up or its search has been stopped (P3). That only the claim's deadline or the
  operator stops a search is only tested.
- An answer that a call returned is never dropped.

Finding the matches:
- A depot that answered is `complete` if every record is well formed and no tag repeats, and otherwise
  `malformed`. One that didn't answer is never `complete`, and has the status that its search ended with.
- The report has the place of the first bad record for each depot whose answer has one, and for no other
  depot (P9). Printing those as `bad record` lines, and that a late answer gets none, are only tested.
- A record qualifies exactly when it has one of the claim's terms, has every `need` term, and came in at
  or after `since`. Its score is the number of different terms that it has, ignoring case. A term counts
  once, however many of its names the record has (P1).
- A complete depot's matches are exactly its records that qualify and have no `without` word, each with
  its own score, tag, time and words. The others that qualify are counted as excluded. No other depot has
  matches or excluded records.
- Given the same answers, adding `without` changes no depot's status, and only removes matches. The rest
  keep their scores, and each one that's removed is counted as excluded (P7). That the rest keep their
  order is only tested.

The report and the exit code:
- The report has all the depots' matches in order, best first as R5 says, cut off at `show`. None is
  invented or duplicated, and none that's cut off scores higher than one that's kept (P2).
- It lists the depots in the claim's order, each with its status and its numbers of calls, matches and
  excluded records. `hide empty` leaves out exactly the complete ones with no match and no excluded
  record. Given the same searches, it changes nothing else in the report (P8).
- Its totals of depots, complete depots and matches are right. It has the total of excluded records exactly
  if the claim has `without`.
- The result is `complete`, with exit 0, if every depot gave a valid answer. It's `none`, with exit 3, if
  none did, and otherwise `partial`, with exit 1 (P4). The exit code is 4 instead exactly if the output
  couldn't be written.

The proofs don't show that the program ends, or that it has enough memory.

## What's only tested
- Reading the claim and the scenario: that good input is accepted and means what it says, and that bad
  input is refused with the right message.
- Which texts are valid times, and what time each means, in the claim and in records.
- Printing. It's proved that the output is the text made from the report, but not that this text has the
  report's lines, numbers and order. The messages on standard error are only tested too.
- That `without` and `hide empty` don't affect the calls to the depots.
- Playing the scenario.
- All timing: that the deadline and the time for a call are the claim's, when they and the cancellation
  take effect, and what happens in a tie or when the machine stalls. Also that the order of answers doesn't
  matter (P5), and that silent depots (P6) and large answers hold up no other depot.
- That a retry starts within 10 ms of when it's due on an idle machine, with or without `nice`, and that
  waiting takes next to no processor time.
- That the largest claim takes at most five times as long as `words hat`.

Generated gathers are compared with a plain model of the spec, on a simulated clock. Ties and stalls are
tried there with the tasks in different orders. The scripts in test/ run the built program on the real
clock, and with large answers. slow/retries.sh tries the longest waits, and is run by hand, with the built
program's path in PROGRAM.

Everything is held in memory. Measured by hand, a million records of 11 words took about a second and
600 MB, and under twice as long with the largest claim. With only 400 MB allowed, it exited with 102.

As it runs, the program's own code is denied every file but the scenario, which it can only read.
NOTES.md says what Stet's runtime touches besides.
