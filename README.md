# Station claim search gatherer

Searches several depots' found-item registers at once for a lost-property claim. It ranks the matches
that arrive before a deadline, and names every depot whose answer is missing. The claim is standard
input, and a scenario file plays the depots and the operator. SPEC.md has both formats.

    stet build
    printf '%s\n' 'reply north 300 answer' 'item N-1 2024-05-02T10:00 Black umbrella' \
      'reply south silent' > tmp/scenario.txt
    printf '%s\n' 'depots north south' 'words black umbrella' 'since 2024-05-01T00:00' \
      'deadline 1500' 'attempt 500' 'tries 2' | tmp/main tmp/scenario.txt

After a second, that prints this, and `incomplete 1/2` on standard error:

    result partial 1/2 matches 1 shown 1
    depot north complete tries 1 matches 1
    depot south timeout tries 2 matches 0
    match 1 score 2 2024-05-02T10:00 N-1 north Black umbrella

A claim can also say what else the thing is called, what it has to be, and what it isn't:

    need umbrella/brolly
    words black grey/silver
    without broken

That finds only umbrellas and brollies, and puts the black, grey or silver ones first. Broken ones are
left out, and the result line and each depot line end with how many, as in `excluded 2`.

The line `hide empty` leaves out the lines of the depots that answered and have nothing for the claim.
They still count in the result line. A depot keeps its line if it has a match or an excluded record, or
if its answer is missing, so some lines may still say `matches 0`.

It exits with 0 if every depot completed, 1 if some did, 3 if none did, and 2 if the input was refused.

To use real depots, provide the port in src/outside.stet in place of src/player.stet.

## What's proved
- A record qualifies exactly when it has one of the claim's terms, has every `need` term, and came in at
  or after `since`. Its score is the number of different terms that it has, ignoring case, however many of
  a term's names it has (P1). Reading the terms from the claim's lines is only tested.
- The ranking is the matches in R5's order, cut off at `show`. None is invented or duplicated, and none
  that's cut off scores higher than one that's kept (P2).
- The retry rule allows another call exactly after a failure or a timeout, while there are tries left
  (P3).
- The summary counts the complete depots and all depots, and its state is as R10 says (P4).
- Each depot is searched once. Its search makes from 1 to `tries` calls, all to that depot, and counts
  them correctly. It calls again only after a failure or a timeout. After one of those it stops only if its
  tries are used up, or it has seen the deadline or a cancellation. An answer that a call returned is never
  dropped. This holds whatever the calls return. When they return is only tested, as is that the deadline
  and the time for a call are the ones in the claim.
- A depot that answered is `complete` exactly if every record is well formed and no tag repeats, and is
  otherwise `malformed`. One that didn't answer has the status that its search ended with. Which texts
  are valid times, and what time each means, is only tested.
- A complete depot's matches are exactly its records that qualify and have no `without` word, each with
  its own score, tag, time and words. The others that qualify are counted as excluded. No other depot has
  any of either.
- Adding `without` changes no depot's status, and only removes matches. The rest keep their scores, and
  each depot's matches plus excluded equal its matches without that line (P7). That the two lists come
  out in the same order is only tested.
- A claim that's accepted has no `without` word in any term. That no other claim is refused as
  conflicting, and which word is named, are only tested.
- The report has one entry for each depot, in the claim's order, with its status, calls and numbers of
  matches and excluded records. M is the sum of the matches. There's a sum of the excluded exactly if the
  claim has `without`. What's shown is the ranking of all the depots' matches.
  Standard output is that report's text, but how the text spells the report is only tested.
- The report lists every depot for printing, in order, except that `hide empty` leaves out exactly the
  complete ones with no match and no excluded record. So a depot that has either, or whose answer is
  missing, is always listed. From the same searches, `hide empty` changes nothing else in the report (P8).
  Reading that line, that it doesn't affect the searches, and that the text has a line for just the listed
  depots, are only tested.
- After a gather, the exit code is 0 if every depot gave a valid answer, 3 if none did, and otherwise 1.
  It's 4 instead exactly if the output couldn't be written.
- The depots are searched exactly if the claim and the scenario were both accepted, and not before.
  Otherwise it exits with 2 and prints no result. Which inputs are accepted is only tested.

The proofs don't show that the program ends, or that it has enough memory.

## What's only tested
- Reading the claim and the scenario, and reading and printing times.
- The spelling of the output, and the messages on standard error.
- Playing the scenario.
- All timing: when limits and the cancellation take effect, ties among them and with replies, stalls,
  that the order of answers doesn't matter (P5), and that silent depots (P6) and large answers hold up
  no other depot.

Generated gathers are compared with a plain model of the spec, on a simulated clock. Ties and stalls are
tried there with the tasks in different orders. The scripts in test/ run the built program on the real
clock, and with large answers. Everything is held in memory: 1.3 million records took about 2 seconds
and 340 MB. The time grows with the claim's words: with 544 of the longest, nearly all of which had to be
tried on each record, it was 15 seconds and 680 MB.

As it runs, the program's own code is denied every file but the scenario, which it can only read.
NOTES.md says what Stet's runtime touches besides.
