# Station claim search gatherer

Searches several depots' found-item registers at once for a lost-property claim. It ranks the matches
that arrive before a deadline, and names every depot whose answer is missing. The claim is standard
input, and a scenario file plays the depots and the operator. SPEC.md has both formats.

    stet build
    printf '%s\n' 'reply north 300 answer' 'item N-1 2024-05-02T10:00 Black umbrella' \
      'reply south silent' > tmp/scenario.txt
    printf '%s\n' 'depots north south' 'words black umbrella' 'since 2024-05-01T00:00' \
      'deadline 1500' 'attempt 500' 'tries 2' | tmp/main tmp/scenario.txt

After a second, that prints this, and `incomplete 1/2` on standard error:

    result partial 1/2 matches 1 shown 1
    depot north complete tries 1 matches 1
    depot south timeout tries 2 matches 0
    match 1 score 2 2024-05-02T10:00 N-1 north Black umbrella

It exits with 0 if every depot completed, 1 if some did, 3 if none did, and 2 if the input was refused.

To use real depots, provide the port in src/outside.stet in place of src/player.stet.

## What's proved
- A record gets a score exactly when it has one of the claim's words and came in at or after `since`.
  The score is the number of different claim words that it has, ignoring case (P1).
- The ranking is the matches in R5's order, cut off at `show`. None is invented or duplicated, and none
  that's cut off scores higher than one that's kept (P2).
- The retry rule allows another call exactly after a failure or a timeout, while there are tries left
  (P3). A depot's search makes from 1 to `tries` calls, and counts them correctly.
- The summary counts the complete depots and all depots, and its state is as R10 says (P4).
- A depot that didn't answer isn't given the status `complete`, and only a complete one yields matches.

## What's only tested
- Reading the claim, the scenario and the records, which includes refusing a whole answer for one bad
  record.
- Passing the right values to the proved rules, printing their results, and the exit code.
- All timing: retries, limits and cancellation, that the order of answers doesn't matter (P5), and that
  silent depots hold nothing up (P6).

Generated gathers are compared with a plain model of the spec, on a simulated clock. The scripts in
test/ run the built program on the real clock, and with large answers. Everything is held in memory:
2.5 million records (250 MB) took about 4 seconds and 860 MB.

As it runs, the program is denied every file but the scenario, which it can only read.
