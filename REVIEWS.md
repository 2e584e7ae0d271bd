# Reviews

## 2027-01-06, at 31a4024
**No bug found.** All of this was tried on the built program, on the real clock.

- 12,000 random claims and scenarios, with terms, `need`, `without`, `show`, `hide empty`, retries and
  cancellations, many of them damaged by a byte or a line. The output, standard error and exit code all
  agreed with a new model, written from SPEC.md.
- The edges of the claim's limits, 356 good and bad times, and a record for every day from 0001 to 9999.
- Replies and cancellations 1 ms from a limit or from each other, with 1 and 64 depots, and 10 ms apart
  after waits of 30 to 60 s. 200 runs that were paused while a reply, a failure, the cancellation and both
  limits fell due, in random orders. Only retries after a long wait differed from the model (1 below).
- Scenarios with odd names, behind links, from pipes, cut short, doubled, and replaced during the gather.
  A slow writer of the claim, a slow reader, a full disk, closed streams, signals, and its own output as
  the claim.
- 3.6 million matches, 2 million ties, 10 million words in one record, 5 million replies, and 256 long
  words sought in 100,000 records. None took more than 5 s.

### For the owner to decide
The spec or NOTES.md allows each of these, but a user could be hurt by it.

1. **After a long wait a retry starts late, which can lose an answer.** With `deadline 60000`,
   `attempt 60000`, `tries 2`, `reply a 59960 fail` and `reply a 0 answer`, there are 40 ms to spare, but
   it prints `depot a deadline tries 1`. It can lose to a cancellation too, which NOTES.md doesn't say:
   `reply a 50000 fail`, `reply a 0 answer` and `cancel 50020` give `cancelled tries 2`. The depot is
   always named as missing. Is a thousandth of the wait near enough to R6's "immediately"?
2. **A scenario that's cut short can pass for a whole one.** With `words hat`, cut its last line,
   `item B 2024-05-01T00:00 red hat`, after `red`, or lose that line. B isn't listed, and the result is
   still `complete`, with exit 0. The format has no end mark, so the program can't tell. Should it have one?
3. **One accented word loses a whole depot.** A record with `café` makes its depot `malformed`, and its
   good matches aren't shown, as R2 says. The output doesn't say which record was at fault. Will real
   registers keep to ASCII?
4. **`hide empty` still leaves some `matches 0` lines,** for a depot whose answer is missing or whose
   records were all excluded. Both work as R11 says, and look like the safer choice. They're still the open
   questions in NOTES.md.
