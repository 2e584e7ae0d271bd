# Reviews

## 2027-01-06, at 31a4024
**No bug found.** All of this was tried on the built program, on the real clock.

- 12,000 random claims and scenarios, with terms, `need`, `without`, `show`, `hide empty`, retries and
  cancellations, many of them damaged by a byte or a line. The output, standard error and exit code all
  agreed with a new model, written from SPEC.md.
- The edges of the claim's limits, 356 good and bad times, and a record for every day from 0001 to 9999.
- Replies and cancellations 1 ms from a limit or from each other, with 1 and 64 depots, and 10 ms apart
  after waits of 30 to 60 s. 200 runs that were paused while a reply, a failure, the cancellation and both
  limits fell due, in random orders. Only retries after a long wait differed from the model (1 below).
- Scenarios with odd names, behind links, from pipes, cut short, doubled, and replaced during the gather.
  A slow writer of the claim, a slow reader, a full disk, closed streams, signals, and its own output as
  the claim.
- 3.6 million matches, 2 million ties, 10 million words in one record, 5 million replies, and 256 long
  words sought in 100,000 records. None took more than 5 s.

### For the owner to decide
The spec or NOTES.md allows each of these, but a user could be hurt by it.

1. **After a long wait a retry starts late, which can lose an answer.** With `deadline 60000`,
   `attempt 60000`, `tries 2`, `reply a 59960 fail` and `reply a 0 answer`, there are 40 ms to spare, but
   it prints `depot a deadline tries 1`. It can lose to a cancellation too, which NOTES.md doesn't say:
   `reply a 50000 fail`, `reply a 0 answer` and `cancel 50020` give `cancelled tries 2`. The depot is
   always named as missing. Is a thousandth of the wait near enough to R6's "immediately"?
2. **A scenario that's cut short can pass for a whole one.** With `words hat`, cut its last line,
   `item B 2024-05-01T00:00 red hat`, after `red`, or lose that line. B isn't listed, and the result is
   still `complete`, with exit 0. The format has no end mark, so the program can't tell. Should it have one?
3. **One accented word loses a whole depot.** A record with `café` makes its depot `malformed`, and its
   good matches aren't shown, as R2 says. The output doesn't say which record was at fault. Will real
   registers keep to ASCII?
4. **`hide empty` still leaves some `matches 0` lines,** for a depot whose answer is missing or whose
   records were all excluded. Both work as R11 says, and look like the safer choice. They're still the open
   questions in NOTES.md.

## 2027-01-06, a second review, at 4dbe3ca
**One small bug found.** This looked where the review above didn't, again on the built program.

- Every one-byte change, insertion and cut of two records and of each kind of claim and scenario line,
  every clock time from 00:00 to 99:99, every year's 29 February, and numbers around 2^8 to 2^128. All
  197,000 cases agreed with a checker written from SPEC.md.
- 3,000 gathers of 1 to 64 depots with chains of instant retries, each paused up to three times. No late
  answer was taken, no depot got an extra call, and only retries were ever cut short. Retries 1.5 s apart
  were on time beside a 330 MB answer.
- A terminal, a socket and a non-blocking pipe as input and output. A claim, a scenario and a reader that
  each stop for 130 s. Scenarios that are locked, deleted but open, or named like options, and a deleted
  working folder. Failed and interrupted system calls, low limits on files, stack and memory, and `nice`.
- 2.3 GB of output, a bad line after 4.3 billion empty ones, 3 million unsearched depots, claim lines of 3
  million names, and 2 million records in orders that are hard to sort. None took more than 30 s.

### Bugs
1. **At low priority a retry starts later than NOTES.md allows, and an answer is lost.** Run
   `nice tmp/main scenario` on an idle machine, with this claim and scenario:

       depots a                    reply a 20000 fail
       words hat                   reply a 0 answer
       since 2024-05-01T00:00      item A 2024-05-02T10:00 hat
       deadline 20040
       attempt 60000
       tries 2

   The right answer is `depot a complete tries 2 matches 1`, with the match and exit 0. R6 retries at once,
   and NOTES.md allows a thousandth of the wait, which is 20 ms of the 40 to spare. In 5 runs of 5 the
   program ended after about 20,090 ms with `depot a deadline tries 1 matches 0`, and exit 3. Without
   `nice`, all 5 were right. It's item 1 of the review above, but over four times the stated allowance.
   The harm is small: it takes a retry within about 0.1 s of the deadline, and the depot is named as missing.

### For the owner to decide
README.md or NOTES.md names both gaps. Each took a very large answer.

1. **Neither the deadline nor a cancellation limits the wait for the result.** One depot returned a million
   records of 11 words, with `deadline 100` and `cancel 50`. The result came after 1 s for a claim of one
   word, and after 36 s for the largest claim, of 544 words. Should a cancellation stop that work too?
2. **If memory runs out, every depot's answer is lost.** That 114 MB scenario, with 400 MB allowed, gave only
   `stopped: Memory` and exit 102, though another depot had answered with one match. README.md doesn't list
   that exit code. Should an answer have a size limit, so that only its own depot is lost?

A scenario named by a relative path is also refused, with a second line on standard error, if the working
folder's own path is 6,000 bytes long. No real user is likely to meet that.
