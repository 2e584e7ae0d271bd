#!/usr/bin/env python3
"""Runs the built program, $PROGRAM, on 64 depots that each give a large answer to a retry.

The optional argument is the number of records for each of the 64 depots.
"""
import random
import sys

from harness import expect, match_lines, run, write_scenario

records_each = int(sys.argv[1]) if len(sys.argv) > 1 else 3000
rng = random.Random(1)
depots = [f"{n:032}" for n in range(64)]
sought = [f"{n:w>40}" for n in range(32)]
vocabulary = sought + [word.upper() for word in sought] + [f"other-{n}" for n in range(200)]
since = "2024-03-01T00:00"

lines, matches, depot_lines = [], [], []
for position, depot in enumerate(depots):
    # The answers come at different times, so work on an early one would make a later one time out.
    lines += [f"reply {depot} {position} fail", f"reply {depot} 10 answer"]
    earlier = len(matches)
    for number in range(records_each):
        words = rng.choices(vocabulary, k=50_000 if number == position == 0 else 4)
        time = f"2024-{rng.randint(1, 12):02}-01T{rng.randrange(24):02}:00"
        lines.append(f"item T-{number} {time} {' '.join(words)}")
        score = len({word.lower() for word in words}.intersection(sought))
        if score >= 1 and time >= since:
            matches.append((score, time, f"T-{number}", depot, words))
    depot_lines.append(f"depot {depot} complete tries 2 matches {len(matches) - earlier}")

write_scenario("\n".join(lines))
claim = (
    f"depots {' '.join(depots)}\nwords {' '.join(sought)}\nsince {since}\n"
    "deadline 60000\nattempt 1000\ntries 5\n"
)

result_line = f"result complete 64/64 matches {len(matches)} shown {len(matches)}"
expect(run(claim), 0, [result_line, *depot_lines, *match_lines(matches)])
