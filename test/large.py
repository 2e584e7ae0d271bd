#!/usr/bin/env python3
"""Runs the built program, $PROGRAM, on the largest claim and on large answers.

The optional argument is the number of records for each of the 64 depots.
"""
import os
import random
import subprocess
import sys
from pathlib import Path

records_each = int(sys.argv[1]) if len(sys.argv) > 1 else 3000
rng = random.Random(1)
depots = [f"{n:032}" for n in range(64)]
sought = [f"{n:w>40}" for n in range(32)]
vocabulary = sought + [word.upper() for word in sought] + [f"other-{n}" for n in range(200)]
since = "2024-03-01T00:00"

lines, matches, depot_lines = [], [], []
for position, depot in enumerate(depots):
    # The answers come at different times, so work on an early one would make a later one time out.
    lines += [f"reply {depot} {position} fail", f"reply {depot} 10 answer"]
    earlier = len(matches)
    for number in range(records_each):
        words = rng.choices(vocabulary, k=50_000 if number == position == 0 else 4)
        time = f"2024-{rng.randint(1, 12):02}-01T{rng.randrange(24):02}:00"
        lines.append(f"item T-{number} {time} {' '.join(words)}")
        score = len({word.lower() for word in words}.intersection(sought))
        if score >= 1 and time >= since:
            matches.append((-score, time, f"T-{number}", depot, " ".join(words)))
    depot_lines.append(f"depot {depot} complete tries 2 matches {len(matches) - earlier}")

Path("scenario").write_text("\n".join(lines))
Path("claim").write_text(
    f"depots {' '.join(depots)}\nwords {' '.join(sought)}\nsince {since}\n"
    "deadline 60000\nattempt 1000\ntries 5\n"
)

expected = [f"result complete 64/64 matches {len(matches)} shown {len(matches)}", *depot_lines]
for rank, (negated, *fields) in enumerate(sorted(matches), 1):
    expected.append(f"match {rank} score {-negated} {' '.join(fields)}")

with open("claim") as claim:
    result = subprocess.run(
        [os.environ["PROGRAM"], "scenario"], stdin=claim, capture_output=True, text=True, timeout=120
    )
assert (result.returncode, result.stderr) == (0, ""), result.stderr
assert result.stdout == "\n".join(expected) + "\n", result.stdout[:2000]
