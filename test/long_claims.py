#!/usr/bin/env python3
"""Runs the built program, $PROGRAM, to see that a long claim takes at most five times as long as `words hat`.

It compares processor time, which a busy machine disturbs less than it does the clock.
"""
import os
import random
import resource
import string
import subprocess
from pathlib import Path

rng = random.Random(1)


def random_words(count):
    words = dict.fromkeys("".join(rng.choices(string.ascii_lowercase, k=8)) for _ in range(2 * count))
    return list(words)[:count]


def largest_claim(names):
    unused = iter(names)
    need = ["/".join([next(unused) for _ in range(7)] + ["hat"]) for _ in range(32)]
    words = ["/".join(next(unused) for _ in range(8)) for _ in range(32)]
    without = [next(unused) for _ in range(32)]
    return f"need {' '.join(need)}\nwords {' '.join(words)}\nwithout {' '.join(without)}"


def write_answer(records):
    lines = (f"item T{n} 2024-05-02T10:00 {' '.join(words)}\n" for n, words in enumerate(records))
    Path("scenario").write_text("reply a 0 answer\n" + "".join(lines))


def seconds_used():
    usage = resource.getrusage(resource.RUSAGE_CHILDREN)
    return usage.ru_utime + usage.ru_stime


def seconds_for(sought, result_line):
    claim = f"depots a\n{sought}\nsince 2024-05-01T00:00\ndeadline 100\nattempt 100\ntries 1\nshow 3\n"
    before = seconds_used()
    result = subprocess.run(
        [os.environ["PROGRAM"], "scenario"], input=claim, capture_output=True, text=True, timeout=120
    )
    assert (result.returncode, result.stderr) == (0, ""), result
    assert result.stdout.splitlines()[0] == result_line, result
    return seconds_used() - before


words = random_words(5000)
names, others = words[:512], words[512:]
write_answer(rng.choices(others, k=10) + ["hat"] for _ in range(1_000_000))
all_match = "result complete 1/1 matches 1000000 shown 3"
short = seconds_for("words hat", all_match)
long = seconds_for(largest_claim(names), f"{all_match} excluded 0")
assert long <= 5 * short, f"the largest claim took {long:.1f} s, and `words hat` {short:.1f} s"
