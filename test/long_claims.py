#!/usr/bin/env python3
"""Runs the built program, $PROGRAM, to see that a long claim takes at most five times as long as `words hat`.

It compares processor time, which a busy machine disturbs less than it does the clock.
"""
import itertools
import random
import resource
import string

from harness import run, write_scenario

rng = random.Random(1)


def draw_words(pattern):
    """Returns 5,000 different words, with a random letter for each ? in the pattern."""
    words = {}
    while len(words) < 5000:
        words["".join(rng.choice(string.ascii_lowercase) if c == "?" else c for c in pattern)] = None
    return list(words)


def largest_claim(names):
    """Every needed term ends in `hat`. The last 32 of the 512 names are ruled out."""
    unused = iter(names)
    need = ["/".join([next(unused) for _ in range(7)] + ["hat"]) for _ in range(32)]
    words = ["/".join(next(unused) for _ in range(8)) for _ in range(32)]
    return f"need {' '.join(need)}\nwords {' '.join(words)}\nwithout {' '.join(unused)}"


def write_answer(records):
    lines = (f"item T{n} 2024-05-02T10:00 {' '.join(words)}\n" for n, words in enumerate(records))
    write_scenario("reply a 0 answer\n" + "".join(lines))


def seconds_used():
    usage = resource.getrusage(resource.RUSAGE_CHILDREN)
    return usage.ru_utime + usage.ru_stime


def seconds_for(sought, result_line):
    claim = f"depots a\n{sought}\nsince 2024-05-01T00:00\ndeadline 100\nattempt 100\ntries 1\nshow 3\n"
    before = seconds_used()
    result = run(claim)
    assert (result.exit_code, result.stderr) == (0, ""), result
    assert result.stdout.splitlines()[0] == result_line, result
    return seconds_used() - before


def slowdown(words, kind, record_count, words_each):
    """Each record has words of that kind, and then `hat`."""
    pool = {
        "unknown": words[512:],
        "sought": [word.upper() for word in words[:480]],
        "in every needed term": ["hat"],
        "ruled out": words[480:512],
    }[kind]
    write_answer(rng.choices(pool, k=words_each) + ["hat"] for _ in range(record_count))

    all_match = f"result complete 1/1 matches {record_count} shown 3"
    all_excluded = f"result complete 1/1 matches 0 shown 0 excluded {record_count}"
    long_result = all_excluded if kind == "ruled out" else f"{all_match} excluded 0"

    # A busy machine may slow one run, so each claim's best time counts.
    short, long = [], []
    for _ in range(4):
        short.append(seconds_for("words hat", all_match))
        long.append(seconds_for(largest_claim(words[:512]), long_result))
        if min(long) <= 5 * min(short):
            break
    return min(long) / min(short)


# Words that share their size and all but a few letters are the hardest to tell apart.
patterns = ["???", "????????", "w" * 18 + "????" + "w" * 18]
vocabularies = {pattern: [w for w in draw_words(pattern) if w != "hat"] for pattern in patterns}
kinds = ["unknown", "sought", "in every needed term", "ruled out"]

cases = [("????????", "unknown", 1_000_000, 10)]
for pattern, kind, words_each in itertools.product(patterns, kinds, [10, 5000]):
    cases.append((pattern, kind, 500_000 // words_each, words_each))

too_slow = []
for pattern, *answer in cases:
    times = slowdown(vocabularies[pattern], *answer)
    if times > 5:
        too_slow.append(f"{times:.0f} times as long for {pattern} {answer}")
assert not too_slow, "the largest claim took\n" + "\n".join(too_slow)
