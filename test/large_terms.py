#!/usr/bin/env python3
"""Runs the built program, $PROGRAM, with the most terms and ruled-out words that a claim can have."""
import random

from harness import expect, match_lines, run, write_scenario

rng = random.Random(1)
depots = [f"{n:032}" for n in range(64)]
vocabulary = [f"{n:w>40}" for n in range(200)]
without = [f"{n:x>40}" for n in range(32)]
since = "2024-03-01T00:00"

# Each needed term has one of two common words, so that some records have them all.
common = vocabulary[:2]
need = [[common[n % 2], *rng.sample(vocabulary[2:], 7)] for n in range(32)]
words = [rng.sample(vocabulary, 8) for _ in range(28)]
words += [[word.upper() for word in reversed(term)] for term in need[:2] + words[:2]]
distinct = {frozenset(word.lower() for word in term) for term in need + words}

lines, matches, depot_lines, all_excluded = [], [], [], 0
for depot in depots:
    lines.append(f"reply {depot} 0 answer")
    earlier, excluded = len(matches), 0
    for number in range(1000):
        written = rng.choices(common, k=2) + rng.choices(vocabulary + without, k=3)
        written = [rng.choice([word, word.upper()]) for word in written]
        time = f"2024-{rng.randint(1, 12):02}-01T00:00"
        lines.append(f"item T-{number} {time} {' '.join(written)}")

        present = {word.lower() for word in written}
        if time < since or any(present.isdisjoint(term) for term in need):
            continue
        if present.isdisjoint(without):
            score = sum(not present.isdisjoint(term) for term in distinct)
            matches.append((score, time, f"T-{number}", depot, written))
        else:
            excluded += 1
    all_excluded += excluded
    depot_lines.append(
        f"depot {depot} complete tries 1 matches {len(matches) - earlier} excluded {excluded}"
    )

write_scenario("\n".join(lines))
claim = (
    f"depots {' '.join(depots)}\nsince {since}\ndeadline 60000\nattempt 60000\ntries 5\nshow 1000\n"
    f"need {' '.join(map('/'.join, need))}\nwords {' '.join(map('/'.join, words))}\n"
    f"without {' '.join(without)}\n"
)

assert len(matches) > 1000 and all_excluded > 1000
result_line = f"result complete 64/64 matches {len(matches)} shown 1000 excluded {all_excluded}"
expect(run(claim), 0, [result_line, *depot_lines, *match_lines(matches)[:1000]])
