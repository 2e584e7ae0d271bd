#!/usr/bin/env python3
"""Runs the built program, $PROGRAM, with `hide empty` on 64 depots that give large answers."""
from harness import expect, run, write_scenario

depots = [f"{n:032}" for n in range(64)]

# The words of a depot's last record, and how its line ends. The first kind has no line.
kinds = [
    ("torn hat", None),
    ("blue bag", "complete tries 1 matches 1 excluded 0"),
    ("torn bag", "complete tries 1 matches 0 excluded 1"),
    ("bad/record", "malformed tries 1 matches 0 excluded 0"),
]

lines, depot_lines = [], []
for position, depot in enumerate(depots):
    words, line_end = kinds[position % len(kinds)]
    lines.append(f"reply {depot} 0 answer")
    lines += [f"item T-{number} 2024-05-02T10:00 red scarf" for number in range(3000)]
    lines.append(f"item LAST 2024-05-02T10:00 {words}")
    if line_end:
        depot_lines.append(f"depot {depot} {line_end}")

write_scenario("\n".join(lines))
claim = (
    f"depots {' '.join(depots)}\nneed bag\nwithout torn\nhide empty\nshow 1\n"
    "since 2024-05-01T00:00\ndeadline 60000\nattempt 60000\ntries 5\n"
)

expected = [
    "result partial 48/64 matches 16 shown 1 excluded 16",
    *depot_lines,
    f"match 1 score 1 2024-05-02T10:00 LAST {depots[1]} blue bag",
]
bad_records = [f"bad record {depot} 3001" for depot in depots[3::4]]
expect(run(claim), 1, expected, ["incomplete 48/64", *bad_records])
