#!/usr/bin/env python3
"""Runs the built program, $PROGRAM, to see that a retry is on time however long the wait was.

The simulated clock can't show this, since its timers are exact. In each case an instant answer is lost
if the retry that asks for it is late. The optional argument is the longest wait, in milliseconds.
"""
import itertools
import random
import resource
import sys
import threading
from collections import namedtuple
from concurrent.futures import ThreadPoolExecutor

from harness import as_text, run, write_scenario

longest_ms = int(sys.argv[1]) if len(sys.argv) > 1 else 25_000
allowed_ms = 10

# After `instant_failures`, a call fails or times out after `wait_ms`. The gather stops `spare_ms` later.
Case = namedtuple(
    "Case", "niceness ending stop wait_ms spare_ms instant_failures silent_depots", defaults=[0, 0]
)

reported = [
    Case(10, "fail", "deadline", 20_000, 40),
    Case(0, "fail", "deadline", 59_960, 40),
    Case(0, "fail", "cancel", 50_000, 20),
]

rng = random.Random(1)
kinds = itertools.product([0, 10, 19], ["fail", "timeout"], ["deadline", "cancel"])
drawn = [
    Case(*kind, rng.randint(1, longest_ms), allowed_ms, rng.randint(0, 3), rng.choice([0, 63]))
    for kind in kinds
    for _ in range(3)
]


def keeps_its_answer(case):
    stop_ms = case.wait_ms + case.spare_ms
    tries = case.instant_failures + 2
    claim = (
        f"depots a{''.join(f' d{n}' for n in range(case.silent_depots))}\n"
        f"words hat\nsince 2024-05-01T00:00\ntries {tries}\n"
        f"deadline {stop_ms if case.stop == 'deadline' else 60_000}\n"
        f"attempt {case.wait_ms if case.ending == 'timeout' else 60_000}\n"
    )
    lines = ["reply a 0 fail"] * case.instant_failures
    lines.append(f"reply a {case.wait_ms} fail" if case.ending == "fail" else "reply a silent")
    lines += ["reply a 0 answer", "item A 2024-05-02T10:00 hat"]
    if case.stop == "cancel":
        lines.append(f"cancel {stop_ms}")

    scenario = f"scenario-{threading.get_ident()}"  # The cases run side by side.
    write_scenario(as_text(lines), scenario)
    result = run(claim, timeout=90, scenario=scenario, niceness=case.niceness)

    output = result.stdout.splitlines()
    assert result.exit_code in (0, 1, 3), result
    return (result.exit_code, output[1], output[-1]) == (
        1 if case.silent_depots else 0,
        f"depot a complete tries {tries} matches 1",
        "match 1 score 1 2024-05-02T10:00 A a hat",
    )


# A busy machine may hold up one run, but a delay of the program's own making spoils them all.
late = [case for case in reported if case.wait_ms <= longest_ms] + drawn
waited_ms = 0
for _ in range(4):
    waited_ms += sum(case.wait_ms for case in late)
    with ThreadPoolExecutor(len(drawn) + len(reported)) as pool:
        late = [case for case, kept in zip(late, pool.map(keeps_its_answer, late)) if not kept]
assert not late, "these retries were late every time:\n" + "\n".join(map(str, late))

usage = resource.getrusage(resource.RUSAGE_CHILDREN)
busy_ms = 1000 * (usage.ru_utime + usage.ru_stime)
assert busy_ms < waited_ms / 100, f"{busy_ms:.0f} ms of processor time in {waited_ms} ms of waiting"
