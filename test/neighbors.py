#!/usr/bin/env python3
"""Runs the built program, $PROGRAM, to see that one depot's large answer holds up no other depot.

The simulated clock can't show this, since work takes no time on it.
"""
from harness import run, write_scenario

# This depot is called again at 0, 100 and 200 ms, and has 20 ms to spare before the deadline.
claim = "depots large prompt\nwords hat\nsince 2024-05-01T00:00\ndeadline 220\nattempt 100\ntries 4"
prompt_replies = (
    "reply prompt 0 fail\nreply prompt silent\nreply prompt silent\n"
    "reply prompt 0 answer\nitem P 2024-05-02T10:00 hat\n"
)


def expect_no_delay(large_replies, large_status):
    write_scenario(prompt_replies + large_replies)
    expected = [
        f"depot large {large_status} matches 0",
        "depot prompt complete tries 4 matches 1",
        "match 1 score 1 2024-05-02T10:00 P prompt hat",
    ]

    # A busy machine may hold up one run, but a delay of the program's own making spoils them all.
    for _ in range(5):
        result = run(claim, timeout=60)
        assert result.exit_code in (0, 1, 3), result
        if result.stdout.splitlines()[1:] == expected:
            return
    raise AssertionError(f"{large_replies[:60]!r} gave:\n{result.stdout}")


# One is slow to check, and the other is slow to copy or to throw away.
valid = "".join(f"item T-{n} 2024-05-02T10:00 red coat\n" for n in range(500_000))
malformed = "item x\n" * 8_000_000

# The large depot's calls start and end just ahead of the prompt one's, where a delay does most harm.
for items, status in [(valid, "complete"), (malformed, "malformed")]:
    for replies, large_status in [
        ("reply large 0 answer", f"{status} tries 1"),
        ("reply large 99 answer", f"{status} tries 1"),
        ("reply large silent\nreply large 0 answer", f"{status} tries 2"),
        ("reply large 150 answer", "deadline tries 3"),
        ("reply large 0 fail\nreply large 150 answer", "deadline tries 4"),
        ("reply large 0 answer\nreply large 0 answer", "complete tries 1"),
        ("reply unsearched 0 answer", "deadline tries 3"),
    ]:
        expect_no_delay(f"{replies}\n{items}", large_status)
