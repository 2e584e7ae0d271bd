#!/usr/bin/env python3
"""Runs the built program, $PROGRAM, on the real clock."""
import signal
import time
from pathlib import Path

from harness import expect, finish, start, write_scenario


def stall(process):
    time.sleep(0.5)
    process.send_signal(signal.SIGSTOP)
    time.sleep(1.5)
    process.send_signal(signal.SIGCONT)


def search(depots, limits, scenario, is_stalled=False):
    """The claim comes from a file, so that the gather is under way before any stall."""
    write_scenario(scenario)
    Path("claim").write_text(f"depots {depots}\nwords hat\nsince 2024-05-01T00:00\n{limits}")
    with open("claim") as claim:
        process = start(claim)
    if is_stalled:
        stall(process)
    return finish(process, timeout=20)


def silent_depots_hold_up_nothing():
    """P6: 63 silent depots don't delay the last one's retries, or the exit."""
    silent = [f"d{n}" for n in range(63)]
    scenario = "cancel 1000\n" + "reply last 10 fail\n" * 4 + "reply last 10 answer\n"
    result = search(" ".join(silent) + " last", "deadline 60000\nattempt 60000\ntries 5", scenario)
    output = [
        "result partial 1/64 matches 0 shown 0",
        *(f"depot {name} cancelled tries 1 matches 0" for name in silent),
        "depot last complete tries 5 matches 0",
    ]
    expect(result, 1, output, ["incomplete 1/64"])


def the_deadline_wins_ties():
    output = ["result none 0/1 matches 0 shown 0", "depot a deadline tries 1 matches 0"]
    for _ in range(20):
        result = search("a", "deadline 30\nattempt 30\ntries 2", "cancel 30\nreply a 30 answer")
        expect(result, 3, output, ["incomplete 0/1"])


def a_reply_of_exactly_attempt_is_too_late():
    scenario = "reply a 100 answer\nreply a 100 fail\nreply b 0 fail\nreply b 100 answer"
    output = [
        "result none 0/2 matches 0 shown 0",
        "depot a timeout tries 2 matches 0",
        "depot b timeout tries 2 matches 0",
    ]
    for _ in range(10):
        result = search("a b", "deadline 60000\nattempt 100\ntries 2", scenario)
        expect(result, 3, output, ["incomplete 0/2"])


def today_the_cancellation_wins_a_tie_with_a_reply():
    """This pins today's choice, and isn't a rule: R8 lets either win.

    The cancellation wins because its timer starts first. If this fails, the order in which the
    gather starts its tasks has changed, so check that you meant it to.
    """
    scenario = "cancel 30\nreply a 30 answer\nreply b 30 fail\nreply b 0 answer"
    output = [
        "result none 0/2 matches 0 shown 0",
        "depot a cancelled tries 1 matches 0",
        "depot b cancelled tries 1 matches 0",
    ]
    for _ in range(10):
        result = search("a b", "deadline 60000\nattempt 60000\ntries 2", scenario)
        expect(result, 3, output, ["incomplete 0/2"])


def a_timeout_that_ties_with_the_cancellation_goes_either_way():
    """The two timers start microseconds apart, and the spec doesn't say which wins."""
    for tries, if_timeout_wins in [(1, "timeout tries 1"), (2, "cancelled tries 2")] * 5:
        result = search("a", f"deadline 60000\nattempt 300\ntries {tries}", "cancel 300")
        assert result in [
            (3, f"result none 0/1 matches 0 shown 0\ndepot a {a} matches 0\n", "incomplete 0/1\n")
            for a in ["cancelled tries 1", if_timeout_wins]
        ], result


def a_stall_changes_no_result():
    """The program is paused until its deadline has passed, as on an overloaded machine."""
    scenario = "reply a 600 answer\ncancel 800\nreply b 1000 answer"
    result = search("a b", "deadline 1200\nattempt 1200\ntries 1", scenario, is_stalled=True)
    output = [
        "result partial 1/2 matches 0 shown 0",
        "depot a complete tries 1 matches 0",
        "depot b cancelled tries 1 matches 0",
    ]
    expect(result, 1, output, ["incomplete 1/2"])


def a_stall_before_a_retry_keeps_the_cancellation():
    scenario = "reply a 1000 fail\ncancel 1100"
    result = search("a", "deadline 1200\nattempt 1200\ntries 2", scenario, is_stalled=True)
    output = ["result none 0/1 matches 0 shown 0", "depot a cancelled tries 1 matches 0"]
    expect(result, 3, output, ["incomplete 0/1"])


silent_depots_hold_up_nothing()
the_deadline_wins_ties()
a_reply_of_exactly_attempt_is_too_late()
today_the_cancellation_wins_a_tie_with_a_reply()
a_timeout_that_ties_with_the_cancellation_goes_either_way()
a_stall_changes_no_result()
a_stall_before_a_retry_keeps_the_cancellation()
