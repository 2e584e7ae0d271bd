#!/usr/bin/env python3
"""Runs the built program, $PROGRAM, on the real clock."""
import os
import signal
import subprocess
import time
from pathlib import Path


def start(depots, limits, scenario):
    Path("scenario").write_text(scenario)
    Path("claim").write_text(f"depots {depots}\nwords hat\nsince 2024-05-01T00:00\n{limits}")
    with open("claim") as claim:
        return subprocess.Popen(
            [os.environ["PROGRAM"], "scenario"],
            stdin=claim, stdout=subprocess.PIPE, stderr=subprocess.PIPE, text=True,
        )


def finish(process):
    try:
        output = process.communicate(timeout=20)
    finally:
        process.kill()
    return (process.returncode, *output)


def expect(process, exit_code, stdout, stderr):
    result = finish(process)
    assert result == (exit_code, stdout, stderr), result


def stall(process):
    time.sleep(0.5)
    process.send_signal(signal.SIGSTOP)
    time.sleep(1.5)
    process.send_signal(signal.SIGCONT)


def silent_depots_hold_up_nothing():
    """P6: 63 silent depots don't delay the last one's retries, or the exit."""
    silent = [f"d{n}" for n in range(63)]
    scenario = "cancel 1000\n" + "reply last 10 fail\n" * 4 + "reply last 10 answer\n"
    process = start(" ".join(silent) + " last", "deadline 60000\nattempt 60000\ntries 5", scenario)
    lines = "".join(f"depot {name} cancelled tries 1 matches 0\n" for name in silent)
    expect(
        process, 1,
        f"result partial 1/64 matches 0 shown 0\n{lines}depot last complete tries 5 matches 0\n",
        "incomplete 1/64\n",
    )


def the_deadline_wins_ties():
    for _ in range(20):
        expect(
            start("a", "deadline 30\nattempt 30\ntries 2", "cancel 30\nreply a 30 answer"), 3,
            "result none 0/1 matches 0 shown 0\ndepot a deadline tries 1 matches 0\n",
            "incomplete 0/1\n",
        )


def a_reply_of_exactly_attempt_is_too_late():
    scenario = "reply a 100 answer\nreply a 100 fail\nreply b 0 fail\nreply b 100 answer"
    for _ in range(10):
        expect(
            start("a b", "deadline 60000\nattempt 100\ntries 2", scenario), 3,
            "result none 0/2 matches 0 shown 0\n"
            "depot a timeout tries 2 matches 0\ndepot b timeout tries 2 matches 0\n",
            "incomplete 0/2\n",
        )


def the_cancellation_wins_a_tie_with_a_reply():
    scenario = "cancel 30\nreply a 30 answer\nreply b 30 fail\nreply b 0 answer"
    for _ in range(10):
        expect(
            start("a b", "deadline 60000\nattempt 60000\ntries 2", scenario), 3,
            "result none 0/2 matches 0 shown 0\n"
            "depot a cancelled tries 1 matches 0\ndepot b cancelled tries 1 matches 0\n",
            "incomplete 0/2\n",
        )


def a_timeout_that_ties_with_the_cancellation_goes_either_way():
    """The two timers start microseconds apart, and the spec doesn't say which wins."""
    for tries, if_timeout_wins in [(1, "timeout tries 1"), (2, "cancelled tries 2")] * 5:
        result = finish(start("a", f"deadline 60000\nattempt 300\ntries {tries}", "cancel 300"))
        assert result in [
            (3, f"result none 0/1 matches 0 shown 0\ndepot a {a} matches 0\n", "incomplete 0/1\n")
            for a in ["cancelled tries 1", if_timeout_wins]
        ], result


def a_stall_changes_no_result():
    """The program is paused until its deadline has passed, as on an overloaded machine."""
    scenario = "reply a 600 answer\ncancel 800\nreply b 1000 answer"
    process = start("a b", "deadline 1200\nattempt 1200\ntries 1", scenario)
    stall(process)
    expect(
        process, 1,
        "result partial 1/2 matches 0 shown 0\n"
        "depot a complete tries 1 matches 0\ndepot b cancelled tries 1 matches 0\n",
        "incomplete 1/2\n",
    )


def a_stall_before_a_retry_keeps_the_cancellation():
    process = start("a", "deadline 1200\nattempt 1200\ntries 2", "reply a 1000 fail\ncancel 1100")
    stall(process)
    expect(
        process, 3,
        "result none 0/1 matches 0 shown 0\ndepot a cancelled tries 1 matches 0\n",
        "incomplete 0/1\n",
    )


silent_depots_hold_up_nothing()
the_deadline_wins_ties()
a_reply_of_exactly_attempt_is_too_late()
the_cancellation_wins_a_tie_with_a_reply()
a_timeout_that_ties_with_the_cancellation_goes_either_way()
a_stall_changes_no_result()
a_stall_before_a_retry_keeps_the_cancellation()
