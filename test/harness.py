"""What the scripts share: running the built program, $PROGRAM, and comparing what it prints.

It has no #! line, so that `stet test --scripts` doesn't run it as a script.
"""
import os
import subprocess
from collections import namedtuple
from pathlib import Path

Result = namedtuple("Result", "exit_code stdout stderr")


def as_text(lines):
    return "".join(f"{line}\n" for line in lines)


def write_scenario(text, path="scenario"):
    Path(path).write_text(text)


def start(stdin, scenario="scenario", niceness=0):
    """Starts the program on a scenario that has been written. Pass what this returns to `finish`."""
    nice = ["nice", "-n", str(niceness)] if niceness else []
    return subprocess.Popen(
        [*nice, os.environ["PROGRAM"], scenario],
        stdin=stdin, stdout=subprocess.PIPE, stderr=subprocess.PIPE, text=True,
    )


def finish(process, timeout, piped_input=None):
    """Returns the program's Result, or else kills it and fails after `timeout` seconds."""
    with process:
        try:
            stdout, stderr = process.communicate(piped_input, timeout)
        finally:
            process.kill()
    return Result(process.returncode, stdout, stderr)


def run(claim, timeout=120, scenario="scenario", niceness=0):
    """Pipes the claim to the program, and returns its Result."""
    return finish(start(subprocess.PIPE, scenario, niceness), timeout, claim)


def match_lines(matches):
    """Ranks and spells matches, each of which is (score, time, tag, depot, words), as R5 says."""
    ranked = sorted(matches, key=lambda match: (-match[0], *match[1:]))
    return [
        f"match {rank} score {score} {time} {tag} {depot} {' '.join(words)}"
        for rank, (score, time, tag, depot, words) in enumerate(ranked, 1)
    ]


def expect(result, exit_code, stdout_lines, stderr_lines=()):
    """The exit code and both streams have to be exactly these."""
    expected = Result(exit_code, as_text(stdout_lines), as_text(stderr_lines))
    assert result == expected, f"exit {result.exit_code}\n{result.stderr}\n{result.stdout[:2000]}"
