#!/usr/bin/env python3
"""Runs the built program, $PROGRAM, with a folder as its standard input, which can't be read."""
import os
import subprocess
from pathlib import Path

Path("scenario").write_text("")
result = subprocess.run(
    [os.environ["PROGRAM"], "scenario"],
    stdin=os.open(".", os.O_RDONLY), capture_output=True, text=True, timeout=20,
)
assert (result.returncode, result.stdout, result.stderr) == (2, "", "unreadable claim\n"), result
