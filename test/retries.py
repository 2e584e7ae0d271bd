#!/usr/bin/env python3
"""Runs the built program, $PROGRAM, at low priority, to see that a retry after a long wait is on time."""
import os
import subprocess
from pathlib import Path

Path("scenario").write_text("reply a 20000 fail\nreply a 0 answer\nitem A 2024-05-02T10:00 hat\n")
claim = "depots a\nwords hat\nsince 2024-05-01T00:00\ndeadline 20040\nattempt 60000\ntries 2\n"
result = subprocess.run(
    ["nice", os.environ["PROGRAM"], "scenario"], input=claim, capture_output=True, text=True, timeout=60
)
assert (result.returncode, result.stdout) == (
    0,
    "result complete 1/1 matches 1 shown 1\ndepot a complete tries 2 matches 1\n"
    "match 1 score 1 2024-05-02T10:00 A a hat\n",
), result
