#!/usr/bin/env python3
"""Runs the built program, $PROGRAM, with a folder as its standard input, which can't be read."""
import os

from harness import expect, finish, start, write_scenario

write_scenario("")
expect(finish(start(os.open(".", os.O_RDONLY)), timeout=20), 2, [], ["unreadable claim"])
