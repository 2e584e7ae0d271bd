#!/bin/sh
# Runs test/retries.py with the longest waits that a claim allows, which takes a minute or more.
exec "$(dirname "$0")/../test/retries.py" 59980
