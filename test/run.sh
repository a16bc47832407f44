#!/bin/sh
# Tests the output and exit codes of the built program, $PROGRAM. It runs in an empty folder.
set -eu

echo 'open("ran", "w")' > script.py
"$PROGRAM" list script.py
test ! -e ran
