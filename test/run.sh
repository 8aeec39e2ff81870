#!/bin/sh
# Tests the output and exit codes of the built program, $PROGRAM. It runs in an empty folder.
set -eu

"$PROGRAM" > printed.svg
"$PROGRAM" --out saved.svg
cmp printed.svg saved.svg
