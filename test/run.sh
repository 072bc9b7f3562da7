#!/bin/sh
# Plays the built program, $PROGRAM, from a pipe. It runs in an empty folder.
set -eu

echo map | "$PROGRAM" --seed 7 > out
grep -q 'the West End' out
