#!/bin/sh
# Cancels, lists and reads runs at full size. The program fails at a wrong answer, or one that takes
# too long.
set -e

work=$(mktemp -d)
trap 'rm -rf "$work"' EXIT
stet build tests/full_size_runs.stet -o "$work/runs"
timeout 300 "$work/runs"
