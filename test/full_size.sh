#!/bin/sh
# Runs the built demo on as much data as the spec speaks of, and on more than a tape holds.
set -e

work=$(mktemp -d)
trap 'rm -rf "$work"' EXIT
stet build demo/main.stet -o "$work/demo"

# Prints the number that follows a label in a report.
figure() { sed -n "s/^$1: //p" "$work/$2"; }

# The demo fails unless what reads back is just what was confirmed.
timeout 30 "$work/demo" > "$work/defaults"
[ "$(figure 'readings refused' defaults)" -eq 0 ]
[ "$(figure repositionings defaults)" -le 4 ]
[ "$(figure runs defaults)" -gt 1 ]
[ "$(grep -c 'tunnel run' "$work/defaults")" -eq "$(figure runs defaults)" ]

timeout 30 "$work/demo" --megabytes 500 > "$work/matched"
cat "$work/matched"
[ "$(figure 'readings refused' matched)" -eq 0 ]
[ "$(figure 'failed checks' matched)" -gt 0 ]
[ "$(figure repositionings matched)" -le 6 ]

# 500 MB is 7,630 blocks. Labels, headers, rewrites and padding add under a tenth.
[ "$(figure 'slots written' matched)" -le 8393 ]

# Choosing among speeds has to pay.
timeout 30 "$work/demo" --megabytes 500 --one-speed > "$work/one_speed"
[ "$(figure repositionings one_speed)" -ge $((3 * $(figure repositionings matched))) ]

timeout 30 "$work/demo" --megabytes 500 --power-cuts 9 --seed 2 > "$work/cut"
[ "$(grep -c recovered "$work/cut")" -eq 9 ]

status=0
timeout 60 "$work/demo" --megabytes 2300 2> "$work/error" || status=$?
[ "$status" -eq 1 ]
grep -q 'the tape is full' "$work/error"
