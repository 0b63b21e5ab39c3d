#!/bin/sh
# Runs the benchmark, whose counts and tape times have to be those that the untuned package gave.
set -e

work=$(mktemp -d)
trap 'rm -rf "$work"' EXIT
stet build bench/main.stet -o "$work/bench"

timeout 60 "$work/bench" > "$work/day"
diff - "$work/day" <<END
726101 read back and 0 refused, by 277.138758s
10951262 read back and 0 refused, by 581.162394s
728173 read back and 0 refused, by 882.253017s
10882133 read back and 0 refused, by 1176.799428s
718040 read back and 0 refused, by 1479.223731s
Stats { writes: 64506, flaws: 677, repositionings: 47, speed_changes: 562 }
END

# Small blocks on a bad tape, where the buffer is often full.
timeout 60 "$work/bench" --kilobytes 20000 --block-size 2100 --flaws-per-mille 200 > "$work/bad"
diff - "$work/bad" <<END
2758 read back and 10101 refused, by 15.419793s
51023 read back and 121734 refused, by 34.861054s
740 read back and 11541 refused, by 50.102717s
161470 read back and 80075 refused, by 78.955679s
3334 read back and 10260 refused, by 107.321698s
Stats { writes: 21222, flaws: 4254, repositionings: 40, speed_changes: 88 }
END
