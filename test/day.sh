#!/bin/sh
# Checks the payment network's day: its start against the plain machine, and all of it against
# recorded results.
set -e

folder=$(mktemp -d)
trap 'rm -r "$folder"' EXIT
stet build tests/morning.stet -o "$folder/morning"
"$folder/morning"

stet build bench/day.stet -o "$folder/day"
"$folder/day" > "$folder/printed"
tail -n 3 "$folder/printed" > "$folder/results"
diff - "$folder/results" <<END
1040326 rounds, 1732132193 instructions
2833204223 ticks of waiting, 91803 overlaps
digests 553b2834bbfbd5d6 5ab649a11414cc42
END
