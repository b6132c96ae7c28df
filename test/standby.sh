#!/bin/sh
# Checks that a standby reaches its primary's digest: in another process, with 1 GiB of memory, and
# on the payment network's day.
set -e

folder=$(mktemp -d)
trap 'rm -r "$folder"' EXIT
stet build tests/hosts.stet -o "$folder/hosts"
stet build bench/standby.stet -o "$folder/day"
cd "$folder"

./hosts primary > primary
./hosts standby > standby
test "$(sort -u primary | wc -l)" -eq 3
diff primary standby
test "$(wc -c < sparse)" -lt 65536

./day > printed
tail -n 1 printed > results
diff - results <<END
1040326 rounds, digest c73c83a180bc1e49650ea8783d8948eeff06bbbf76931101c718cc1d44377bc7
END
