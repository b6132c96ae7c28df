#!/bin/sh
# Checks that the results don't depend on the host's threads or its vector instructions.
set -e

folder=$(mktemp -d)
trap 'rm -r "$folder"' EXIT
stet build tests/threads.stet -o "$folder/threads"
for host_cores in 2 8; do
  STET_CORES=$host_cores "$folder/threads"
done

stet build tests/threads.stet --no-avx512 -o "$folder/threads"
STET_CORES=4 "$folder/threads"
