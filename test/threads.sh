#!/bin/sh
# Checks that the results don't depend on how many threads the host has.
set -e

folder=$(mktemp -d)
trap 'rm -r "$folder"' EXIT
stet build tests/threads.stet -o "$folder/threads"
for host_cores in 2 8; do
  STET_CORES=$host_cores "$folder/threads"
done
