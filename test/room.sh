#!/bin/sh
# Checks that a checkpoint takes little of the host's memory, besides its bytes and the machine.
set -e

folder=$(mktemp -d)
trap 'rm -r "$folder"' EXIT
stet build tests/room.stet -o "$folder/room"
cd "$folder"

# A number is the seed of a drawn filling.
for filling in full ledger sparse $(seq 10); do
  ./room save $filling | ./room restore $filling
done

for forgery in crowd program spans cores stated_cores registers hash; do
  for cores in 1 2; do
    ./room forge $forgery | ./room refuse $forgery $cores
  done
done
