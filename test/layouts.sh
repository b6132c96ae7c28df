#!/bin/sh
# Checks that a round takes about as long wherever in memory its words are.
set -e

folder=$(mktemp -d)
trap 'rm -r "$folder"' EXIT
stet build tests/layouts.stet -o "$folder/layouts"
"$folder/layouts"
