#!/bin/sh
# Checks that cores which have stopped add no time to later rounds.
set -e

folder=$(mktemp -d)
trap 'rm -r "$folder"' EXIT
stet build tests/stopped.stet -o "$folder/stopped"
"$folder/stopped"
