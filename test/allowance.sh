#!/bin/sh
# Runs each case of tests/allowance.stet in a process of its own, with the most memory that README.md
# says a reader takes.
set -eu

scratch=$(mktemp -d)
trap 'rm -rf "$scratch"' EXIT

stet build tests/allowance.stet -o "$scratch/allowance" > /dev/null
for number in $(seq 0 11); do
  "$scratch/allowance" 23 0 "$number"
done
