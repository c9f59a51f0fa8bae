#!/bin/sh
# Runs each case of tests/programs/allowance.stet in a process of its own. The allowance is read
# from README.md, so that it can't promise less memory than is tested.
set -eu

multiple=$(grep -o '[0-9]* times the limit' README.md | cut -d ' ' -f 1 | sort -u)
megabytes=$(grep -o 'times the limit plus [0-9]* MB' README.md | cut -d ' ' -f 5 | sort -u)

scratch=$(mktemp -d)
trap 'rm -rf "$scratch"' EXIT

stet build tests/programs/allowance.stet -o "$scratch/allowance" > /dev/null
for number in $(seq 0 59); do
  "$scratch/allowance" "$multiple" "$megabytes" "$number"
done
