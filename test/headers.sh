#!/bin/sh
# Runs each case of tests/programs/large_headers.stet in a process of its own. In one process, the
# memory that the allocator keeps from earlier readers would count against the later ones.
set -eu

scratch=$(mktemp -d)
trap 'rm -rf "$scratch"' EXIT

stet build tests/programs/large_headers.stet -o "$scratch/headers" > /dev/null
for name in no_header reordered long_names empty_names; do
  "$scratch/headers" "$name" > "$scratch/report"
  grep "^$name: " "$scratch/report"
done
