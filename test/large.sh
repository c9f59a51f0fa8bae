#!/bin/sh
# Builds tests/programs/large.stet and runs it. As a script of its own it isn't optimized, and takes
# five times as long.
set -eu

scratch=$(mktemp -d)
trap 'rm -rf "$scratch"' EXIT

stet build tests/programs/large.stet -o "$scratch/large" > /dev/null
"$scratch/large"
