#!/bin/sh
# Adds the package to a new project, and proves tests/programs/strict_caller.stet there. An
# importer's proofs get less from the package's claims than the package's own do, so passing here
# isn't a given.
set -eu

package=$PWD
scratch=$(mktemp -d)
trap 'rm -rf "$scratch"' EXIT

stet new "$scratch/caller" tool empty > /dev/null
cd "$scratch/caller"
stet add "$package" local/quotedfields > /dev/null
sed 's|^import quotedfields|import local/quotedfields|' \
  "$package/tests/programs/strict_caller.stet" > src/strict_caller.stet
stet prove --thorough
