#!/bin/sh
# Runs each of README.md's examples in a new project, and compares what it prints with the block of
# text that follows it there.
set -eu

package=$PWD
scratch=$(mktemp -d)
trap 'rm -rf "$scratch"' EXIT

stet new "$scratch/caller" tool empty > /dev/null
cd "$scratch/caller"
stet add "$package" local/quotedfields > /dev/null

# Prints the contents of block number $2 among those in the language $1.
block() {
  awk -v fence="\`\`\`$1" -v wanted="$2" \
    '/^```/ { inside = $0 == fence && ++count == wanted; next } inside' "$package/README.md"
}

count=$(grep -c '^```stet$' "$package/README.md")
for number in $(seq "$count"); do
  block stet "$number" > src/main.stet
  stet run src/main.stet > "$scratch/printed"
  block text "$number" | diff - "$scratch/printed"
done
