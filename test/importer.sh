#!/bin/sh
# Adds the package to a new project, and proves and runs README.md's rebalancing example there.
#
# An importer proves the package's claims again, with less taken for granted. This is the quick form
# of slow/importer.sh, which tries every method.
set -eu

package=$PWD
scratch=$(mktemp -d)
trap 'rm -rf "$scratch"' EXIT

stet new "$scratch/app" tool empty
cd "$scratch/app"
stet add "$package" you/allpairs

awk '/^```$/ { inside = 0 } inside; /^```stet$/ { inside = ++seen == 2 }' "$package/README.md" \
  > src/main.stet
stet prove --thorough
stet run | grep -x 'worker 1 stops after 195 pairs'
