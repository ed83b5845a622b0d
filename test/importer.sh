#!/bin/sh
# Adds the package to a new project, and proves and runs README.md's examples there.
#
# An importer proves the package's claims again, with less taken for granted. This is the quick form
# of slow/importer.sh, which tries every method.
set -eu

package=$PWD
scratch=$(mktemp -d)
trap 'rm -rf "$scratch"' EXIT

stet new "$scratch/app" tool empty
cd "$scratch/app"
stet add "$package" you/allpairs

# Which claims are proved again depends on what a program calls. The examples have a dropout, a
# rebalance and a return.
prove_example() {
  awk -v wanted="$1" '/^```$/ { inside = 0 } inside; /^```stet$/ { inside = ++seen == wanted }' \
    "$package/README.md" > src/main.stet
  stet prove --thorough
  stet run | grep -x "$2"
}

prove_example 1 'worker 0 now compares 20 with 21'
prove_example 2 'worker 1 stops after 195 pairs'
prove_example 3 'worker 2 stops after 270 pairs'
