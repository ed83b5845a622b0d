#!/bin/sh
# Adds the package to a new project, as README.md says to, and releases the README's example.
#
# A user's release proves the package's claims again, and takes less for granted than the package's
# own `stet prove` does. So only a separate project shows that users can ship it.
set -eu

package=$PWD
scratch=$(mktemp -d)
trap 'rm -rf "$scratch"' EXIT

stet new "$scratch/app" tool empty
cd "$scratch/app"
stet add "$package" you/allpairs

sed -n '/^```stet$/,/^```$/p' "$package/README.md" | grep -v '^```' > src/main.stet
stet release
out/main | grep -x 'worker 0 now compares 20 with 21'
