#!/bin/sh
# Adds the package to a new project, as README.md says to, and uses it from there.
#
# A user's release proves the package's claims again, and takes less for granted than the package's
# own `stet prove` does. So only a separate project shows that users can ship it.
#
# Run it from the package's folder. It takes about two minutes with an empty cache, so the gate
# only runs the quick form in test/importer.sh.
set -eu

package=$PWD
scratch=$(mktemp -d)
trap 'rm -rf "$scratch"' EXIT

stet new "$scratch/app" tool empty
cd "$scratch/app"
stet add "$package" you/allpairs

release_example() {
  echo "== The README's example $1"
  awk -v wanted="$1" '/^```$/ { inside = 0 } inside; /^```stet$/ { inside = ++seen == wanted }' \
    "$package/README.md" > src/main.stet
  stet release
  out/main | grep -x "$2"
}

release_example 1 'worker 0 now compares 20 with 21'
release_example 2 'worker 1 stops after 195 pairs'
release_example 3 'worker 2 stops after 270 pairs'

# Which claims are proved again depends on what a program calls, so each method is tried alone.
for method in $(sed -n 's/^pub fn Plan\.\([a-z_]*\)([a-z ]*self.*/\1/p' "$package/allpairs.stet"); do
  case $method in
    item_count | worker_count | offsets) call="$method()" ;;
    owner) call='owner(0, 1)' ;;
    rebalance) call='rebalance([])' ;;
    walk) call='walk(0).next()' ;;
    *) call="$method(0)" ;;
  esac

  echo "== Just $call"
  cat > src/main.stet <<END
import you/allpairs { Plan }

fn main() {
  var plan = Plan.new(70, 7)
  _ = plan.$call
}
END
  stet prove --thorough
done

echo "== A caller that relies on the claims"
sed 's|^import allpairs|import you/allpairs|' "$package/slow/promises.stet" > src/main.stet
echo 'fn main() {}' >> src/main.stet
stet prove --thorough
