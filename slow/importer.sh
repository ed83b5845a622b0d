#!/bin/sh
# Releases README.md's examples in a project of their own, and proves each method there.
#
# A user's release proves the package's claims again, and takes less for granted than the package's
# own `stet prove` does. So only a separate project shows that users can ship it.
#
# Run it from the package's folder. It takes about two minutes with an empty cache, so the gate
# only runs the quick form in test/importer.sh.
set -eu
. test_support/importer.sh

release_and_run() {
  stet release
  out/main > printed
}

check_examples release_and_run

# Which claims are proved again depends on what a program calls, so each method is tried alone.
for method in $(sed -n 's/^pub fn Plan\.\([a-z_]*\)([a-z ]*self.*/\1/p' "$package/allpairs.stet"); do
  case $method in
    item_count | worker_count | offsets) call="$method()" ;;
    owner) call='owner(0, 1)' ;;
    rebalance) call='rebalance([])' ;;
    walk) call='walk(0).next()' ;;
    *) call="$method(0)" ;;
  esac

  echo "== Just $call"
  cat > src/main.stet <<END
import you/allpairs { Plan }

fn main() {
  var plan = Plan.new(70, 7)
  _ = plan.$call
}
END
  stet prove --thorough
done

echo "== A caller that relies on the claims"
sed 's|^import allpairs|import you/allpairs|' "$package/slow/promises.stet" > src/main.stet
echo 'fn main() {}' >> src/main.stet
stet prove --thorough
