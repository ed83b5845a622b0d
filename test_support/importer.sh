# Adds the package to a new project, as README.md says to, and goes there. test/importer.sh and
# slow/importer.sh both source this from the package's folder.

package=$PWD
scratch=$(mktemp -d)
trap 'rm -rf "$scratch"' EXIT

stet new "$scratch/app" tool empty
cd "$scratch/app"
stet add "$package" you/allpairs

# Makes each of README.md's examples the project's program in turn, and runs the given command on
# it. That has to write to `printed` exactly the block of text that comes after the example.
check_examples() {
  awk -v folder="$scratch" '
    /^```$/ { file = "" }
    file { print > file }
    /^```stet$/ { file = folder "/example" ++count ".stet" }
    /^```text$/ { file = folder "/example" count ".txt" }
  ' "$package/README.md"

  for example in "$scratch"/example*.stet; do
    echo "== README.md's $(basename "$example" .stet)"
    cp "$example" src/main.stet
    "$@"
    diff "${example%.stet}.txt" printed
  done
}
