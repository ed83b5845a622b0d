#!/bin/sh
# Runs test_support/perfect_covers.stet optimized. As a script of its own, it takes three times as
# long.
set -eu

scratch=$(mktemp -d)
trap 'rm -rf "$scratch"' EXIT

stet build test_support/perfect_covers.stet -o "$scratch/perfect_covers"
"$scratch/perfect_covers"
