#!/bin/sh
# Runs test_support/rebalance_cost.stet optimized, since it measures time.
set -eu

scratch=$(mktemp -d)
trap 'rm -rf "$scratch"' EXIT

stet build test_support/rebalance_cost.stet -o "$scratch/rebalance_cost"
"$scratch/rebalance_cost"
