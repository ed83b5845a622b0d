#!/bin/sh
# Proves and runs README.md's examples in a project of their own.
#
# An importer proves the package's claims again, with less taken for granted. Which ones depends on
# what it calls, and the examples have a dropout, a rebalance and a return. This is the quick form
# of slow/importer.sh, which tries every method.
set -eu
. test_support/importer.sh

prove_and_run() {
  stet prove --thorough
  stet run > printed
}

check_examples prove_and_run
