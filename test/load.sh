#!/bin/sh
# Runs the benchmark's whole load through an optimized build, which the other tests don't use.
# The expected line came from the plain B-tree that this package had before it was tuned.
set -eu

folder=$(mktemp -d)
trap 'rm -rf "$folder"' EXIT

stet build bench/load.stet -o "$folder/load"
test "$("$folder/load")" = "1001436 items, 1011784387 bytes, checksum -2994723608825293750"
