#!/bin/sh
# Callers copy README.md's examples, so this runs them as they would. Each leaves old bytes in
# padding, unless it clears them.
set -eu

package=$PWD
folder=$(mktemp -d)
trap 'rm -rf "$folder"' EXIT

stet new "$folder/user" tool empty > /dev/null
cd "$folder/user"
stet add "$package" local/aligned > /dev/null

# Takes an example's number, and what it has to print.
try_example() {
  awk -v wanted="$1" '/^```$/ { keep = 0 } keep; /^```stet$/ { keep = ++seen == wanted }' \
    "$package/README.md" > src/main.stet

  # As in import.sh, it mustn't have to prove the package again. Nor may it be warned of anything.
  stet prove > proof.txt 2>&1
  if grep -e '^Proved' -e 'warning:' proof.txt; then exit 1; fi
  test "$(stet run src/main.stet)" = "$2"
}

try_example 1 "HHH.IIIIIIII....VVVV
HHHHHH..IIIIIIIIVVVV
7 is in 2 bytes of padding
HHHHHH..........IIIIIIII........VVVV
HHHHHHIIIIIIII..VVVV"

try_example 2 "AAAAABB.CCC.DD
AA..CCC.NNNNNN..DD
B was removed
C is now item 1"
