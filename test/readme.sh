#!/bin/sh
# Callers copy README.md's example, so this runs it as they would. Its resize leaves two bytes of
# the index in padding, unless it clears them.
set -eu

package=$PWD
folder=$(mktemp -d)
trap 'rm -rf "$folder"' EXIT

stet new "$folder/user" tool empty > /dev/null
cd "$folder/user"
stet add "$package" local/aligned > /dev/null
sed -n '/^```stet$/,/^```$/p' "$package/README.md" | grep -v '^```' > src/main.stet

# As in import.sh, it mustn't have to prove the package again.
stet prove > proof.txt
if grep '^Proved' proof.txt; then exit 1; fi
test "$(stet run src/main.stet)" = "HHH.IIIIIIII....VVVV
HHHHHH..IIIIIIIIVVVV
7 is in 2 bytes of padding"
