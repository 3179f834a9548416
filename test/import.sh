#!/bin/sh
# A program that imports the package mustn't have to prove the tree again, which takes minutes. It
# would if a `pub` function had a `proved require`, and so those functions are `internal`.
set -eu

package=$PWD
folder=$(mktemp -d)
trap 'rm -rf "$folder"' EXIT

stet new "$folder/user" tool empty > /dev/null
cd "$folder/user"
stet add "$package" local/aligned > /dev/null
cat > src/main.stet <<'END'
import local/aligned { Item, Sequence }

fn main() {
  var layout = Sequence<Text>.new(), total = 0
  layout.push(Item { size: 3, alignment: 1, value: "header" })
  layout.push(Item { size: 8, alignment: 4, value: "index" })
  _ = layout.insert(0, Item { size: 1, alignment: 1, value: "tag" })
  _ = layout.resize(1, 6)
  _ = layout.remove(0)
  layout.edit_value(0, (edit name) => name.add("s"))
  layout.each((at, name) => { total += at.offset + name.size })
  Console.print("{total}")
}
END

stet prove > proof.txt
if grep '^Proved' proof.txt; then exit 1; fi
test "$(stet run src/main.stet)" = 20
