#!/bin/sh
# A project that adds this package proves what it relies on for itself, and may assume less than the
# package's own proofs do. So `stet prove` can pass here while a user's release is rejected.
set -eu

package=$PWD
folder=$(mktemp -d)
trap 'rm -rf "$folder"' EXIT
stet new "$folder/user" tool empty
cd "$folder/user"
stet add "$package" local/alias_table

# Proves the program that's on standard input.
prove() {
  echo "$1"
  cat > src/main.stet
  stet prove
}

prove "The README's example can be shown never to panic." <<'END'
must not panic

import local/alias_table { AliasTable }

fn main() {
  loot = AliasTable<Text>.new([("coin", 70), ("potion", 29), ("crown", 1)])
  Console.print(loot.draw(bound => Random.below(bound)))
}
END
