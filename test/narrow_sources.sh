#!/bin/sh
# A generator of fewer than 64 bits would skew the odds, so a project that adds this package mustn't
# compile if it hands one to `draw_from_bits`.
set -eu

package=$PWD
folder=$(mktemp -d)
trap 'rm -rf "$folder"' EXIT
stet new "$folder/user" tool empty
cd "$folder/user"
stet add "$package" local/alias_table

# Checks a program that draws from the source $2, whose values have the type $1.
compiles() {
  cat > src/main.stet <<END
import local/alias_table { AliasTable }
import random

fn next(edit rng: random.Rng) -> $1 { $1.wrap(rng.next()) }

fn main() {
  loot = AliasTable<Text>.new([("crown", 1), ("coin", 999)])
  var rng = random.new(1)
  Console.print(loot.draw_from_bits($2))
}
END
  stet check > "$folder/log" 2>&1
}

status=0
source='() => next(edit rng)'

# Only the type differs between the programs, so nothing else can be why one is refused.
if ! compiles u64 "$source"; then
  echo "This should compile with u64: $source"
  cat "$folder/log"
  status=1
fi

if compiles u32 "$source"; then
  echo "This shouldn't compile with u32: $source"
  status=1
fi

exit $status
