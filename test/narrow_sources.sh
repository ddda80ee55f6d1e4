#!/bin/sh
# A generator of fewer than 64 bits would skew the odds, so a project that adds this package mustn't
# compile if it hands one to `draw_from_bits` or `deal_from_bits`.
set -eu

. test/support/user_project.sh
enter_user_project

# Checks a program that makes the call $2, whose source's values have the type $1.
compiles() {
  cat > src/main.stet <<END
import local/alias_table { AliasTable }
import random

type Odd = $1 where it % 2 == 1
data Generator { next: fn() -> $1 }
data RanOut {}

fn next(edit rng: random.Rng) -> $1 { $1.wrap(rng.next()) }
fn one() -> $1 { 1 }
fn odd() -> Odd { 1 }
fn first(values: [$1]) -> read $1 { values[0] }

fn main() {
  loot = AliasTable<Text>.new([("crown", 1), ("coin", 999)])
  var rng = random.new(1), values: List<$1> = [1, 2]
  generator = Generator { next: one }
  outcome = loot.$2
  Console.print("{outcome}")
}
END
  stet check > "$folder/log" 2>&1
}

status=0
for source in \
  '() => next(edit rng)' \
  '() => values.pop() else fail RanOut {}' \
  '() => values.pop() else 1' \
  '() => { return next(edit rng) }' \
  '() => first(values)' \
  '() => odd()' \
  '() => Box.of(one())' \
  '() => Frozen.of(one())' \
  'one' \
  'generator.next'
do
  for call in "draw_from_bits($source)" "deal_from_bits(2, [], $source)"; do
    # Only the type differs between the programs, so nothing else can be why one is refused.
    if ! compiles u64 "$call"; then
      echo "This should compile with u64: $call"
      cat "$folder/log"
      status=1
    fi

    for narrow in u32 u16 u8; do
      if compiles $narrow "$call"; then
        echo "This shouldn't compile with $narrow: $call"
        status=1
      fi
    done
  done
done

# README.md quotes the error, so that a user can recognize it.
message="\`u32\` doesn't meet the trait \`local/alias_table.…\`"
compiles u32 'draw_from_bits(one)' || true
if ! grep -qF "$message" "$folder/log" || ! grep -qF "$message" "$package/README.md"; then
  echo "stet and README.md should both say: $message"
  cat "$folder/log"
  status=1
fi

exit $status
