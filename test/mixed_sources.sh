#!/bin/sh
# A source that mixes u64s with a 32-bit generator gets past the check on its type. README.md has to
# show each such form, and its own example has to give the right odds.
set -eu

. test/support/user_project.sh
enter_user_project

heading="A source that mixes u64s with a 32-bit generator"
readme_section "$heading" > "$folder/section"

# Its example replaces the `main` of the one before it.
readme_example "With a 32-bit generator" | sed '/^fn main/,$d' > "$folder/example"
readme_example "$heading" >> "$folder/example"

# Runs the example with the source $1, and expects $2 crowns from its draws and $3 from its deals.
right='() => saved.pop() else next64(edit rng)'
expect_crowns() {
  grep -qF "$1" "$folder/section" || { echo "README.md should show $1"; exit 1; }
  sed "s/$right/$1/" "$folder/example" > src/main.stet
  stet run > "$folder/crowns"
  echo "$2 crowns drawn, and $3 dealt" | diff - "$folder/crowns"
}

# About 100 of each are due.
expect_crowns "$right" 106 85
expect_crowns '() => saved.pop() else next32(edit rng)' 100000 100000
expect_crowns '() => if saved.pop() is some(word) { word } else { next32(edit rng) }' 100000 100000
