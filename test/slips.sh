#!/bin/sh
# `draw_from_bits` and `deal_from_bits` only hand their work on, so a slip in one of them would get
# past the claims of the functions that they call. Each slip here has to fail the proofs.
set -eu

folder=$(mktemp -d)
trap 'rm -rf "$folder"' EXIT
cp -R ./*.stet alias_table lemmas proofs "$folder"
file=alias_table/from_bits.stet
right=$PWD/$file
cd "$folder"

# Edits that file by the sed script $2, which should break a claim in source_claims.stet's $1.
# A claim that's only "not proved yet" doesn't count, since a true one can be that too.
status=0
slip() {
  sed "$2" "$right" > "$file"
  if cmp -s "$right" "$file" || ! stet check --quiet; then
    echo "This should apply and compile: $2"
    status=1
  elif stet prove "$1" > log 2>&1 \
    || ! grep -Eq '^source_claims.stet:[0-9]+: (not proved:|false)' log; then
    echo "This should fail the proofs: $2"
    cat log
    status=1
  fi
}

# Gives `draw_from_bits` a body that makes a number below $1 where it should use `bound`.
wrong_range() {
  slip draw_from_words \
    "s/^  @draw_from_u64s(.*/  @draw(bound => uniform.below($1, () => next_word().word()))/"
}

wrong_range 'min(bound, 1000)'
wrong_range 'if bound == @total { bound } else { 1 }'

# Makes $1 the first line of `deal_from_bits`.
wrong_refusal() {
  slip deal_from_words "s/^  @deal(count, leave_out, bound => uniform.below(/  $1\\
&/"
}

wrong_refusal 'if count > @size() { fail DealError.too_few_available(@size()) }'
wrong_refusal 'if count < 0 and leave_out.size > 0 { fail DealError.not_in_table(leave_out[0]) }'
wrong_refusal 'if count >= 0 and leave_out.has(-1) { fail DealError.not_in_table(-1) }'

# This flips each word's bits on its way to a deal.
slip deal_reads_words_in_order '/^  @deal(count/s/next_word().word()/~&/'

exit $status
