#!/bin/sh
# A release has to carry its proofs, so that programs that trust it can assume its claims. `stet
# publish` passes even when it doesn't, so this reads what it says. It uploads nothing.
#
# Run it from the project's top. It takes about three minutes.
set -eu

folder=$(mktemp -d)
trap 'rm -rf "$folder"' EXIT

stet publish "$folder/release" alias_table 1.0.0 2>&1 | tee "$folder/log"
if grep -Eq 'malformed-claim|not-assumed|will have to prove' "$folder/log" \
  || ! grep -q 'Programs that trust alias_table will assume its claims\.$' "$folder/log" \
  || ! grep -q '^publish: passed' "$folder/log"
then
  echo "Programs that trust this release should be able to assume all of its claims."
  exit 1
fi

# A project that trusts a package is given less of its proofs, so it may prove less than one that
# doesn't.
test/importer.sh "$folder"/release/*.tar
