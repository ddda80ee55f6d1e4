#!/bin/sh
# Runs the README's example of three rewards as it's written, in a project that adds this package.
set -eu

package=$PWD
folder=$(mktemp -d)
trap 'rm -rf "$folder"' EXIT
stet new "$folder/user" tool empty
cd "$folder/user"
stet add "$package" local/alias_table

sed -n '/^## Dealing without repeats/,/^```$/p' "$package/README.md" | sed '1,/^```stet/d; $d' \
  > src/main.stet
stet run > "$folder/rewards"
diff - "$folder/rewards" <<END
potion
coin
crown
END
