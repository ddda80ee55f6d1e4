#!/bin/sh
# Runs the README's example of a weekend event as it's written, in a project that adds this package.
set -eu

package=$PWD
folder=$(mktemp -d)
trap 'rm -rf "$folder"' EXIT
stet new "$folder/user" tool empty
cd "$folder/user"
stet add "$package" local/alias_table

sed -n '/^## Boosting some entries/,/^```$/p' "$package/README.md" | sed '1,/^```stet/d; $d' \
  > src/main.stet
stet run > "$folder/printed"
diff - "$folder/printed" <<END
On the weekend: [70, 0, 20, 9, 6]
coin
Afterward: [70, 0, 20, 6, 4]
END
