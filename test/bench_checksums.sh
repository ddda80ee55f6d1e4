#!/bin/sh
# The benchmark's 200 million seeded draws have to give the checksums that they gave before the
# package was tuned. If they don't, users' saved seeds are broken too, so mend the code.
set -eu

folder=$(mktemp -d)
trap 'rm -rf "$folder"' EXIT

stet build bench/load.stet -o "$folder/load"
"$folder/load" > "$folder/checksums"
diff - "$folder/checksums" <<END
requests: 3470931586948
loot: 669398547
requests: 3474089615002
loot: 669146719
END
