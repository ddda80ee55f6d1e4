#!/bin/sh
# Publishing is too slow for the gate, so this checks the record that it leaves. `stet publish` only
# writes package.proved once the claims are proved for any importer, and stet only believes that
# file of the very source that it was written for.
set -eu

. test/support/user_project.sh
enter_user_project
trust_package

cat > src/main.stet <<'END'
import local/alias_table { AliasTable }

pub fn weight_at(loot: AliasTable<Text>, column: Int, height: Int) -> Int {
  claim result > 0

  loot.weights[loot.index_at(column, height)]
}

fn main() {}
END

stet prove 2>&1 | tee "$folder/log"
grep -q '^prove: passed' "$folder/log"
if ! grep -q '^Assumed  *the claims of local/alias_table' "$folder/log"; then
  echo "A project that trusts the package should assume its claims."
  echo "If the source or stet has changed, run slow/release.sh, and commit package.proved."
  exit 1
fi
