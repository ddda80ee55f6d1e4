#!/bin/sh
# A project that adds this package proves what it relies on for itself, and may assume less than the
# package's own proofs do. So `stet prove` can pass here while a user's release is rejected.
# This proves each program in user_proofs/ as such a project's main.stet.
#
# Given a release's tar file, this adds that instead, and trusts it. slow/release.sh does so.
set -eu

. test/support/user_project.sh
enter_user_project "$@"
if [ $# -gt 0 ]; then trust_package; fi

# README.md's first example can be shown never to panic, too.
{
  printf 'must not panic\n\n'
  readme_example "Your first draw"
} > "$folder/first_example.stet"

failed=
for program in "$folder/first_example.stet" "$package"/user_proofs/*.stet; do
  name=$(basename "$program")
  echo "Proving $name"

  # The programs are inside the package, so they import it by a shorter name than a user does.
  sed 's|^import alias_table|import local/alias_table|' "$program" > src/main.stet
  stet prove || failed="$failed $name"
done

if [ -n "$failed" ]; then
  echo "A user's project couldn't prove:$failed"
  exit 1
fi
