#!/bin/sh
# Runs README.md's examples as they're written, in a project that adds this package.
# mixed_sources.sh runs the one other, since it also tries that example's wrong forms.
set -eu

. test/support/user_project.sh

# README.md's own steps make the project, from an empty folder.
mkdir "$folder/user"
cd "$folder/user"
readme_example "Your first draw" sh > "$folder/steps"
sed 's/PATH_TO_THIS_FOLDER/"$1"/' "$folder/steps" | sh -es "$package"

# Runs the example under the heading $1, which should print what's on standard input.
status=0
expect_printed() {
  readme_example "$1" > src/main.stet
  if ! stet run < /dev/null > "$folder/printed" || ! diff - "$folder/printed"; then
    echo "The example under \"$1\" is wrong."
    status=1
  fi
}

# The first example has no seed, so it may print any one of its items.
readme_example "Your first draw" > src/main.stet
drawn=$(stet run)
case $drawn in
  coin | potion | crown) ;;
  *) echo "The first example should print one item, and not: $drawn"; status=1 ;;
esac

expect_printed "Dealing without repeats" <<END
potion
coin
crown
END

expect_printed "Boosting some entries" <<END
On the weekend: [70, 0, 20, 9, 6]
coin
Afterward: [70, 0, 20, 6, 4]
END

# About 100 are due.
expect_printed "With a 32-bit generator" <<END
111 crowns
END

exit $status
