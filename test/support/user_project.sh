# For the scripts that try the package as a user would. Source it from the project's top.
#
# It sets $package to that folder, and $folder to a temporary one that goes when the script ends.

package=$PWD
folder=$(mktemp -d)
trap 'rm -rf "$folder"' EXIT

# Makes an empty project, moves into it, and adds the package. $1 may name a release's tar file to
# add in its place.
enter_user_project() {
  stet new "$folder/user" tool empty
  cd "$folder/user"
  stet add "${1:-$package}" local/alias_table
}

# Marks the package as trusted in that project.
trust_package() {
  sed 's/^package .*/& trusted/' package.stet > "$folder/entries"
  mv "$folder/entries" package.stet
}

# Prints README.md from the heading $1 to the next heading.
readme_section() {
  awk -v heading="$1" '/^#+ / { inside = (substr($0, length($1) + 2) == heading) } inside' \
    "$package/README.md"
}

# Prints the first block of code under the heading $1. Its language is $2, or else Stet.
readme_example() {
  readme_section "$1" | sed "1,/^\`\`\`${2:-stet}\$/d; /^\`\`\`\$/,\$d" | grep '' \
    || { echo "README.md should have an example under \"$1\"" >&2; return 1; }
}
