#!/bin/sh
# Adds the package to a new project, as a user would. slow/user-release.sh goes on to a release.
set -eu

package=$PWD
work=$(mktemp -d)
trap 'rm -rf "$work"' EXIT
stet new "$work/user" tool empty > /dev/null
cd "$work/user"

stet add "$package" local/cohorts > "$work/added" 2>&1
if grep -i -e panic -e unproved "$work/added"; then
  echo "Adding the package warns that it may panic."
  exit 1
fi

# README.md's example prints what README.md shows.
readme_block() { sed -n "/^\`\`\`$1\$/,/^\`\`\`\$/p" "$package/README.md" | sed '1d;$d'; }
readme_block stet > src/main.stet
readme_block text > "$work/expected"
stet run > "$work/printed"
diff "$work/expected" "$work/printed"
