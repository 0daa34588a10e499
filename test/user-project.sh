#!/bin/sh
# Adds the package to a new project, as a user would. slow/user-release.sh goes on to a release.
set -eu

package=$PWD
work=$(mktemp -d)
trap 'rm -rf "$work"' EXIT
stet new "$work/user" tool empty > /dev/null
cd "$work/user"

stet add "$package" local/cohorts > "$work/added" 2>&1
if grep -i -e panic -e unproved "$work/added"; then
  echo "Adding the package warns that it may panic."
  exit 1
fi

# A user's release checks generic code again without the package's claims, and refuses a guard there
# that needs them. The verdict of a check counts those guards, and takes seconds.
for module in cohorts report; do
  if ! stet check "deps/local.cohorts/$module.stet" 2>&1 | tee "$work/checked" |
    grep -x 'check: passed\.' > /dev/null; then
    cat "$work/checked"
    echo "A user couldn't release a program that calls $module.stet."
    exit 1
  fi
done

# Each of README.md's examples prints what README.md shows.
readme_block() {
  awk -v fence="\`\`\`$1" -v wanted="$2" '
    $0 == "```" { inside = 0 }
    inside { print }
    $0 == fence && ++seen == wanted { inside = 1 }
  ' "$package/README.md"
}
for example in $(seq "$(grep -c '^```stet$' "$package/README.md")"); do
  readme_block stet "$example" > src/main.stet
  readme_block text "$example" > "$work/expected"
  stet run > "$work/printed"
  diff "$work/expected" "$work/printed"
done
