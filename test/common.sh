# What the scripts that build a program have in common. They source this, and it isn't run alone.

# The folder is inside the package, so that a program there can write `import cohorts`.
mkdir -p tmp
work=$(mktemp -d tmp/script.XXXXXX)
trap 'rm -rf "$work"' EXIT

# Builds the program that's on standard input, as $work/main.
build_program() {
  cat > "$work/main.stet"
  stet fmt "$work/main.stet" > /dev/null
  stet build "$work/main.stet" -o "$work/main" > /dev/null
}

# Runs that program, which has to succeed and print just what's on standard input.
expect_output() {
  "$work/main" < /dev/null > "$work/printed"
  diff - "$work/printed"
}
