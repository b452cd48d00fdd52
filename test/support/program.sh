# Lets a script try a small program that imports the package, as a user's would.
set -eu
mkdir -p tmp
dir=$(mktemp -d tmp/program.XXXXXX)
trap 'rm -rf "$dir"' EXIT

# Builds the program that's on standard input.
build_program() {
  cat > "$dir/main.stet"
  stet build "$dir/main.stet" --dev -o "$dir/program"
}

# prints TEXT ARGUMENTS...: given these arguments, the program has to print just this text.
prints() {
  expected=$1
  shift
  printed=$("$dir/program" "$@")
  [ "$printed" = "$expected" ] || { echo "$* printed $printed, and not $expected"; exit 1; }
}

# panics PATTERN ARGUMENTS...: given these arguments, it has to stop with a message that matches.
panics() {
  pattern=$1
  shift
  if "$dir/program" "$@" 2> "$dir/log"; then echo "$* didn't panic"; exit 1; fi
  grep -q -E "$pattern" "$dir/log" || { echo "$* didn't say $pattern"; cat "$dir/log"; exit 1; }
}
