# Helpers for the scripts that use the package as another program does. The package's own checks
# can't stand in for these, since a caller's release checks it again, under stricter rules.

package=$PWD
work=$(mktemp -d)
trap 'rm -rf "$work"' EXIT

fail() {
  echo "$1" >&2
  exit 1
}

# Runs a command, keeps what it prints in the file named log, and shows that only if it fails.
quietly() {
  "$@" > log 2>&1 || fail "$(cat log)
$(basename "$PWD"): \`$*\` failed"
}

# new_program NAME: starts a project that adds the package as the README says, and moves into it.
# Its main file comes from standard input.
new_program() {
  mkdir "$work/$1"
  cd "$work/$1"
  cat > "$work/$1.source"
  quietly stet new . tool empty
  quietly stet add "$package" local/palette
  cp "$work/$1.source" src/main.stet
}

# Checks that a built program prints exactly the comments in its source, one on each line.
prints_its_comments() {
  sed -n 's|.*// ||p' src/main.stet > expected
  "$1" > printed
  diff expected printed || fail "$(basename "$PWD"): $1 doesn't print what its comments say"
}

# Checks the current program's ordinary build and its release.
builds_and_releases() {
  quietly stet build
  prints_its_comments tmp/main
  quietly stet release
  prints_its_comments out/main
}
