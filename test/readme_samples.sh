#!/bin/sh
# Each sample in the README releases as a program of its own, and prints what its comments say.
set -eu
. test/support/caller.sh

awk -v folder="$work" '
  /^```stet/ { file = folder "/sample_" ++count ".stet"; next }
  /^```/ { file = "" }
  file { print > file }
' README.md

for sample in "$work"/sample_*.stet; do
  new_program "$(basename "$sample" .stet)" < "$sample"
  builds_and_releases
done
