#!/bin/sh
# Runs each of README.md's examples that says what it prints, in a new project as a user would.
set -eu
package=$PWD
work=$(mktemp -d)
trap 'rm -rf "$work"' EXIT
cd "$work"

# Each block of text is what the block of Stet before it prints.
awk '
  /^```stet/ { example++; file = example ".code"; next }
  /^```text/ { file = example ".printed"; next }
  /^```/ { file = ""; next }
  file { print > file }
' "$package/README.md"
test -f 1.printed

stet new streets tool empty
cd streets
stet add "$package" scope/patchmatch
for printed in ../*.printed; do
  cp "${printed%.printed}.code" src/main.stet
  stet run > ../got
  diff "$printed" ../got
done
