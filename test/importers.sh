#!/bin/sh
# Adds the package to a new project, as a user would, and releases README.md's program that goes a
# row at a time. To try another in its place, pass its full path and the last line that it should
# print. The README's are ../readme1.stet and so on.
#
# A user's release proves some of the package's claims again, and doesn't get proofs/found/. So it
# can fail even though `stet prove` passes here.
set -eu

package=$PWD
scratch=$(mktemp -d)
trap 'rm -rf "$scratch"' EXIT
cd "$scratch"

awk '/^```/ { file = /stet/ ? "readme" ++count ".stet" : ""; next } file { print > file }' \
  "$package/README.md"

stet new user tool empty
cd user
rm -f src/main.tests
stet add "$package" prints/woodcut

# Releases a program, runs it, and compares the last line that it prints.
expect_release() {
  sed 's|^import woodcut|import prints/woodcut|' "$1" > src/main.stet
  stet needs src/main.stet --fix
  stet release
  out/main > printed
  [ "$(tail -n 1 printed)" = "$2" ] || { echo "$1 didn't end with: $2"; exit 1; }
}

if [ $# -gt 0 ]; then
  expect_release "$1" "$2"
else
  expect_release ../readme4.stet "f0f0"
fi
