#!/bin/sh
# Runs each of the README's examples in a program that has added the package.
set -eu

package=$PWD
work=$(mktemp -d)
trap 'rm -rf "$work"' EXIT
stet new "$work/reader" tool empty >/dev/null
cd "$work/reader"
stet add "$package" local/covering >/dev/null 2>&1

awk '/^```stet/ { file = "src/example" ++count ".stet"; next }
     /^```/ { file = "" }
     file { print >file }' "$package/README.md"

for example in src/example*.stet; do stet test "$example"; done
