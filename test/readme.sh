#!/bin/sh
# Runs each of the README's examples in a program that has added the package.
. test/common/importer.sh

awk '/^```stet/ { file = "src/example" ++count ".stet"; next }
     /^```/ { file = "" }
     file { print >file }' "$package/README.md"

for example in src/example*.stet; do stet test "$example"; done
