#!/bin/sh
# Runs each example in README.md and UPGRADING.md, in the way that the README says to.
. test/common/importer.sh

mkdir "$work/examples"
awk -v to="$work/examples" '
  /^```stet/ { file = to "/" ++count; next }
  /^```/ { file = "" }
  file { print >file }' "$package/README.md" "$package/UPGRADING.md"

for example in "$work"/examples/*; do
  cp "$example" src/example.stet
  stet test src/example.stet
done
