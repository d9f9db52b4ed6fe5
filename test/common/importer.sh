# Each script in test/ starts by sourcing this. It moves to an empty program that has added the
# package, and removes that program when the script ends. $package is the package's own folder.
set -eu

package=$PWD
work=$(mktemp -d)
trap 'rm -rf "$work"' EXIT
stet new "$work/importer" tool empty >/dev/null
cd "$work/importer"
stet add "$package" local/covering >/dev/null 2>&1
