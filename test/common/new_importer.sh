# A script reads this in to move to a new, empty program that has added the package.
set -eu

package=$PWD
folder=$(mktemp -d)
trap 'rm -rf "$folder"' EXIT
cd "$folder"

stet new importer tool empty
cd importer
stet add "$package" scope/updown
