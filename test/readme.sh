#!/bin/sh
# Checks that README.md's programs print what it shows, in a new project that adds the package.
set -e

package=$(pwd)
folder=$(mktemp -d)
trap 'rm -r "$folder"' EXIT
cd "$folder"
stet new . tool empty
stet add "$package" local/lockstep

# Prints a block of the page. The first is number 1.
block() {
  awk -v wanted="$1" '/^```/ { fences++; next } fences == 2 * wanted - 1' "$package/README.md"
}

# Each program is followed by its output.
for program in 1 3; do
  block $program > src/main.stet
  stet run > printed
  block $((program + 1)) | diff - printed
done
