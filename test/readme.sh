#!/bin/sh
# Sets up a project as README.md says, and checks that each example prints what it shows.
set -e

package=$PWD
scratch=$(mktemp -d)
trap 'rm -rf "$scratch"' EXIT

# Prints README.md's nth block in this language.
block() {
  awk -v fence="\`\`\`$1" -v n="$2" '/^```/ { inside = $0 == fence && ++seen == n; next } inside' \
    "$package/README.md"
}

cd "$scratch"
eval "$(block sh 1 | sed 's/DIR/"$package"/')"
for n in 1 2; do
  block stet $n > example.stet
  stet run example.stet > printed
  block text $n | diff - printed
done
