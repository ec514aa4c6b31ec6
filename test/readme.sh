#!/bin/sh
# Runs README.md's examples in a program that imports this package. The first has to print what
# README.md shows, and the second is a test.
set -eu

package=$PWD
folder=$(mktemp -d)
trap 'rm -rf "$folder"' EXIT

# Prints the nth block of README.md that's in this language.
block() {
  awk -v fence="\`\`\`$1" -v nth="$2" '
    $0 == "```" { is_inside = 0 }
    is_inside { print }
    $0 == fence && ++seen == nth { is_inside = 1 }
  ' "$package/README.md"
}

stet new "$folder/reader" tool empty
cd "$folder/reader"
stet add "$package" local/stitch
block stet 1 > src/main.stet
block stet 2 > src/main.tests
block text 1 > "$folder/expected"

stet run src/main.stet > "$folder/printed"
diff "$folder/expected" "$folder/printed"
stet test
