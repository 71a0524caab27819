#!/bin/sh
# Follows README.md as a new user would: adds the package to an empty program, and releases and runs
# the first example. That program proves the package's claims for itself, without the hints in
# proofs/. Then it runs each example, and expects what README.md says that it prints.
set -eu

package=$PWD
program=$(mktemp -d)
trap 'rm -rf "$program"' EXIT
cd "$program"

stet new example tool empty
cd example
stet add "$package" local/territories

# Prints the Nth block of README.md that's in this language.
block() {
  awk -v fence='```'"$1" -v wanted="$2" '
    /^```/ { is_wanted = ($0 == fence && ++seen == wanted); next }
    is_wanted
  ' "$package/README.md"
}

# Compares what example N printed with what README.md shows.
expect_output() {
  test -s printed
  block text "$1" | diff - printed
}

block stet 1 > src/main.stet
stet prove
stet release
out/main > printed
expect_output 1

for example in 1 2 3; do
  block stet "$example" > src/main.stet
  stet run > printed
  expect_output "$example"
done
