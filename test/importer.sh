#!/bin/sh
# Follows README.md as a new user would: adds the package to an empty program, and releases and runs
# the first example. That program proves the package's claims for itself, without the hints in
# proofs/. Then it runs the examples with homes and with renumbering.
set -eu

package=$PWD
program=$(mktemp -d)
trap 'rm -rf "$program"' EXIT
cd "$program"

stet new example tool empty
cd example
stet add "$package" local/territories

use_example() {
  awk -v wanted="$1" '
    /^```/ { is_code = ($0 == "```stet" && ++seen == wanted); next }
    is_code
  ' "$package/README.md" > src/main.stet
}

use_example 1
stet prove
stet release
out/main > printed
diff - printed <<'END'
[[2, 3, 6, 7], [0, 1, 4, 5]]
[[4, 5, 6, 7], [0, 1, 2, 3]]
[[3, 5, 6, 7], [0, 1, 2, 4]]
Places 0 and 4 share a part at a rate of 0.894.
0.212 of the draws cut at least as many borders as mine.
END

use_example 2
stet run > printed
diff - printed <<'END'
My travel is 10, and 845 of the draws need less.
END

use_example 3
stet run > printed
diff - printed <<'END'
[1, 1, 0, 0, 1, 1, 0, 0] moves 0 of the work.
[1, 1, 1, 1, 0, 0, 0, 0] moves 39 of the work.
[1, 1, 1, 0, 1, 0, 0, 0] moves 18 of the work.
[1, 0, 0, 0, 1, 1, 1, 0] moves 22 of the work.
END
