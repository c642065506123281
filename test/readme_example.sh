#!/bin/sh
# Adds the package to a new program as README.md says, and releases and runs README.md's example.
#
# The program's release proves the scan's preconditions again, and may assume less than this
# project's own proofs do. So `stet prove` can pass here while no user can ship.
set -eu

package=$PWD
scratch=$(mktemp -d)
trap 'rm -rf "$scratch"' EXIT

# Prints README.md's block in one language.
block() { sed -n "/^\`\`\`$1\$/,/^\`\`\`\$/p" "$package/README.md" | sed '1d;$d'; }

stet new "$scratch/planner" tool empty
cd "$scratch/planner"
stet add "$package" robot/suction
block stet > src/main.stet
stet release --no-tests
out/main > printed.txt
block text | diff - printed.txt
