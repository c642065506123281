#!/bin/sh
# Adds the package to a new program as README.md says, and releases and runs each of its examples.
#
# The program's release proves the scan's preconditions again, and may assume less than this
# project's own proofs do. So `stet prove` can pass here while no user can ship.
set -eu

package=$PWD
scratch=$(mktemp -d)
trap 'rm -rf "$scratch"' EXIT

# Prints one of README.md's blocks, given its language and its number.
block() {
  awk -v start="\`\`\`$1" -v wanted="$2" '
    $0 == "```" { inside = 0 }
    inside { print }
    $0 == start { inside = ++seen == wanted }' "$package/README.md"
}

stet new "$scratch/planner" tool empty
cd "$scratch/planner"
stet add "$package" robot/suction
for example in 1 2; do
  block stet $example > src/main.stet
  stet release --no-tests
  out/main > printed.txt
  block text $example | diff - printed.txt
done
