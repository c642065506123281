#!/bin/sh
# The proofs are about the source, and other tests run it a lane at a time. This runs the vector
# instructions that a planner's build has.
set -eu

# Compares the scan with the plain one, at this processor's widest vectors.
stet test fast.tests --optimized

# A processor without AVX-512 runs other code, which has to give the same grasps.
builds=$(mktemp -d)
trap 'rm -rf "$builds"' EXIT
stet build bench/planner.stet -o "$builds/wide"
stet build bench/planner.stet --no-avx512 -o "$builds/narrow"
wide=$("$builds/wide" 500)
narrow=$("$builds/narrow" 500)
if [ "$wide" != "$narrow" ]; then
  echo "with AVX-512: $wide; without it: $narrow" >&2
  exit 1
fi

# The planner's three round cups leave out much of that code.
stet build test/odd_cups.stet --no-avx512 -o "$builds/odd_cups"
"$builds/odd_cups"
