#!/bin/sh
# Checks that a program which adds this package can be proved. Its prover owes our `proved require`
# lines again, and can refuse one that passes here.
set -e

package=$PWD
project=$(mktemp -d)
trap 'rm -rf "$project"' EXIT

stet new "$project" tool empty
cd "$project"
stet add "$package" lab/emission
sed 's|^import emission|import lab/emission|' "$package/demo/main.stet" > src/main.stet
stet prove --thorough
