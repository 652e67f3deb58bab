#!/bin/sh
# A program that adds the package isn't warned of guards or loops, and can prove its own code. It
# doesn't get proofs/found/, so this fails if a proof comes to depend on those files.
set -eu

package=$PWD
program=$(mktemp -d)
trap 'rm -rf "$program"' EXIT

stet new "$program" tool empty
cd "$program"
stet add "$package" arcade/roadgen > added.txt 2>&1
cat added.txt
if grep -Eq 'guard|terminate' added.txt; then exit 1; fi

# The program is the README's example.
sed -n '/^```stet$/,/^```$/p' "$package/README.md" | grep -v '^```' > src/main.stet
stet prove
