#!/bin/sh
# A program that adds the package isn't warned of guards or loops, and can prove its own code. It
# doesn't get proofs/found/, so this fails if a proof comes to depend on those files.
set -eu
. test/readme.sh

package=$PWD
program=$(mktemp -d)
trap 'rm -rf "$program"' EXIT

stet new "$program" tool empty
cd "$program"
stet add "$package" arcade/roadgen > added.txt 2>&1
cat added.txt
if grep -Eq 'guard|terminate' added.txt; then exit 1; fi

# The programs are the README's examples, and each has to print what the README shows.
for heading in 'Drawing a drive' 'Choosing the branch' 'Traffic and hits'; do
  readme_block "$heading" stet > src/main.stet
  readme_block "$heading" text > shown.txt
  stet prove
  stet run src/main.stet > printed.txt
  diff shown.txt printed.txt
done
