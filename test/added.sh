#!/bin/sh
# A program that adds the package isn't warned of guards or loops, and can prove its own code. It
# doesn't get proofs/found/, so this fails if a proof comes to depend on those files.
set -eu

package=$PWD
program=$(mktemp -d)
trap 'rm -rf "$program"' EXIT

stet new "$program" tool empty
cd "$program"
stet add "$package" arcade/roadgen > added.txt 2>&1
cat added.txt
if grep -Eq 'guard|terminate' added.txt; then exit 1; fi

# The programs are the README's three examples.
for example in 1 2 3; do
  awk -v wanted="$example" '/^```/ { inside = /stet/ && ++seen == wanted; next } inside' \
    "$package/README.md" > src/main.stet
  stet prove
  stet run src/main.stet > "printed-$example.txt"
done

printf 'finished on stretch 1\nfinished on stretch 2\n' | diff - printed-2.txt
printf 'hit vehicle 0, now -20 ahead\nhit sign 0 of stretch 0\n' | diff - printed-3.txt
