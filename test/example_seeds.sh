#!/bin/sh
# Callers copy the examples, so no example may hash with a seed that a stranger could know. This
# runs each of README.md's, and the demo, twice, on a copy of the package that shows every seed.
set -e

package=$PWD
scratch=$(mktemp -d)
trap 'rm -rf "$scratch"' EXIT
cd "$scratch"
mkdir listing
cp -R "$package"/*.stet "$package/proofs" listing
sed '/fn Hasher\.new(/a\
  trace(seed)
' "$package/hasher.stet" > listing/hasher.stet

stet new example tool empty
cd example
rm -f src/*.tests
stet add ../listing local/listing

seeds_of_a_run() {
  stet run > output 2> log
  grep -o 'seed = [0-9]*' log | sort -u
}

check_seeds() {
  seeds_of_a_run > first
  seeds_of_a_run > second
  if [ ! -s first ] || grep -xFf first second || ! grep -q 'Random\.' src/main.stet; then
    echo "$1 doesn't draw a random seed for its calls"
    exit 1
  fi
}

block() {
  awk -v number="$1" '
    /^```/ { is_wanted = /stet/ && ++blocks == number; next }
    is_wanted
  ' "$package/README.md"
}

for number in $(seq "$(grep -c '^```stet' "$package/README.md")"); do
  # One that has no import goes with the first example's users.
  if ! block "$number" | grep -q '^import'; then block 1 | sed '/^fn main/,$d'; fi > src/main.stet
  block "$number" >> src/main.stet
  check_seeds "README.md's example $number"
done

sed 's/^import listing/import local\/listing/' "$package/demo/main.stet" > src/main.stet
check_seeds "The demo"
