#!/bin/sh
# Callers copy the examples, so no example may hash with a seed that a stranger could know. This
# runs each of README.md's, and the demo, twice, on a copy of the package that shows every seed.
. test/support/common.sh

copy_package listing
sed '/fn Hasher\.new(/a\
  trace(seed)
' "$package/hasher.stet" > listing/hasher.stet

enter_importer ../listing

seeds_of_a_run() {
  stet run > output 2> log
  grep -o 'seed = [0-9]*' log | sort -u
}

check_seeds() {
  seeds_of_a_run > first
  seeds_of_a_run > second
  if [ ! -s first ] || grep -xFf first second || ! grep -q 'Random\.' src/main.stet; then
    echo "$1 doesn't draw a random seed for its calls"
    exit 1
  fi
}

for number in $(seq "$(grep -c '^```stet' "$package/README.md")"); do
  readme_program "$number" > src/main.stet
  check_seeds "README.md's example $number"
done

sed 's/^import listing/import local\/listing/' "$package/demo/main.stet" > src/main.stet
check_seeds "The demo"
