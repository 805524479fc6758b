#!/bin/sh
# Runs README.md's example, with a line added that shows each call of `fill`. Callers copy its loop,
# so that has to list everyone, and mustn't spend a call on each entry.
set -e

package=$PWD
scratch=$(mktemp -d)
trap 'rm -rf "$scratch"' EXIT
cd "$scratch"
stet new example tool empty
cd example
rm -f src/*.tests
stet add "$package" local/listing

awk '
  /^```/ { is_code = /stet/; next }
  is_code && /listing\.fill/ { print "    Console.print(\"call\")" }
  is_code { print }
' "$package/README.md" > src/main.stet

stet run > output
printf 'call\nann\nbo\n' | diff - output
