#!/bin/sh
# A damaged reply can't crash its reader, so the gate has to reject a new reading function that
# could panic. This adds one to a copy of the package.
set -e

package=$PWD
scratch=$(mktemp -d)
trap 'rm -rf "$scratch"' EXIT
cd "$scratch"
cp -R "$package"/*.stet "$package/proofs" "$package/test" .

cat >> reader.stet <<'END'

pub fn Reader.planted_index(self) -> u8 { @buffer[0] }
END

if stet prove > verdict 2>&1; then echo "a reader that can panic was accepted"; exit 1; fi
grep 'rejects.*planted_index' verdict
