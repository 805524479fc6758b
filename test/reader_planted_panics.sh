#!/bin/sh
# A damaged reply can't crash its reader, so the gate has to reject a new reading function that
# could panic. This adds some to a copy of the package, and expects reader_proof.stet to fail.
. test/support/common.sh

copy_package listing
cd listing
cp -R "$package/test" .

cat >> reader.stet <<'END'

pub fn Reader.planted_index(self) -> u8 { @buffer[0] }
pub fn Reader.planted_panic(self) -> u8 { @buffer.first() else panic("it's empty") }
pub fn Reader.planted_visit(self, visit: fn(u8)) { visit(@buffer[0]) }
pub fn planted_function(buffer: [u8]) -> u8 { buffer[0] }
END

if stet prove test/reader_proof.stet > verdict 2>&1; then
  echo "a reader that can panic was accepted"
  exit 1
fi

for name in index panic visit function; do
  line=$(grep -n "planted_$name" reader.stet | cut -d: -f1)
  if ! grep -q "^reader.stet:$line:.*unproved" verdict; then
    echo "planted_$name wasn't rejected"
    cat verdict
    exit 1
  fi
done
