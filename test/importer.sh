#!/bin/sh
# Adds the package to a program whose source is recursive. No proof can follow `fill` through such
# a source, so this fails if one of the package's claims or `must` lines asks an importer to.
. test/support/common.sh

enter_importer "$package"

cat > src/main.stet <<'END'
import local/listing { Layout, Reader, Source, Value }

const entry_layout = Layout.new([:uint64])

data Countdown { from: u8 }

Countdown is Source {
  fn entries_from(self, _first_key: u64, offer: fn(u64, [Value]) -> Bool) { walk(@from, offer) }
}

fn walk(key: u8, offer: fn(u64, [Value]) -> Bool) {
  decreases key

  if key > 0 { walk(key - 1, offer) }
  _ = offer(key, [:uint64(key)])
}

fn first_number(buffer: [u8], count: Int) -> u64 {
  claim never panics

  Reader.new(entry_layout, buffer, count).number(0, 0)
}

fn main() -> u8 {
  claim if succeeds { result <= 1 }

  var buffer = [u8(0); 64]
  reply = listing.fill(entry_layout, Countdown { from: 3 }, listing.start, edit buffer)
  if first_number(buffer, reply.count) != 0 { return 1 }
  closed = listing.fill_closed(entry_layout, Countdown { from: 3 }, listing.start, edit buffer)
  if closed.length == 32 { 0 } else { 1 }
}
END

stet prove
stet run
expect_no_warning
