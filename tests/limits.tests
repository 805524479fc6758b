// Tries entries on both sides of the largest size that 32-bit offsets allow.
import listing { Kind, Layout, Next, Reply, Source, Token, Value }

const field_count = 256
const wide_layout = Layout.new([Kind.string; field_count])

// One entry, whose strings are slices of `bytes` and all have different sizes.
data Wide { bytes: List<u8>, sizes: List<Int> }

Wide is Source {
  fn entries_from(self, _first_key: u64, offer: fn(u64, [Value]) -> Bool) {
    _ = offer(1, @sizes.map(size => Value.string(@bytes[..size])))
  }
}

fn entry_of_size(total: Int) -> Wide {
  var sizes = List.filled_by(field_count - 1, i => (1 << 24) + i)
  sizes.push(total - wide_layout.record_size - field_count - sizes.sum())
  Wide { bytes: List.filled((1 << 24) + field_count, u8('x')), sizes }
}

test "a size is reported only if some buffer could hold the entry" {
  var buffer = [u8(0); 4096]
  largest = listing.fill(wide_layout, entry_of_size(0xffff_ffff), listing.start, edit buffer)
  expect largest.next?.size_needed == 0xffff_ffff
  expect listing.fill(
    wide_layout,
    entry_of_size(1 << 32),
    listing.start,
    edit buffer,
  ) fails :too_large(1)
}

// Entry 1 has every string absent, and entry 2 is the wide one.
data EmptyThenWide { wide: Wide }

EmptyThenWide is Source {
  fn entries_from(self, first_key: u64, offer: fn(u64, [Value]) -> Bool) {
    _ = offer(1, [Value.absent; field_count])
    @wide.entries_from(first_key, (_, values) => offer(2, values))
  }
}

test "a reply ends before an entry that's too large, and the next call names it" {
  source = EmptyThenWide { wide: entry_of_size(1 << 32) }
  var buffer = [u8(0xee); 4096]
  expect listing.fill(wide_layout, source, listing.start, edit buffer)
    == Reply { count: 1, next: Next { token: Token(2), size_needed: 2048 } }
  expect listing.fill(wide_layout, source, Token(2), edit buffer) fails :too_large(2)
  expect buffer[..2048].all(byte => byte == 0) and buffer[2048..].all(byte => byte == 0xee)
}

// The same strings, as the items of one list.
data Long { wide: Wide }

Long is Source {
  fn entries_from(self, _first_key: u64, offer: fn(u64, [Value]) -> Bool) {
    items = @wide.sizes.map(size => @wide.bytes[..size])
    _ = offer(1, [:string_list(:byte_slices(items))])
  }
}

test "a list is too large if aligning its array takes it to 2^32" {
  layout = Layout.new([:string_list])
  var buffer = [u8(0); 4096], source = Long { wide: entry_of_size((1 << 32) - 12) }
  expect source.wide.sizes.sum(size => size + 1) == (1 << 32) - 2060
  expect listing.fill(layout, source, listing.start, edit buffer)
    == Reply { count: 0, next: Next { token: Token(1), size_needed: (1 << 32) - 4 } }

  source.wide.sizes[field_count - 2] += 1
  expect listing.fill(layout, source, listing.start, edit buffer) fails :too_large(1)
}
