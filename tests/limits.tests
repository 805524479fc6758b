// Tries entries on both sides of the largest size that 32-bit offsets allow.
import listing { Kind, Layout, Source, Value }

const field_count = 256
const wide_layout = Layout.new([Kind.string; field_count])

// One entry, whose strings are slices of `bytes` and all have different sizes.
data Wide { bytes: List<u8>, sizes: List<Int> }

Wide is Source {
  fn entries_from(self, _first_key: u64, offer: fn(u64, [Value]) -> Bool) {
    _ = offer(1, @sizes.map(size => Value.string(@bytes[..size])))
  }
}

fn entry_of_size(total: Int) -> Wide {
  var sizes = List.filled_by(field_count - 1, i => (1 << 24) + i)
  sizes.push(total - wide_layout.record_size - field_count - sizes.sum())
  Wide { bytes: List.filled((1 << 24) + field_count, u8('x')), sizes }
}

test "a size is reported only if some buffer could hold the entry" {
  var buffer = [u8(0); 4096]
  largest = listing.fill(wide_layout, entry_of_size(0xffff_ffff), listing.start, edit buffer)
  expect largest.next?.size_needed == 0xffff_ffff
  expect listing.fill(
    wide_layout,
    entry_of_size(1 << 32),
    listing.start,
    edit buffer,
  ) fails :too_large(1)
}
