// Opens replies whose arrays are anywhere at all, and compares that with the rule as it's written.
import listing { Kind, Layout, Reader }
import random

test "a reply opens unless its sound arrays need more bytes than it has" (seed: u64) {
  var rng = random.new(seed)
  layout = Layout.new(List.filled_by(1 + rng.below(4), _ => {
    [Kind.string_list, :string_list, :string, :uint8, :uint64][rng.below(5)]
  }))

  for _ in 0..50 {
    (count, room) = (rng.below(5), rng.below(100))
    front = count * layout.record_size
    var bytes = List.filled(front + room, u8(0)), total = 0
    for entry in 0..count {
      // A string's words, or a large number's, can look like an array's too.
      for field in layout.fields.filter(field => field.kind.size == 8) {
        (offset, item_count) = (front - 4 + 2 * rng.below(12), rng.below(2 + room / 8))
        at = entry * layout.record_size + field.offset
        bytes.store_le32(at, u32(offset))
        bytes.store_le32(at + 4, u32(item_count))
        is_sound = offset % 4 == 0 and offset >= front and offset + 8 * item_count <= bytes.size
        if field.kind == :string_list and is_sound { total += item_count }
      }
    }

    if 8 * total > room {
      expect Reader.new(layout, bytes, count) fails :damaged_list
    } else {
      expect items_in(Reader.new(layout, bytes, count), layout) == total
    }
  }
}

fn items_in(reader: Reader, layout: Layout) -> Int {
  var total = 0
  for entry in 0..reader.count {
    for field in 0..layout.fields.size {
      total += (reader.item_count(entry, field) catch :wrong_kind | :damaged_list { 0 })
    }
  }

  total
}
