// Closes up a finished reply: what's at the back moves down to the records, and the offsets follow.

import ./layout { Kind, Layout }
import ./string_pool { corrupt }

// The buffer has `count` records, and their block of strings and arrays is in `back..end`. Returns
// the reply's new length, and writes nothing past that.
internal fn close_up(layout: Layout, edit buffer: [u8], count: Size, back: u32, end: u32) -> Size {
  if not (i128(count) * layout.record_size <= back <= end <= buffer.size) { corrupt() }
  front = count * layout.record_size

  // An array stays aligned only if it moves by a multiple of 4.
  start = if has_an_array(layout, buffer, count) { front + (back - front) % 4 } else { front }
  buffer[front..start].fill(0)
  buffer.copy_items(back, start, end - back)

  shift = u32(back - start)
  for record in 0..count {
    for field in layout.fields {
      lower_field(edit buffer, record * layout.record_size + field.offset, field.kind, shift)
    }
  }

  end - shift
}

fn has_an_array(layout: Layout, buffer: [u8], count: Size) -> Bool {
  if not layout.has_lists { return false }
  for record in 0..count {
    for field in layout.fields {
      at = record * layout.record_size + field.offset
      if field.kind == :string_list and buffer.load_le32(at + 4) > 0 { return true }
    }
  }

  false
}

// Takes `shift` from the offset of the field at `at`, if it has one, and from those of its items.
fn lower_field(edit buffer: [u8], at: Size, kind: Kind, shift: u32) {
  if not kind.has_strings() or buffer.load_le32(at) == 0 { return }
  lower_offset(edit buffer, at, shift)
  if kind != :string_list { return }

  (array, item_count) = (buffer.load_le32(at), Int(buffer.load_le32(at + 4)))
  for item in 0..item_count { lower_offset(edit buffer, array + 8 * item, shift) }
}

fn lower_offset(edit buffer: [u8], at: Size, shift: u32) {
  offset = buffer.le32(at) else corrupt()
  buffer.store_le32(at, offset.checked_sub(shift) else corrupt())
}
