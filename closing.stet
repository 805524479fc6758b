// Closes up a finished reply: what's at the back moves down to the records, and the offsets follow.

part proofs/closing

import ./corruption { corrupt }
import ./format { arrays_overlap_nothing, has_entries, has_value }
import ./layout { Kind, Layout, Value }
import ./packer { is_packed }
import ./pieces { all_pieces, back_of }
import ./regions { same_outside, word }

// The buffer has `count` records, and their block of strings and arrays is in `back..end`. Returns
// the reply's new length, and writes nothing past that.
internal fn close_up(
  layout: Layout,
  edit buffer: [u8],
  count: Size,
  back: u32,
  end: u32,
  entries: ProofOnly<List<List<Value>>>,
) -> Size {
  spec was_ready = is_packed(old buffer, layout, entries, end)
    and count == entries.size
    and back == back_of(all_pieces(entries), end)

  claim never panics except [corrupt]
  claim if was_ready { corrupt never called }
  claim result <= buffer.size and same_outside(buffer, old buffer, 0, result)
  claim if was_ready { is_closed(buffer[..result], layout, entries, end) }

  if not (i128(count) * layout.record_size <= back <= end <= buffer.size) { corrupt() }
  front = count * layout.record_size

  // An array stays aligned only if it moves by a multiple of 4.
  must_align = has_an_array(layout, buffer, count, entries)
  start = if must_align { front + (back - front) % 4 } else { front }
  buffer[front..start].fill(0)
  buffer.copy_items(back, start, end - back)

  shift = u32(back - start)
  length = end - shift
  spec move = Move { before: old buffer, entries, back, end, shift }
  proof if was_ready { move.starts(layout, buffer[..length]) }
  lower_fields(layout, edit buffer[..length], count, shift, proof_only(move))
  proof if was_ready { move.ends(layout, buffer[..length]) }
  length
}

fn has_an_array(
  layout: Layout,
  buffer: [u8],
  count: Size,
  entries: ProofOnly<List<List<Value>>>,
) -> Bool {
  spec is_ready = count == entries.size and has_counts(buffer, layout, entries)

  require i128(count) * layout.record_size <= buffer.size
  claim never panics
  claim if is_ready { result == have_an_array(entries) }

  if not layout.has_lists { return false }
  for record in 0..count {
    invariant if is_ready {
      every earlier in 0..record {
        every value in entries[earlier] { not is_array(value) }
      }
    }

    for i, field in layout.fields {
      invariant if is_ready {
        every earlier in 0..i { not is_array(entries[record][earlier]) }
      }

      at = record * layout.record_size + field.offset
      if field.kind == :string_list and buffer.load_le32(at + 4) > 0 { return true }
    }
  }

  false
}

// Takes `shift` from each offset in a reply whose block has moved down by that much.
fn lower_fields(layout: Layout, edit reply: [u8], count: Size, shift: u32, move: ProofOnly<Move>) {
  spec was_ready =
    count == move.entries.size and shift == move.shift and move.is_at(layout, old reply, 0, 0)

  require i128(count) * layout.record_size <= reply.size
  claim never panics except [corrupt]
  claim if was_ready { corrupt never called }
  claim if was_ready { move.is_at(layout, reply, count, 0) }
  claim if was_ready { move.spares_gap(layout, reply, old reply) }

  for record in 0..count {
    invariant if was_ready { move.is_at(layout, reply, record, 0) }

    for i, field in layout.fields {
      invariant if was_ready { move.is_at(layout, reply, record, i) }
      invariant if was_ready { move.spares_gap(layout, reply, old reply) }

      spec earlier = reply
      proof if was_ready { move.reaches_field(layout, reply, record, i) }
      lower_field(edit reply, record * layout.record_size + field.offset, field.kind, shift)
      proof if was_ready { move.passes_field(layout, reply, earlier, record, i) }
    }
  }
}

// Lowers the offset of the field at `at`, if it has one, and those of its items.
fn lower_field(edit reply: [u8], at: Size, kind: Kind, shift: u32) {
  spec was_ready = can_lower(old reply, at, kind, shift)

  require at + kind.size <= reply.size
  claim never panics except [corrupt]
  claim if was_ready { corrupt never called }
  claim if was_ready { has_lowered(reply, old reply, at, kind, shift) }

  if not kind.has_strings() or reply.load_le32(at) == 0 { return }
  lower_offset(edit reply, at, shift)
  if kind != :string_list { return }

  (array, item_count) = (reply.load_le32(at), Int(reply.load_le32(at + 4)))
  for item in 0..item_count {
    invariant if was_ready { has_lowered_items(reply, old reply, at, shift, item) }

    lower_offset(edit reply, array + 8 * item, shift)
  }
}

fn lower_offset(edit reply: [u8], at: Size, shift: u32) {
  offset = reply.le32(at) else corrupt()
  reply.store_le32(at, offset.checked_sub(shift) else corrupt())
}

// These bytes alone hold the entries. After the records comes a block as large as the one that
// would end at `end`, with nothing between them but the zeros that its arrays need.
internal spec fn is_closed(reply: [u8], layout: Layout, entries: [[Value]], end: Int) -> Bool {
  (front, back) = (entries.size * layout.record_size, back_of(all_pieces(entries), end))
  start = if have_an_array(entries) { front + (back - front) % 4 } else { front }
  reply.size == start + (end - back)
    and has_entries(reply, layout, entries, start, reply.size)
    and arrays_overlap_nothing(reply, layout, entries)
    and every at in front..start { reply[at] == 0 }
}

spec fn have_an_array(entries: [[Value]]) -> Bool {
  any values in entries {
    any value in values { is_array(value) }
  }
}

spec fn is_array(value: Value) -> Bool { value is :string_list(items) and items.size() > 0 }
