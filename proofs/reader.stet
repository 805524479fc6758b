// Lemmas about how many items a reply's arrays have.
part of reader

proof fn is_part_of_total(
  layout: Layout,
  buffer: [u8],
  front: Int,
  count: Int,
  entry: Int,
  field_count: Int,
) {
  require 0 <= entry < count, 0 <= field_count <= layout.fields.size
  claim total_items(layout, buffer, front, entry)
      + record_items(layout, buffer, front, entry, field_count)
    <= total_items(layout, buffer, front, count)

  if entry < count - 1 {
    is_part_of_total(layout, buffer, front, count - 1, entry, field_count)
  }
}

proof fn has_no_items(layout: Layout, buffer: [u8], front: Int, count: Int) {
  require not layout.has_lists
  claim total_items(layout, buffer, front, count) == 0

  if count > 0 { has_no_items(layout, buffer, front, count - 1) }
}

// A real reply opens: each of its arrays took room at the back, and the bytes have all that room.
internal proof fn real_reply_has_room(
  layout: Layout,
  buffer: [u8],
  entries: [[Value]],
  from: Int,
  to: Int,
  end: Int,
) {
  require has_entries(buffer, layout, entries, from, to)
  require end - back_of(all_pieces(entries), end) <= to - from
  claim has_room_for_items(layout, buffer, entries.size)

  entries_take_room(layout, buffer, entries, from, to, end, entries.size)
}

proof fn entries_take_room(
  layout: Layout,
  buffer: [u8],
  entries: [[Value]],
  from: Int,
  to: Int,
  end: Int,
  count: Int,
) {
  require has_entries(buffer, layout, entries, from, to), 0 <= count <= entries.size
  claim 8 * total_items(layout, buffer, entries.size * layout.record_size, count)
    <= end - back_of(all_pieces(entries[..count]), end)

  if count > 0 {
    entries_take_room(layout, buffer, entries, from, to, end, count - 1)
    fields_take_room(layout, buffer, entries, from, to, end, count - 1, layout.fields.size)
  }
}

proof fn fields_take_room(
  layout: Layout,
  buffer: [u8],
  entries: [[Value]],
  from: Int,
  to: Int,
  end: Int,
  entry: Int,
  field_count: Int,
) {
  require has_entries(buffer, layout, entries, from, to), 0 <= entry < entries.size
  require 0 <= field_count <= layout.fields.size

  spec packed = all_pieces(entries[..entry])
  claim 8 * record_items(layout, buffer, entries.size * layout.record_size, entry, field_count)
    <= back_of(packed, end) - back_of(packed + entry_pieces(entries[entry][..field_count]), end)

  if field_count > 0 {
    (values, field) = (entries[entry], field_count - 1)
    fields_take_room(layout, buffer, entries, from, to, end, entry, field)
    value_takes_room(
      packed + entry_pieces(values[..field]),
      values[field],
      values[field].string_count(),
      end,
    )
  }
}

proof fn value_takes_room(packed: [pieces.Piece], value: Value, count: Int, end: Int) {
  require 0 <= count <= value.string_count()
  claim back_of(packed, end) - back_of(packed + first_pieces(value, count), end)
    >= if value is :string_list(items) { 8 * items.size() } else { 0 }

  if count > 0 { value_takes_room(packed, value, count - 1, end) }
}
