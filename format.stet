// What the bytes of a reply mean. The packer is proved to write this, and the reader to read it.

import ./layout { Items, Layout, Value }
import ./regions { word }

// The buffer starts with a record for each of these entries, and their strings lie in `from..to`.
internal spec fn has_entries(
  buffer: [u8],
  layout: Layout,
  entries: [[Value]],
  from: Int,
  to: Int,
) -> Bool {
  entries.size * layout.record_size <= from <= to <= buffer.size
    and every entry, values in entries {
      layout.matches(values) and every i, field in layout.fields {
        has_value(buffer, entry * layout.record_size + field.offset, values[i], from, to)
      }
    }
}

// The field at `at` has this value. If that's a string, it lies in `from..to`, and so does its
// zero.
internal spec fn has_value(buffer: [u8], at: Int, value: Value, from: Int, to: Int) -> Bool {
  if at < 0 or at + value.kind().size > buffer.size { return false }
  match value {
    :uint8(number) => buffer[at] == number
    :uint16(number) => buffer.load_le16(at) == number
    :uint32(number) => buffer.load_le32(at) == number
    :uint64(number) => buffer.load_le64(at) == number
    :string(string) => points_to(buffer, at, string, from, to)
    :absent => word(buffer, at) == 0 and word(buffer, at + 4) == 0
    :string_list(items) =>
      word(buffer, at + 4) == items.size() and has_array(buffer, word(buffer, at), items, from, to)
  }
}

// An array is aligned, and lies in `from..to`, as its items' strings do.
internal spec fn has_array(buffer: [u8], offset: Int, items: Items, from: Int, to: Int) -> Bool {
  if items.size() == 0 { return offset == 0 }
  offset % 4 == 0
    and from <= offset
    and offset + 8 * items.size() <= to
    and every item in 0..items.size() {
      points_to(buffer, offset + 8 * item, items.at(item), from, to)
    }
}

// The two words at `at` are this string's offset and size.
internal spec fn points_to(buffer: [u8], at: Int, string: [u8], from: Int, to: Int) -> Bool {
  word(buffer, at + 4) == string.size and has_string(buffer, word(buffer, at), string, from, to)
}

internal spec fn has_string(buffer: [u8], offset: Int, string: [u8], from: Int, to: Int) -> Bool {
  from <= offset
    and offset + string.size < to
    and appears_at(buffer, string, offset)
    and buffer.get(offset + string.size) == 0
}

// No array of these entries overlaps another array, or any string or its zero.
internal spec fn arrays_overlap_nothing(buffer: [u8], layout: Layout, entries: [[Value]]) -> Bool {
  opaque

  every entry, values in entries {
    layout.matches(values) and every i, field in layout.fields {
      clears_entries(buffer, entry * layout.record_size + field.offset, values[i], layout, entries)
    }
  }
}

internal spec fn clears_entries(
  buffer: [u8],
  at: Int,
  value: Value,
  layout: Layout,
  entries: [[Value]],
) -> Bool {
  every entry, values in entries {
    layout.matches(values) and every i, field in layout.fields {
      clears_field(buffer, at, value, entry * layout.record_size + field.offset, values[i])
    }
  }
}

// If the field at `at` has an array, that's clear of the other field's strings, and of the pairs of
// words that point to them.
internal spec fn clears_field(
  buffer: [u8],
  at: Int,
  value: Value,
  other_at: Int,
  other: Value,
) -> Bool {
  opaque

  value is not :string_list(_) or every item in 0..value.string_count() {
    every other_item in 0..other.string_count() {
      pair = pair_position(buffer, at, value, item)
      other_pair = pair_position(buffer, other_at, other, other_item)
      clears_string(buffer, pair, other_pair, at == other_at and item == other_item)
    }
  }
}

internal spec fn clears_string(
  buffer: [u8],
  pair: Int,
  other_pair: Int,
  is_same_item: Bool,
) -> Bool {
  (offset, size) = (word(buffer, other_pair), word(buffer, other_pair + 4))
  (pair + 8 <= offset or offset + size < pair)
    and (is_same_item or pair + 8 <= other_pair or other_pair + 8 <= pair)
}

// Where the offset and size of one of a value's strings are.
internal spec fn pair_position(buffer: [u8], at: Int, value: Value, item: Int) -> Int {
  if value is :string_list(_) { word(buffer, at) + 8 * item } else { at }
}
