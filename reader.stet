// Reads the entries of a filled buffer in place. The buffer may have come from another process, so
// nothing in it is trusted.
//
// test/reader_proof.stet proves that nothing here can panic. A public function can't have a
// `require`, or a parameter with a narrow type such as Size, since a damaged reply needn't meet
// either.

part proofs/reader

import ./format { has_entries, has_value }
import ./layout { Items, Kind, Layout, Value }
import ./pieces { all_pieces, back_of, entry_pieces, first_pieces }
import ./regions { word }

pub type ReadError =
  | too_short
  | damaged_string
  | no_such_entry
  | no_such_field
  | wrong_kind
  | damaged_list
  | no_such_item

ReadError is Shown {
  fn text(self) -> LogLine {
    claim never panics

    match self {
      :too_short => "the count of records is negative, or too high for the buffer"
      :damaged_string => "a string is out of bounds, or has no zero after it"
      :no_such_entry => "the reply has no such entry"
      :no_such_field => "the layout has no such field"
      :wrong_kind => "the field is of another kind"
      :damaged_list =>
        "a string list's array is empty, out of bounds, not aligned or overlaps another"
      :no_such_item => "the string list has no such item"
    }
  }
}

pub type Reader { layout: read Layout, buffer: [u8], pub readonly count: Size }
  claim @count * @layout.record_size <= @buffer.size

// `count` is the number of entries that the reply reported, which may be damaged too. This takes
// time by that number if the layout has a string list.
pub fn Reader.new(layout: Layout, buffer: [u8], count: Int) -> Reader fails ReadError {
  claim if count < 0 or count * layout.record_size > buffer.size {
    fails :too_short
  } else if has_room_for_items(layout, buffer, count) {
    succeeds
  } else {
    fails :damaged_list
  }

  claim never panics
  claim never allocates

  if not (0 <= count <= buffer.size / layout.record_size) { fail :too_short }
  if not items_fit(layout, buffer, count) { fail :damaged_list }
  Reader { layout, buffer, count }
}

// Forged fields that share an array could give a receiver billions of items from a small reply.
fn items_fit(layout: Layout, buffer: [u8], count: Size) -> Bool {
  require count <= buffer.size / layout.record_size

  claim result == has_room_for_items(layout, buffer, count)

  if not layout.has_lists {
    proof has_no_items(layout, buffer, count * layout.record_size, count)
    return true
  }

  front = count * layout.record_size
  var room = buffer.size - front
  for entry in 0..count {
    spec room_before = buffer.size - front - 8 * total_items(layout, buffer, front, entry)

    invariant 0 <= room and room == room_before

    for i, field in layout.fields {
      invariant 0 <= room
        and room == room_before - 8 * record_items(layout, buffer, front, entry, i)

      if field.kind != :string_list { continue }
      array = sound_array(buffer, entry * layout.record_size + field.offset, front) else continue
      room -= 8 * Int(array.count)
      proof is_part_of_total(layout, buffer, front, count, entry, i + 1)
      if room < 0 { return false }
    }
  }

  true
}

// Entries and fields are numbered from 0. A string borrows the buffer. A string list is read by
// `item_count` and `item` instead.
pub fn Reader.value(self, entry: Int, field: Int) -> Value fails ReadError {
  claim if succeeds { 0 <= entry < @count }
  claim every value: Value {
    if @shows(entry, field, value) {
      if value is :string_list(_) { fails :wrong_kind } else { succeeds and result == value }
    }
  }

  claim never panics
  claim never allocates

  (kind, at) = @locate(entry, field)
  match kind {
    :uint8 => :uint8(@buffer[at])
    :uint16 => :uint16(@buffer.load_le16(at))
    :uint32 => :uint32(@buffer.load_le32(at))
    :uint64 => :uint64(@buffer.load_le64(at))
    :string => @follow(@buffer.load_le32(at), @buffer.load_le32(at + 4))
    :string_list => fail :wrong_kind
  }
}

// Reads a number of any width.
pub fn Reader.number(self, entry: Int, field: Int) -> u64 fails ReadError {
  claim if @value(entry, field) returns value {
    match value {
      :uint8(number) => succeeds and result == number
      :uint16(number) => succeeds and result == number
      :uint32(number) => succeeds and result == number
      :uint64(number) => succeeds and result == number
      :string(_) | :absent | :string_list(_) => fails :wrong_kind
    }
  }

  claim never panics
  claim never allocates

  match @value(entry, field) {
    :uint8(number) => number
    :uint16(number) => number
    :uint32(number) => number
    :uint64(number) => number
    :string(_) | :absent | :string_list(_) => fail :wrong_kind
  }
}

// Reads a string, without the zero that follows it. Returns none if it's absent.
pub fn Reader.string(self, entry: Int, field: Int) -> [u8]? fails ReadError {
  claim if @value(entry, field) returns value {
    match value {
      :string(bytes) => succeeds and result == bytes
      :absent => succeeds and result is none
      else => fails :wrong_kind
    }
  }

  claim never panics
  claim never allocates

  match @value(entry, field) {
    :string(bytes) => bytes
    :absent => none
    else => fail :wrong_kind
  }
}

// Reads how many items a string list has.
pub fn Reader.item_count(self, entry: Int, field: Int) -> Size fails ReadError {
  claim every items: Items {
    if @shows(entry, field, :string_list(items)) { succeeds and result == items.size() }
  }

  claim never panics
  claim never allocates

  @array(entry, field).count
}

// Reads an item of a string list, without the zero that follows it. Items are numbered from 0.
pub fn Reader.item(self, entry: Int, field: Int, item: Int) -> [u8] fails ReadError {
  claim if succeeds { 0 <= item < @item_count(entry, field) }
  claim every items: Items {
    if @shows(entry, field, :string_list(items)) {
      if 0 <= item < items.size() {
        succeeds and result == items.at(item)
      } else {
        fails :no_such_item
      }
    }
  }

  claim never panics
  claim never allocates

  array = @array(entry, field)
  if not (0 <= item < array.count) { fail :no_such_item }
  at = array.offset + 8 * item
  :string(bytes) =
    @follow(@buffer.load_le32(at), @buffer.load_le32(at + 4)) else fail :damaged_string
  bytes
}

// A field's kind, and its position in the buffer.
inline fn Reader.locate(self, entry: Int, field: Int) -> (Kind, Int) fails ReadError {
  if not (0 <= entry < @count) { fail :no_such_entry }
  place = @layout.fields.get(field) else fail :no_such_field
  (place.kind, entry * @layout.record_size + place.offset)
}

data ItemArray { offset: u32, count: u32 }

inline fn Reader.array(self, entry: Int, field: Int) -> ItemArray fails ReadError {
  (kind, at) = @locate(entry, field)
  if kind != :string_list { fail :wrong_kind }
  sound_array(@buffer, at, @count * @layout.record_size) else fail :damaged_list
}

// The array of the field at `at`, or none if it's damaged. The records end at `front`.
inline fn sound_array(buffer: [u8], at: Int, front: Int) -> ItemArray? {
  (offset, count) = (buffer.load_le32(at), buffer.load_le32(at + 4))
  is_sound = if count == 0 {
    offset == 0
  } else {
    offset % 4 == 0 and front <= offset <= buffer.size - 8 * Int(count)
  }

  if is_sound { ItemArray { offset, count } } else { none }
}

fn Reader.follow(self, offset: u32, size: u32) -> Value fails ReadError {
  if offset == 0 and size == 0 { return :absent }
  end = Int(offset) + size
  if offset < @count * @layout.record_size or @buffer.get(end) != 0 { fail :damaged_string }
  :string(@buffer[offset..end])
}

// The buffer has this value in that field, by the format's rules.
internal spec fn Reader.shows(self, entry: Int, field: Int, value: Value) -> Bool {
  0 <= entry < @count
    and @layout.fields.get(field) is some(place)
    and place.kind == value.kind()
    and has_value(
      @buffer,
      entry * @layout.record_size + place.offset,
      value,
      @count * @layout.record_size,
      @buffer.size,
    )
}

// The sound arrays of these records take no more than all the bytes after the records.
internal spec fn has_room_for_items(layout: Layout, buffer: [u8], count: Int) -> Bool {
  front = count * layout.record_size
  8 * total_items(layout, buffer, front, count) <= buffer.size - front
}

// How many items are in the sound arrays of the first `count` records, if all the records end at
// `front`. An array counts once for each field that points at it.
internal spec fn total_items(layout: Layout, buffer: [u8], front: Int, count: Int) -> Int {
  if count <= 0 { return 0 }
  total_items(layout, buffer, front, count - 1)
    + record_items(layout, buffer, front, count - 1, layout.fields.size)
}

// The same, of one record's first `field_count` fields.
internal spec fn record_items(
  layout: Layout,
  buffer: [u8],
  front: Int,
  entry: Int,
  field_count: Int,
) -> Int {
  claim result >= 0

  if not (0 < field_count <= layout.fields.size) { return 0 }
  field = layout.fields[field_count - 1]
  at = entry * layout.record_size + field.offset
  (offset, count) = (word(buffer, at), word(buffer, at + 4))
  is_sound = offset % 4 == 0 and front <= offset <= buffer.size - 8 * count
  record_items(layout, buffer, front, entry, field_count - 1)
    + if field.kind == :string_list and is_sound { count } else { 0 }
}
