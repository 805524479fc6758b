// Lemmas about the room that pieces take.
part of pieces

// Partway through an entry.

internal spec fn pieces_before(values: [Value], field: Int, item: Int) -> [Piece] {
  value = values.get(field) else return []
  entry_pieces(values[..field]) + first_pieces(value, item)
}

internal proof fn one_more_field(values: [Value], field: Int) {
  require 0 <= field < values.size
  claim entry_pieces(values[..field + 1])
    == entry_pieces(values[..field]) + value_pieces(values[field])
}

internal proof fn items_come_first(value: Value, count: Int, later: Int) {
  require 0 <= count <= later <= value.string_count()
  claim first_pieces(value, count).is_prefix_of(first_pieces(value, later))

  if count < later { items_come_first(value, count, later - 1) }
}

internal proof fn fields_come_first(values: [Value], count: Int) {
  require 0 <= count <= values.size
  decreases values.size - count
  claim entry_pieces(values[..count]).is_prefix_of(entry_pieces(values))

  if count < values.size { fields_come_first(values, count + 1) }
}

// Whether it's one of a value's first `count` strings.
internal spec fn occurs_in(string: [u8], value: Value, count: Int) -> Bool {
  any item in 0..value.string_count() { item < count and value.string_at(item) == string }
}

internal spec fn occurs_before(string: [u8], values: [Value], field: Int, item: Int) -> Bool {
  opaque

  claim if field == 0 and item == 0 { not result }

  any i, value in values {
    i <= field and occurs_in(string, value, if i == field { item } else { value.string_count() })
  }
}

internal proof fn passes_item(values: [Value], field: Int, item: Int) {
  require 0 <= field < values.size, 0 <= item < values[field].string_count()
  claim every string: List<u8> {
    occurs_before(string, values, field, item + 1)
      == (occurs_before(string, values, field, item) or values[field].string_at(item) == string)
  }
}

internal proof fn passes_field(values: [Value], field: Int) {
  require 0 <= field < values.size
  claim every string: List<u8> {
    occurs_before(string, values, field + 1, 0)
      == occurs_before(string, values, field, values[field].string_count())
  }
}

internal proof fn is_an_earlier_piece(string: [u8], values: [Value], field: Int, item: Int) {
  require 0 <= field < values.size, 0 <= item <= values[field].string_count()
  claim pieces_before(values, field, item).has(:string(string))
    == occurs_before(string, values, field, item)

  is_a_piece_of_fields(string, values, field)
}

proof fn is_a_piece_of_value(string: [u8], value: Value, count: Int) {
  require 0 <= count <= value.string_count()
  claim first_pieces(value, count).has(:string(string)) == occurs_in(string, value, count)

  if count > 0 { is_a_piece_of_value(string, value, count - 1) }
}

proof fn is_a_piece_of_fields(string: [u8], values: [Value], count: Int) {
  require 0 <= count <= values.size
  claim entry_pieces(values[..count]).has(:string(string))
    == any i in 0..count { occurs_in(string, values[i], values[i].string_count()) }

  if count > 0 {
    is_a_piece_of_fields(string, values, count - 1)
    is_a_piece_of_value(string, values[count - 1], values[count - 1].string_count())
  }
}

// Bounds.

proof fn end_is_least(pieces: [Piece], front: Int, end: Int) {
  claim (front <= back_of(pieces, end)) == (end >= least_end(pieces, front))

  if pieces.last() is some(last) {
    earlier = pieces[..pieces.size - 1]
    end_is_least(earlier, least_top(earlier, last, front), end)
  }
}

internal proof fn back_falls(first: [Piece], pieces: [Piece], end: Int) {
  require first.is_prefix_of(pieces)
  claim back_of(pieces, end) <= back_of(first, end)

  if first.size < pieces.size { back_falls(first, pieces[..pieces.size - 1], end) }
}

internal spec fn most_size(piece: Piece) -> Int {
  match piece {
    :string(string) => string.size + 1
    :array(count) => if count == 0 { 0 } else { 8 * count + 3 }
  }
}

internal proof fn takes_at_most(packed: [Piece], pieces: [Piece], end: Int) {
  claim back_of(packed + pieces, end) >= back_of(packed, end) - pieces.sum(most_size)

  if pieces.last() is some(last) {
    earlier = pieces[..pieces.size - 1]
    takes_at_most(packed, earlier, end)
  }
}

// The room that these would take if nothing were aligned.
spec fn bare_size(pieces: [Piece]) -> Int {
  last = pieces.last() else return 0
  earlier = pieces[..pieces.size - 1]
  bare_size(earlier) + bare_size_among(earlier, last)
}

spec fn bare_size_among(others: [Piece], piece: Piece) -> Int {
  match piece {
    :string(string) => if others.has(piece) { 0 } else { string.size + 1 }
    :array(count) => 8 * count
  }
}

spec fn array_count(pieces: [Piece]) -> Int { pieces.count(piece => piece is :array(_)) }

proof fn is_nearly_bare(pieces: [Piece], front: Int) {
  claim 0 <= least_end(pieces, front) - front - bare_size(pieces) <= 3 * array_count(pieces)

  if pieces.last() is some(last) {
    earlier = pieces[..pieces.size - 1]
    is_nearly_bare(earlier, least_top(earlier, last, front))
  }
}

proof fn earlier_pieces_add(earlier: [Piece], pieces: [Piece]) {
  claim bare_size(pieces) <= bare_size(earlier + pieces)

  if not earlier.is_empty() {
    earlier_pieces_add(earlier[1..], pieces)
    one_earlier_piece(earlier[0], earlier[1..] + pieces)
  }
}

proof fn one_earlier_piece(first: Piece, pieces: [Piece]) {
  claim bare_size([first] + pieces) == bare_size(pieces) + bare_size_among(pieces, first)

  if not pieces.is_empty() { one_earlier_piece(first, pieces[..pieces.size - 1]) }
}

proof fn has_one_array(value: Value, count: Int) {
  claim array_count(first_pieces(value, count)) == if value is :string_list(_) { 1 } else { 0 }

  if count > 0 { has_one_array(value, count - 1) }
}

proof fn has_few_arrays(layout: Layout, values: [Value], count: Int) {
  require layout.matches(values), 0 <= count <= values.size
  claim 8 * array_count(entry_pieces(values[..count])) <= layout.end_of_fields(count)

  if count > 0 {
    has_few_arrays(layout, values, count - 1)
    has_one_array(values[count - 1], values[count - 1].string_count())
  }
}

// An entry that fits after others would fit alone, however much it shares with them. Alone, it may
// skip more bytes to align its arrays, but those are fewer than another entry's record has.
internal proof fn fits_alone(layout: Layout, entries: [[Value]], values: [Value]) {
  require layout.matches(values)
  claim reply_size(layout, [values]) <= reply_size(layout, entries + [values])

  if not entries.is_empty() {
    earlier_pieces_add(all_pieces(entries), entry_pieces(values))
    has_few_arrays(layout, values, values.size)
    is_nearly_bare(entry_pieces(values), layout.record_size)
  }
}

internal proof fn reply_size_rises(layout: Layout, entries: [[Value]], count: Int) {
  require 0 <= count <= entries.size
  claim reply_size(layout, entries[..count]) <= reply_size(layout, entries)

  if count < entries.size {
    (earlier, size) = (entries[..entries.size - 1], reply_size(layout, entries))
    reply_size_rises(layout, earlier, count)
    back_falls(all_pieces(earlier), all_pieces(entries), size)
    fits_exactly(layout, entries, size)
    fits_exactly(layout, earlier, size)
  }
}
