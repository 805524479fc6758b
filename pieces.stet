// What a reply stores at its back, and how much room that takes, in words for claims.

part proofs/pieces

import ./layout { Layout, Value }

// An array has this many items.
internal spec type Piece = string(List<u8>) | array(Size)

// A value's array, if it's a list, and then the first `count` of its strings.
internal spec fn first_pieces(value: Value, count: Int) -> [Piece] {
  if 0 < count <= value.string_count() {
    return first_pieces(value, count - 1) + [Piece.string(value.string_at(count - 1))]
  }

  if value is :string_list(items) { [Piece.array(items.size())] } else { [] }
}

internal spec fn value_pieces(value: Value) -> [Piece] { first_pieces(value, value.string_count()) }

internal spec fn entry_pieces(values: [Value]) -> [Piece] {
  last = values.last() else return []
  entry_pieces(values[..values.size - 1]) + value_pieces(last)
}

internal spec fn all_pieces(entries: [[Value]]) -> [Piece] {
  last = entries.last() else return []
  all_pieces(entries[..entries.size - 1]) + entry_pieces(last)
}

// Where the back is once these are stored downward from `end`. A string that's new takes its bytes
// and a zero, and an array that has items goes at the highest multiple of 4 that it can.
internal spec fn back_of(pieces: [Piece], end: Int) -> Int {
  last = pieces.last() else return end
  earlier = pieces[..pieces.size - 1]
  back = back_of(earlier, end)
  match last {
    :string(string) => if earlier.has(last) { back } else { back - string.size - 1 }
    :array(count) => if count == 0 { back } else { align_down(back - 8 * count) }
  }
}

// The size of the smallest buffer that holds all of these entries, as `fits_exactly` shows.
internal spec fn reply_size(layout: Layout, entries: [[Value]]) -> Int {
  least_end(all_pieces(entries), entries.size * layout.record_size)
}

internal proof fn fits_exactly(layout: Layout, entries: [[Value]], size: Int) {
  claim (entries.size * layout.record_size <= back_of(all_pieces(entries), size))
    == (size >= reply_size(layout, entries))

  end_is_least(all_pieces(entries), entries.size * layout.record_size, size)
}

// The lowest end from which these stay at or above `front`.
internal spec fn least_end(pieces: [Piece], front: Int) -> Int {
  last = pieces.last() else return front
  earlier = pieces[..pieces.size - 1]
  least_end(earlier, least_top(earlier, last, front))
}

spec fn least_top(earlier: [Piece], piece: Piece, front: Int) -> Int {
  match piece {
    :string(string) => if earlier.has(piece) { front } else { front + string.size + 1 }
    :array(count) => if count == 0 { front } else { align_up(front) + 8 * count }
  }
}

internal spec fn align_down(position: Int) -> Int { position - position.floor_mod(4) }
internal spec fn align_up(position: Int) -> Int { align_down(position + 3) }
