// Why an entry's `Room` gives its exact size, wherever the back is.
part of sizes

// A `Room` with no limit.
internal spec data Extent { above: Int, below: Int }

internal spec fn Extent.total(self) -> Int { @above + @below }
internal spec fn Room.extent(self) -> Extent { Extent { above: @above, below: @below } }

spec fn Extent.plus(self, piece: Piece, is_new: Bool) -> Extent {
  match piece {
    :array(count) => if count == 0 {
      self
    } else {
      Extent { ..self, below: align_up(@below) + 8 * count }
    }
    :string(_) if not is_new => self
    :string(string) if @below == 0 => Extent { ..self, above: @above + string.size + 1 }
    :string(string) => Extent { ..self, below: @below + string.size + 1 }
  }
}

// What these pieces add to those that are packed already.
internal spec fn added(packed: [Piece], more: [Piece]) -> Extent {
  claim result.above >= 0 and result.below >= 0

  last = more.last() else return Extent { above: 0, below: 0 }
  earlier = more[..more.size - 1]
  added(packed, earlier).plus(last, not packed.has(last) and not earlier.has(last))
}

internal proof fn lowers_back(packed: [Piece], more: [Piece], end: Int) {
  spec extent = added(packed, more)
  spec top = back_of(packed, end) - extent.above

  claim back_of(packed + more, end)
    == if extent.below == 0 { top } else { align_down(top) - extent.below }

  if more.last() is some(last) {
    earlier = more[..more.size - 1]
    lowers_back(packed, earlier, end)
  }
}

proof fn gives_size_alone(layout: Layout, values: [Value]) {
  spec extent = added([], entry_pieces(values))
  spec rest = layout.record_size + extent.below
  spec size = extent.above + if extent.below == 0 { rest } else { align_up(rest) }

  claim reply_size(layout, [values]) == size

  lowers_back([], entry_pieces(values), size)
  lowers_back([], entry_pieces(values), size - 1)
  pieces.fits_exactly(layout, [values], size)
  pieces.fits_exactly(layout, [values], size - 1)
}

proof fn added_rises(packed: [Piece], first: [Piece], more: [Piece]) {
  require first.is_prefix_of(more)
  claim added(packed, first).total() <= added(packed, more).total()

  if first.size < more.size { added_rises(packed, first, more[..more.size - 1]) }
}

proof fn is_part_of_total(packed: [Piece], values: [Value], field: Int, item: Int) {
  require 0 <= field < values.size, 0 <= item <= values[field].string_count()
  claim added(packed, pieces_before(values, field, item)).total()
    <= added(packed, entry_pieces(values)).total()

  pieces.items_come_first(values[field], item, values[field].string_count())

  // The pieces up to this field's end are the first of the whole entry's.
  pieces.fields_come_first(values, field + 1)
  added_rises(packed, pieces_before(values, field, item), entry_pieces(values))
}

proof fn adds_array(packed: [Piece], values: [Value], field: Int) {
  require 0 <= field < values.size

  spec before = added(packed, entry_pieces(values[..field]))
  spec after = added(packed, pieces_before(values, field, 0))
  claim after
    == if values[field] is :string_list(items) {
      before.plus(:array(items.size()), true)
    } else {
      before
    }

  claim after.total() <= added(packed, entry_pieces(values)).total()
  claim pieces_before(values, field, values[field].string_count())
    == entry_pieces(values[..field + 1])

  is_part_of_total(packed, values, field, 0)
}

proof fn adds_string(packed: [Piece], values: [Value], field: Int, item: Int) {
  require 0 <= field < values.size, 0 <= item < values[field].string_count()

  spec string = values[field].string_at(item)
  spec is_new = not packed.has(:string(string)) and not occurs_before(string, values, field, item)
  spec after = added(packed, pieces_before(values, field, item + 1))
  claim after == added(packed, pieces_before(values, field, item)).plus(:string(string), is_new)
  claim after.total() <= added(packed, entry_pieces(values)).total()

  is_part_of_total(packed, values, field, item + 1)
  pieces.is_an_earlier_piece(string, values, field, item)
}

// It isn't asked about the strings that are packed already.
spec fn is_up_to_date<Finder: RepeatFinder>(
  finder: Finder,
  packed: [Piece],
  values: [Value],
  field: Int,
  item: Int,
) -> Bool {
  every string: List<u8> {
    packed.has(:string(string)) or finder.knows(string, occurs_before(string, values, field, item))
  }
}
