// What a packer's entries say about its buffer, and the lemmas that each step keeps that true.
part of packer

// Sizes.

spec fn Packer.pieces_with(self, values: [Value], count: Int) -> [Piece] {
  all_pieces(@entries)
    + entry_pieces(if 0 <= count <= values.size { values[..count] } else { values })
}

// Where the back will be if this entry is added.
spec fn Packer.back_with(self, values: [Value]) -> Int {
  back_of(all_pieces(@entries) + entry_pieces(values), @strings.end)
}

proof fn Packer.sizes_entry(self, layout: Layout, values: [Value]) {
  spec packed = all_pieces(@entries)
  spec back = back_of(packed, @strings.end)

  require @front == @count * layout.record_size

  claim back - entry_pieces(values).sum(pieces.most_size) <= @back_with(values) <= back
  claim (@front + layout.record_size <= @back_with(values))
    == (reply_size(layout, @entries + [values]) <= @strings.end)

  pieces.takes_at_most(packed, entry_pieces(values), @strings.end)
  pieces.back_falls(packed, packed + entry_pieces(values), @strings.end)
  pieces.fits_exactly(layout, @entries + [values], @strings.end)
}

// Between entries.

// The field at `at` ends by `limit`, and will have this value once the pool is finished.
spec fn awaits<n>(pool: StringPool<n>, buffer: [u8], at: Int, value: Value, limit: Int) -> Bool {
  opaque

  end = at + value.kind().size
  0 <= at and end <= limit and match value {
    :string(string) => any slot in pool.slots {
      slot.at == at and slot.first >= 0 and slot.string == string
    }
    :string_list(items) if items.size() > 0 => any slot in pool.slots {
      slot.place.list_at == at and has_list(pool.slots, slot.place, items, items.size())
    }
    :absent | :string_list(_) => any slot in pool.slots {
      slot.at == at and slot.first < 0 and slot.place.item_count == 0
    }
    else => has_value(buffer, at, value, 0, 0)
      and every slot in pool.slots { slot.at + 8 <= at or end <= slot.at }
  }
}

// There are slots for the list whose field has this place, and for the first `count` of its items.
spec fn has_list(slots: [Slot], place: Place, items: Items, count: Int) -> Bool {
  place.item == -1
    and place.item_count == items.size()
    and (any slot in slots { slot.place == place and slot.at == place.list_at })
    and every item in 0..items.size() {
      item >= count or has_item(slots, place, item, items.at(item))
    }
}

spec fn has_item(slots: [Slot], list: Place, item: Int, string: [u8]) -> Bool {
  any slot in slots {
    slot.place == Place { ..list, item } and slot.string == string
  }
}

spec fn awaits_all<n>(
  pool: StringPool<n>,
  layout: Layout,
  buffer: [u8],
  entries: [[Value]],
  limit: Int,
) -> Bool {
  every entry, values in entries {
    layout.matches(values) and every i, field in layout.fields {
      awaits(pool, buffer, entry * layout.record_size + field.offset, values[i], limit)
    }
  }
}

// The pool has these arrays and one copy of each of these strings, and nothing else.
spec fn stores_just<n>(pool: StringPool<n>, packed: [Piece]) -> Bool {
  pool.back == back_of(packed, pool.end)
    and every string: List<u8> { pool.holds(string) == packed.has(:string(string)) }
}

// The records, the buckets and the strings are in that order, and no entry has been damaged.
internal spec fn Packer.is_sound(self, layout: Layout, buffer: [u8]) -> Bool {
  @front == @count * layout.record_size
    and @front <= @strings.back <= @strings.end <= buffer.size
    and @strings.buckets.lie_within(@front, @strings.back)
    and @strings.has_fields(@count * layout.string_fields.size)
    and end_by(@strings.slots, @front)
    and @strings.is_sound(layout, buffer)
    and stores_just(@strings, all_pieces(@entries))
    and awaits_all(@strings, layout, buffer, @entries, @front)
}

// Every field that ended by `limit` still awaits its value.
spec fn keeps_fields<n>(
  pool: StringPool<n>,
  buffer: [u8],
  earlier: StringPool<n>,
  before: [u8],
  limit: Int,
  new_limit: Int,
) -> Bool {
  limit <= new_limit
    and earlier.slots.is_prefix_of(pool.slots)
    and (every number, slot in pool.slots { number < earlier.slots.size or limit <= slot.at })
    and buffer.size == before.size
    and every at in 0..buffer.size {
      at >= limit or owns(earlier.slots, at) or buffer[at] == before[at]
    }
}

proof fn still_awaits<n>(
  pool: StringPool<n>,
  buffer: [u8],
  earlier: StringPool<n>,
  before: [u8],
  limit: Int,
  new_limit: Int,
  at: Int,
  value: Value,
) {
  require keeps_fields(pool, buffer, earlier, before, limit, new_limit),
    awaits(earlier, before, at, value, limit)
  claim awaits(pool, buffer, at, value, new_limit)
}

proof fn still_awaits_all<n>(
  pool: StringPool<n>,
  buffer: [u8],
  earlier: StringPool<n>,
  before: [u8],
  limit: Int,
  new_limit: Int,
  layout: Layout,
  entries: [[Value]],
) {
  require keeps_fields(pool, buffer, earlier, before, limit, new_limit),
    awaits_all(earlier, layout, before, entries, limit)
  claim awaits_all(pool, layout, buffer, entries, new_limit)

  prove every entry, values in entries {
    every i, field in layout.fields {
      awaits(pool, buffer, entry * layout.record_size + field.offset, values[i], new_limit)
    }
  } by {
    still_awaits(
      pool,
      buffer,
      earlier,
      before,
      limit,
      new_limit,
      entry * layout.record_size + field.offset,
      values[i],
    )
  }
}

proof fn Packer.survives_prepare(
  self,
  layout: Layout,
  buffer: [u8],
  earlier: Packer<n>,
  before: [u8],
) {
  require earlier.is_sound(layout, before), @strings.is_sound(layout, buffer)
  require @front == earlier.front,
    @entries == earlier.entries,
    @strings.slots == earlier.strings.slots
  require @strings.back == earlier.strings.back, @strings.end == earlier.strings.end
  require @strings.buckets.lie_within(@front, @strings.back)
  require keeps_fields(@strings, buffer, earlier.strings, before, @front, @front)
  claim @is_sound(layout, buffer)

  still_awaits_all(@strings, buffer, earlier.strings, before, @front, @front, layout, @entries)
}

// The bytes that aren't in use.

spec fn is_spare<n>(pool: StringPool<n>, front: Int, at: Int) -> Bool {
  front <= at and not (pool.back <= at < pool.end) and not pool.buckets.cover(at)
}

// Each spare byte is as it was, or is one that the buckets have given back.
internal spec fn Packer.has_spared(self, buffer: [u8], earlier: Packer<n>, before: [u8]) -> Bool {
  buffer.size == before.size
    and @front >= earlier.front
    and @strings.back <= earlier.strings.back
    and every at in 0..buffer.size {
      if is_spare(@strings, @front, at) {
        buffer[at] == if earlier.strings.buckets.cover(at) { 0 } else { before[at] }
      }
    }
}

internal spec fn Packer.is_tidy(self, buffer: [u8], original: [u8]) -> Bool {
  opaque

  buffer.size == original.size and every at in 0..buffer.size {
    if is_spare(@strings, @front, at) {
      buffer[at] == original[at]
        or (buffer[at] == 0 and at < @strings.end and @strings.end > max_unborrowed_size)
    }
  }
}

// Writing a record.

// Nothing is in the way of this entry's record and new strings.
spec fn Packer.leaves_room(self, layout: Layout, pool: StringPool<n>, values: [Value]) -> Bool {
  last_back = @back_with(values)
  layout.matches(values)
    and pool.end == @strings.end
    and @front == @count * layout.record_size
    and @front + layout.record_size <= last_back
    and pool.buckets.lie_within(@front + layout.record_size, last_back)
}

spec fn Packer.has_room(self, layout: Layout, buffer: [u8], values: [Value]) -> Bool {
  @is_sound(layout, buffer) and @leaves_room(layout, @strings, values)
}

// This packer has since written `done` of the values, and its pool has become `pool`.
spec fn Packer.is_writing(
  self,
  layout: Layout,
  buffer: [u8],
  pool: StringPool<n>,
  values: [Value],
  done: Int,
) -> Bool {
  opaque

  limit = @front + layout.end_of_fields(done)
  0 <= done <= values.size
    and @leaves_room(layout, pool, values)
    and pool.has_fields(@count * layout.string_fields.size + layout.strings_among(done))
    and end_by(pool.slots, limit)
    and pool.is_sound(layout, buffer)
    and stores_just(pool, @pieces_with(values, done))
    and awaits_all(pool, layout, buffer, @entries, limit)
    and every i in 0..done {
      awaits(pool, buffer, @front + layout.fields[i].offset, values[i], limit)
    }
}

spec fn can_write<n>(
  pool: StringPool<n>,
  layout: Layout,
  buffer: [u8],
  at: Int,
  value: Value,
  packed: [Piece],
) -> Bool {
  end = at + value.kind().size
  last_back = back_of(packed + value_pieces(value), pool.end)
  field = pool.next_place().field
  pool.is_sound(layout, buffer)
    and stores_just(pool, packed)
    and pool.has_fields(field)
    and end_by(pool.slots, at)
    and 0 <= at
    and end <= last_back <= pool.back
    and pool.buckets.lie_within(end, last_back)
    and if value.kind().has_strings() {
      not layout.string_fields.is_empty()
        and at == layout.string_position(field)
        and layout.string_is_list(field) == (value is :string_list(_))
    }
}

// Nothing was written outside the field in `at..end`, the buckets and what's new at the back.
spec fn has_grown<n>(
  pool: StringPool<n>,
  buffer: [u8],
  earlier: StringPool<n>,
  before: [u8],
  at: Int,
  end: Int,
) -> Bool {
  pool.end == earlier.end
    and pool.back <= earlier.back
    and pool.buckets.count == earlier.buckets.count
    and pool.buckets.start == earlier.buckets.start
    and earlier.slots.is_prefix_of(pool.slots)
    and (every number, slot in pool.slots { number < earlier.slots.size or at <= slot.at })
    and end_by(pool.slots, end)
    and buffer.size == before.size
    and every other in 0..buffer.size {
      at <= other < end
        or pool.back <= other < earlier.back
        or pool.buckets.cover(other)
        or buffer[other] == before[other]
    }
}

spec fn has_written<n>(
  pool: StringPool<n>,
  buffer: [u8],
  earlier: StringPool<n>,
  before: [u8],
  at: Int,
  value: Value,
) -> Bool {
  end = at + value.kind().size
  has_grown(pool, buffer, earlier, before, at, end)
    and awaits(pool, buffer, at, value, end)
    and pool.has_fields(earlier.next_place().field + if value.kind().has_strings() { 1 } else { 0 })
}

proof fn starts_list<n>(
  pool: StringPool<n>,
  layout: Layout,
  buffer: [u8],
  at: Int,
  items: Items,
  packed: [Piece],
) {
  spec list = Value.string_list(items)

  require can_write(pool, layout, buffer, at, list, packed), items.size() > 0

  claim pool.has_room(layout, at, pool.back % 4 + 8 * items.size())
  claim first_pieces(list, 0) == [Piece.array(items.size())]

  pieces.items_come_first(list, 0, items.size())
  pieces.back_falls(packed + first_pieces(list, 0), packed + value_pieces(list), pool.end)
}

proof fn starts_item<n>(pool: StringPool<n>, items: Items, item: Int, packed: [Piece]) {
  spec list = Value.string_list(items)
  spec done = packed + first_pieces(list, item)

  require stores_just(pool, done), 0 <= item < items.size()

  spec piece = Piece.string(items.at(item))
  claim packed + first_pieces(list, item + 1) == done + [piece]
  claim back_of(packed + value_pieces(list), pool.end) <= pool.back - room_for(pool, piece)

  pieces.items_come_first(list, item + 1, items.size())
  pieces.back_falls(packed + first_pieces(list, item + 1), packed + value_pieces(list), pool.end)
}

proof fn ends_item(slots: [Slot], earlier: [Slot], place: Place, items: Items, item: Int) {
  require has_list(earlier, place, items, item), 0 <= item < items.size()
  require slots.last() is some(slot)
    and slots == earlier + [slot]
    and slot.place == Place { ..place, item }
    and slot.string == items.at(item)
  claim has_list(slots, place, items, item + 1)
}

proof fn Packer.starts_record(self, layout: Layout, buffer: [u8], before: [u8], values: [Value]) {
  require @has_room(layout, before, values),
    same_outside(buffer, before, @front, @front + layout.record_size)
  claim @is_writing(layout, buffer, @strings, values, 0)

  @sizes_entry(layout, values)
  @strings.survives_write(layout, buffer, before, @front, @front + layout.record_size)
  still_awaits_all(@strings, buffer, @strings, before, @front, @front, layout, @entries)
}

proof fn Packer.one_more_value(self, values: [Value], i: Int) {
  require 0 <= i < values.size

  spec (before, after) = (@pieces_with(values, i), @pieces_with(values, i + 1))
  claim after == before + value_pieces(values[i])
  claim @back_with(values) <= back_of(after, @strings.end) <= back_of(before, @strings.end)

  pieces.fields_come_first(values, i + 1)
  pieces.back_falls(before, after, @strings.end)
  pieces.back_falls(after, all_pieces(@entries) + entry_pieces(values), @strings.end)
}

proof fn Packer.starts_field(
  self,
  layout: Layout,
  buffer: [u8],
  pool: StringPool<n>,
  values: [Value],
  i: Int,
) {
  require @is_writing(layout, buffer, pool, values, i), 0 <= i < layout.fields.size, i < values.size
  claim can_write(
    pool,
    layout,
    buffer,
    @front + layout.fields[i].offset,
    values[i],
    @pieces_with(values, i),
  )

  unfold @is_writing(layout, buffer, pool, values, i)
  @one_more_value(values, i)
  layout.one_more_field(i)
}

spec fn room_for<n>(pool: StringPool<n>, piece: Piece) -> Int {
  match piece {
    :string(string) => if pool.holds(string) { 0 } else { string.size + 1 }
    :array(count) => if count == 0 { 0 } else { pool.back % 4 + 8 * count }
  }
}

proof fn stores_one_more<n>(
  pool: StringPool<n>,
  earlier: StringPool<n>,
  packed: [Piece],
  piece: Piece,
) {
  require stores_just(earlier, packed), pool.end == earlier.end
  require pool.back == earlier.back - room_for(earlier, piece)
  require pool.slots.last() is some(slot)
    and pool.slots == earlier.slots + [slot]
    and if piece is :string(string) {
      slot.first >= 0 and slot.string == string and string.size <= 1 << 48
    } else {
      slot.first < 0
    }

  claim stores_just(pool, packed + [piece])
}

proof fn Packer.ends_field(
  self,
  layout: Layout,
  buffer: [u8],
  pool: StringPool<n>,
  values: [Value],
  i: Int,
  earlier: StringPool<n>,
  before: [u8],
) {
  require @is_writing(layout, before, earlier, values, i),
    0 <= i < layout.fields.size,
    i < values.size
  require has_written(pool, buffer, earlier, before, @front + layout.fields[i].offset, values[i])
  require pool.is_sound(layout, buffer),
    stores_just(pool, @pieces_with(values, i) + value_pieces(values[i]))
  claim @is_writing(layout, buffer, pool, values, i + 1)

  @one_more_value(values, i)
  layout.one_more_field(i)
  (limit, new_limit) = (@front + layout.end_of_fields(i), @front + layout.end_of_fields(i + 1))
  still_awaits_all(pool, buffer, earlier, before, limit, new_limit, layout, @entries)
  prove every j in 0..i {
    awaits(pool, buffer, @front + layout.fields[j].offset, values[j], new_limit)
  } by {
    still_awaits(
      pool,
      buffer,
      earlier,
      before,
      limit,
      new_limit,
      @front + layout.fields[j].offset,
      values[j],
    )
  }
}

proof fn Packer.ends_record(
  self,
  layout: Layout,
  buffer: [u8],
  earlier: Packer<n>,
  values: [Value],
) {
  require earlier.is_writing(layout, buffer, @strings, values, layout.fields.size)
  require @entries == earlier.entries + [values], @front == earlier.front + layout.record_size
  claim @is_sound(layout, buffer)

  limit = earlier.front + layout.end_of_fields(layout.fields.size)
  still_awaits_all(@strings, buffer, @strings, buffer, limit, @front, layout, @entries)
}

// Finishing.

spec fn Packer.has_finished(self, buffer: [u8], before: [u8]) -> Bool {
  are_final(@strings.slots, buffer, @strings.slots.size)
    and keeps_fields(@strings, buffer, @strings, before, @front, @front)
    and @strings.keeps_strings(buffer, before)
}

proof fn Packer.finishes_field(
  self,
  layout: Layout,
  buffer: [u8],
  before: [u8],
  at: Int,
  value: Value,
) {
  require @is_sound(layout, before),
    @has_finished(buffer, before),
    awaits(@strings, before, at, value, @front)
  claim has_value(buffer, at, value, @strings.back, @strings.end)

  prove every number, slot in @strings.slots {
    if slot.first >= 0 {
      format.has_string(buffer, slot.offset, slot.string, @strings.back, @strings.end)
    }
  } by {
    @strings.has_string_of(layout, buffer, before, number)
  }
}

proof fn Packer.finishes(self, layout: Layout, buffer: [u8], before: [u8]) {
  require @is_sound(layout, before), @has_finished(buffer, before)
  claim has_entries(buffer, layout, @entries, @strings.back, @strings.end)

  prove every entry, values in @entries {
    every i, field in layout.fields {
      has_value(
        buffer,
        entry * layout.record_size + field.offset,
        values[i],
        @strings.back,
        @strings.end,
      )
    }
  } by {
    @finishes_field(layout, buffer, before, entry * layout.record_size + field.offset, values[i])
  }
}

proof fn Packer.has_slot_for(
  self,
  layout: Layout,
  buffer: [u8],
  before: [u8],
  at: Int,
  value: Value,
  item: Int,
) {
  require @is_sound(layout, before), @has_finished(buffer, before)
  require awaits(@strings, before, at, value, @front), 0 <= item < value.string_count()
  claim any slot in @strings.slots {
    slot.at == format.pair_position(buffer, at, value, item)
      and slot.first >= 0
      and if value is :string_list(_) {
        slot.place.list_at == at and slot.place.item == item
      } else {
        slot.place.item < 0
      }
  }

  @strings.has_items_at_back(layout, before)
  if value is :string_list(items) {
    prove any slot in @strings.slots {
      slot.place.list_at == at
        and slot.place.array == regions.word(buffer, at)
        and has_item(@strings.slots, slot.place, item, items.at(item))
    }
  }
}

proof fn Packer.keeps_array_clear(
  self,
  layout: Layout,
  buffer: [u8],
  before: [u8],
  at: Int,
  value: Value,
  other_at: Int,
  other: Value,
) {
  require @is_sound(layout, before), @has_finished(buffer, before)
  require awaits(@strings, before, at, value, @front),
    awaits(@strings, before, other_at, other, @front)
  claim format.clears_field(buffer, at, value, other_at, other)

  @strings.keeps_apart(layout, before)
  if value is :string_list(_) {
    prove every item in 0..value.string_count() {
      every other_item in 0..other.string_count() {
        format.clears_string(
          buffer,
          format.pair_position(buffer, at, value, item),
          format.pair_position(buffer, other_at, other, other_item),
          at == other_at and item == other_item,
        )
      }
    } by {
      @has_slot_for(layout, buffer, before, at, value, item)
      @has_slot_for(layout, buffer, before, other_at, other, other_item)
    }
  }
}

proof fn Packer.keeps_arrays_clear(self, layout: Layout, buffer: [u8], before: [u8]) {
  require @is_sound(layout, before), @has_finished(buffer, before)
  claim arrays_overlap_nothing(buffer, layout, @entries)

  prove every entry, values in @entries {
    every i, field in layout.fields {
      format.clears_entries(
        buffer,
        entry * layout.record_size + field.offset,
        values[i],
        layout,
        @entries,
      )
    }
  } by {
    @clears_each_field(layout, buffer, before, entry * layout.record_size + field.offset, values[i])
  }
}

proof fn Packer.clears_each_field(
  self,
  layout: Layout,
  buffer: [u8],
  before: [u8],
  at: Int,
  value: Value,
) {
  require @is_sound(layout, before), @has_finished(buffer, before)
  require awaits(@strings, before, at, value, @front)
  claim format.clears_entries(buffer, at, value, layout, @entries)

  prove every entry, values in @entries {
    every i, field in layout.fields {
      format.clears_field(buffer, at, value, entry * layout.record_size + field.offset, values[i])
    }
  } by {
    @keeps_array_clear(
      layout,
      buffer,
      before,
      at,
      value,
      entry * layout.record_size + field.offset,
      values[i],
    )
  }
}
