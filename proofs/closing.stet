// What a reply holds while its offsets are being lowered, and the lemmas that each step keeps that
// true.
part of closing

spec fn has_counts(buffer: [u8], layout: Layout, entries: [[Value]]) -> Bool {
  every entry, values in entries {
    layout.matches(values) and every i, field in layout.fields {
      field.kind != :string_list
        or word(buffer, entry * layout.record_size + field.offset + 4) == values[i].string_count()
    }
  }
}

// One field's bytes.

spec fn has_offset(reply: [u8], at: Int, kind: Kind) -> Bool {
  kind.has_strings() and word(reply, at) != 0
}

spec fn array_size(reply: [u8], at: Int, kind: Kind) -> Int {
  if kind == :string_list { word(reply, at + 4) } else { 0 }
}

spec fn can_lower(reply: [u8], at: Int, kind: Kind, shift: Int) -> Bool {
  (array, count) = (word(reply, at) - shift, array_size(reply, at, kind))
  not has_offset(reply, at, kind)
    or (at + 8 <= array
      and array + 8 * count <= reply.size
      and every item in 0..count { word(reply, array + 8 * item) >= shift })
}

spec fn has_lowered(reply: [u8], earlier: [u8], at: Int, kind: Kind, shift: Int) -> Bool {
  if not has_offset(earlier, at, kind) { return reply == earlier }
  has_lowered_items(reply, earlier, at, shift, array_size(earlier, at, kind))
}

// The field's offset and those of its first `count` items are lower, and nothing else has changed.
spec fn has_lowered_items(reply: [u8], earlier: [u8], at: Int, shift: Int, count: Int) -> Bool {
  array = word(earlier, at) - shift
  reply.size == earlier.size
    and word(reply, at) == array
    and (every item in 0..count {
      word(reply, array + 8 * item) == word(earlier, array + 8 * item) - shift
    })
    and every other in 0..reply.size {
      at <= other < at + 4 or is_in_an_offset(other, array, count) or reply[other] == earlier[other]
    }
}

spec fn is_in_an_offset(at: Int, array: Int, count: Int) -> Bool {
  any item in 0..count { array + 8 * item <= at < array + 8 * item + 4 }
}

// One field's value.

// The buffer `before` had these entries, and its block in `back..end` moves down by `shift`.
spec data Move { before: List<u8>, entries: List<List<Value>>, back: Int, end: Int, shift: Int }

// The field at `at` had this value, and its strings and array can make the move.
spec fn Move.takes(self, at: Int, value: Value) -> Bool {
  has_value(@before, at, value, @back, @end)
    and 0 <= @shift
    and at + value.kind().size <= @back - @shift
    and @back <= @end <= @before.size
    and if is_array(value) { @shift % 4 == 0 }
}

// The field's strings and array have moved, and its offsets have been lowered by `lowered`.
spec fn Move.carries(self, reply: [u8], at: Int, value: Value, lowered: Int) -> Bool {
  opaque

  reply.size == @end - @shift and match value {
    :string(string) => @carries_string(reply, at, at, string, lowered)
    :string_list(items) if items.size() > 0 => word(reply, at) == word(@before, at) - lowered
      and word(reply, at + 4) == items.size()
      and every item in 0..items.size() {
        pair = word(@before, at) + 8 * item
        @carries_string(reply, pair - @shift, pair, items.at(item), lowered)
      }
    else => has_value(reply, at, value, 0, 0)
  }
}

spec fn Move.carries_string(
  self,
  reply: [u8],
  pair: Int,
  old_pair: Int,
  string: [u8],
  lowered: Int,
) -> Bool {
  offset = word(@before, old_pair)
  word(reply, pair) == offset - lowered
    and word(reply, pair + 4) == string.size
    and format.has_string(reply, offset - @shift, string, @back - @shift, @end - @shift)
}

// The block has moved, and the records up to `front` are as they were.
spec fn Move.has_copied(self, reply: [u8], front: Int) -> Bool {
  0 <= @shift
    and 0 <= front <= @back - @shift
    and @back <= @end <= @before.size
    and reply.size == @end - @shift
    and (every at in 0..front { reply[at] == @before[at] })
    and every at in @back - @shift..reply.size { reply[at] == @before[at + @shift] }
}

proof fn Move.copies_field(self, reply: [u8], front: Int, at: Int, value: Value) {
  require @has_copied(reply, front), @takes(at, value), at + value.kind().size <= front
  claim @carries(reply, at, value, 0)
}

proof fn Move.can_lower_field(self, reply: [u8], at: Int, value: Value) {
  require @takes(at, value), @carries(reply, at, value, 0)
  claim can_lower(reply, at, value.kind(), @shift)
}

// Only the offsets of the field at `at`, which had this value, may have changed.
spec fn Move.changes_only(self, reply: [u8], earlier: [u8], at: Int, value: Value) -> Bool {
  reply.size == earlier.size and every other in 0..reply.size {
    (at <= other < at + 4 and value.kind().has_strings())
      or (value is :string_list(items)
        and is_in_an_offset(other, word(@before, at) - @shift, items.size()))
      or reply[other] == earlier[other]
  }
}

proof fn Move.lowers_only(self, reply: [u8], earlier: [u8], at: Int, value: Value) {
  require @takes(at, value), @carries(earlier, at, value, 0)
  require has_lowered(reply, earlier, at, value.kind(), @shift)
  claim @changes_only(reply, earlier, at, value)
}

// The bytes in `from..to` aren't in the way of that field's offsets.
spec fn Move.misses(self, at: Int, value: Value, from: Int, to: Int) -> Bool {
  (to <= at or at + min(value.kind().size, 4) <= from)
    and if value is :string_list(items) {
      every item in 0..items.size() {
        pair = word(@before, at) - @shift + 8 * item
        to <= pair or pair + 4 <= from
      }
    }
}

proof fn Move.keeps_word(self, reply: [u8], earlier: [u8], at: Int, value: Value, other: Int) {
  require @changes_only(reply, earlier, at, value), @misses(at, value, other, other + 4)
  claim word(reply, other) == word(earlier, other)
}

proof fn Move.keeps_string(
  self,
  reply: [u8],
  earlier: [u8],
  at: Int,
  value: Value,
  offset: Int,
  string: [u8],
) {
  require @changes_only(reply, earlier, at, value),
    @misses(at, value, offset, offset + string.size + 1)
  require format.has_string(earlier, offset, string, @back - @shift, @end - @shift)
  claim format.has_string(reply, offset, string, @back - @shift, @end - @shift)
}

proof fn Move.lowers_field(self, reply: [u8], earlier: [u8], at: Int, value: Value) {
  require @takes(at, value), @carries(earlier, at, value, 0)
  require has_lowered(reply, earlier, at, value.kind(), @shift)
  require format.clears_field(@before, at, value, at, value)
  claim @carries(reply, at, value, @shift)

  @lowers_only(reply, earlier, at, value)

  if value is :string_list(items) {
    array = word(@before, at)
    prove every item in 0..items.size() {
      @carries_string(reply, array + 8 * item - @shift, array + 8 * item, items.at(item), @shift)
    } by {
      @misses_string(at, value, at, value, item)
      offset = word(@before, array + 8 * item) - @shift
      @keeps_string(reply, earlier, at, value, offset, items.at(item))
    }
  }
}

proof fn Move.misses_string(self, at: Int, value: Value, other_at: Int, other: Value, item: Int) {
  require @takes(at, value), @takes(other_at, other), 0 <= item < other.string_count()
  require format.clears_field(@before, at, value, other_at, other)

  spec pair = format.pair_position(@before, other_at, other, item)
  spec offset = word(@before, pair) - @shift
  claim @misses(at, value, offset, offset + other.string_at(item).size + 1)
  claim if other is :string_list(_) and at != other_at {
    @misses(at, value, pair - @shift, pair - @shift + 8)
  }
}

proof fn Move.keeps_field(
  self,
  reply: [u8],
  earlier: [u8],
  at: Int,
  value: Value,
  other_at: Int,
  other: Value,
  lowered: Int,
) {
  require @takes(at, value), @takes(other_at, other), @changes_only(reply, earlier, at, value)
  require at + value.kind().size <= other_at or other_at + other.kind().size <= at
  require format.clears_field(@before, at, value, other_at, other)
  require @carries(earlier, other_at, other, lowered)
  claim @carries(reply, other_at, other, lowered)

  if other is :string(string) { @misses_string(at, value, other_at, other, 0) }

  if other is :string_list(items) {
    array = word(@before, other_at)
    prove every item in 0..items.size() {
      @carries_string(reply, array + 8 * item - @shift, array + 8 * item, items.at(item), lowered)
    } by {
      @misses_string(at, value, other_at, other, item)
      @keeps_word(reply, earlier, at, value, array + 8 * item - @shift)
      @keeps_word(reply, earlier, at, value, array + 8 * item - @shift + 4)
      offset = word(@before, array + 8 * item) - @shift
      @keeps_string(reply, earlier, at, value, offset, items.at(item))
    }
  }
}

proof fn Move.delivers_field(self, reply: [u8], at: Int, value: Value) {
  require @takes(at, value), @carries(reply, at, value, @shift)
  claim has_value(reply, at, value, @back - @shift, reply.size)
}

proof fn Move.keeps_clear(self, reply: [u8], at: Int, value: Value, other_at: Int, other: Value) {
  require @takes(at, value), @carries(reply, at, value, @shift)
  require @takes(other_at, other), @carries(reply, other_at, other, @shift)
  require format.clears_field(@before, at, value, other_at, other)
  claim format.clears_field(reply, at, value, other_at, other)
}

// All of the fields.

spec fn Move.is_sound(self, layout: Layout) -> Bool {
  has_entries(@before, layout, @entries, @back, @end)
    and arrays_overlap_nothing(@before, layout, @entries)
    and 0 <= @shift
    and @entries.size * layout.record_size <= @back - @shift
    and if have_an_array(@entries) { @shift % 4 == 0 }
}

spec fn position(layout: Layout, entry: Int, i: Int) -> Int {
  field = layout.fields.get(i) else return 0
  entry * layout.record_size + field.offset
}

// What field `i` of this entry has been lowered by, once `done` of that record's fields have been.
spec fn Move.lowered(self, entry: Int, i: Int, record: Int, done: Int) -> Int {
  if entry < record or (entry == record and i < done) { @shift } else { 0 }
}

// The offsets have been lowered in the records before this one, and in `done` of its fields.
spec fn Move.is_at(self, layout: Layout, reply: [u8], record: Int, done: Int) -> Bool {
  opaque

  @is_sound(layout) and reply.size == @end - @shift and every entry, values in @entries {
    every i, value in values {
      @carries(reply, position(layout, entry, i), value, @lowered(entry, i, record, done))
    }
  }
}

// Nothing has changed between the records and the block.
spec fn Move.spares_gap(self, layout: Layout, reply: [u8], earlier: [u8]) -> Bool {
  regions.same_within(reply, earlier, @entries.size * layout.record_size, @back - @shift)
}

spec fn Move.has_field(self, entry: Int, i: Int) -> Bool {
  0 <= entry < @entries.size and 0 <= i < @entries[entry].size
}

proof fn Move.takes_field(self, layout: Layout, entry: Int, i: Int) {
  require @is_sound(layout), @has_field(entry, i)

  spec (at, value) = (position(layout, entry, i), @entries[entry][i])
  claim i < layout.fields.size and value.kind() == layout.fields[i].kind
  claim @takes(at, value) and at + value.kind().size <= @entries.size * layout.record_size
}

proof fn Move.were_clear(self, layout: Layout, entry: Int, i: Int, other: Int, j: Int) {
  require @is_sound(layout), @has_field(entry, i), @has_field(other, j)

  spec (at, value) = (position(layout, entry, i), @entries[entry][i])
  claim format.clears_field(@before, at, value, position(layout, other, j), @entries[other][j])

  prove format.clears_entries(@before, at, value, layout, @entries)
}

proof fn Move.starts(self, layout: Layout, reply: [u8]) {
  require @is_sound(layout), @has_copied(reply, @entries.size * layout.record_size)
  claim @is_at(layout, reply, 0, 0)

  prove every entry, values in @entries {
    every i, value in values { @carries(reply, position(layout, entry, i), value, 0) }
  } by {
    @copies_field(reply, @entries.size * layout.record_size, position(layout, entry, i), value)
  }
}

proof fn Move.reaches_field(self, layout: Layout, reply: [u8], record: Int, i: Int) {
  require @is_at(layout, reply, record, i), 0 <= record < @entries.size, 0 <= i < layout.fields.size
  claim @is_sound(layout) and @has_field(record, i)
  claim can_lower(reply, position(layout, record, i), layout.fields[i].kind, @shift)

  @can_lower_field(reply, position(layout, record, i), @entries[record][i])
}

proof fn Move.passes_field(self, layout: Layout, reply: [u8], earlier: [u8], record: Int, i: Int) {
  require @is_at(layout, earlier, record, i), @has_field(record, i), i < layout.fields.size
  require has_lowered(reply, earlier, position(layout, record, i), layout.fields[i].kind, @shift)
  claim @is_at(layout, reply, record, i + 1) and @spares_gap(layout, reply, earlier)

  (at, value) = (position(layout, record, i), @entries[record][i])
  @takes_field(layout, record, i)
  @lowers_only(reply, earlier, at, value)

  // The field's array is clear of its own strings, so lowering its items leaves those alone.
  @were_clear(layout, record, i, record, i)
  @lowers_field(reply, earlier, at, value)
  prove every entry, values in @entries {
    every j, other in values {
      @carries(reply, position(layout, entry, j), other, @lowered(entry, j, record, i + 1))
    }
  } by {
    if entry != record or j != i {
      lowered = @lowered(entry, j, record, i)
      @keeps_field(reply, earlier, at, value, position(layout, entry, j), other, lowered)
    }
  }
}

proof fn Move.has_carried(self, layout: Layout, reply: [u8], entry: Int, i: Int) {
  require @is_at(layout, reply, @entries.size, 0), @has_field(entry, i)

  spec (at, value) = (position(layout, entry, i), @entries[entry][i])
  claim @is_sound(layout) and @takes(at, value) and @carries(reply, at, value, @shift)
}

proof fn Move.clears_each_field(self, layout: Layout, reply: [u8], record: Int, i: Int) {
  require @is_at(layout, reply, @entries.size, 0), @has_field(record, i)

  spec (at, value) = (position(layout, record, i), @entries[record][i])
  claim format.clears_entries(reply, at, value, layout, @entries)

  @has_carried(layout, reply, record, i)
  prove every entry, values in @entries {
    every j, field in layout.fields {
      format.clears_field(reply, at, value, entry * layout.record_size + field.offset, values[j])
    }
  } by {
    @keeps_clear(reply, at, value, position(layout, entry, j), values[j])
  }
}

proof fn Move.ends(self, layout: Layout, reply: [u8]) {
  require @is_sound(layout), @is_at(layout, reply, @entries.size, 0), reply.size == @end - @shift
  claim has_entries(reply, layout, @entries, @back - @shift, reply.size)
  claim arrays_overlap_nothing(reply, layout, @entries)

  prove every entry, values in @entries {
    every i, field in layout.fields {
      at = entry * layout.record_size + field.offset
      has_value(reply, at, values[i], @back - @shift, reply.size)
        and format.clears_entries(reply, at, values[i], layout, @entries)
    }
  } by {
    @delivers_field(reply, position(layout, entry, i), values[i])
    @clears_each_field(layout, reply, entry, i)
  }
}
