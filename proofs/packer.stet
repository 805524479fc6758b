// What a packer's entries say about its buffer, and the lemmas that each step keeps that true.
part of packer

// Sizes.

spec fn string_size(value: Value) -> Int {
  if value is :string(string) { string.size + 1 } else { 0 }
}

// The bytes of strings that these values add to those of the values that are packed already.
spec fn added_size(packed: [Value], values: [Value]) -> Int {
  distinct_strings_size(packed + values) - distinct_strings_size(packed)
}

proof fn one_more_value(packed: [Value], values: [Value], i: Int) {
  require 0 <= i < values.size

  spec is_new = not packed.has(values[i]) and not values[..i].has(values[i])
  claim packed + values[..i + 1] == packed + values[..i] + [values[i]]
  claim added_size(packed, values[..i + 1])
    == added_size(packed, values[..i]) + if is_new { string_size(values[i]) } else { 0 }
}

proof fn added_size_rises(packed: [Value], values: [Value], from: Int, to: Int) {
  require 0 <= from <= to <= values.size
  decreases to
  claim added_size(packed, values[..from])
    <= added_size(packed, values[..to])
    <= values[..to].sum(string_size)

  if to > 0 { added_size_rises(packed, values, min(from, to - 1), to - 1) }
}

proof fn one_more_entry(layout: Layout, entries: [[Value]], values: [Value]) {
  spec added = added_size(all_values(entries), values)
  claim all_values(entries + [values]) == all_values(entries) + values
  claim 0 <= added <= values.sum(string_size)
  claim reply_size(layout, entries + [values])
    == reply_size(layout, entries) + layout.record_size + added
}

internal proof fn reply_size_rises(layout: Layout, entries: [[Value]], count: Int) {
  require 0 <= count <= entries.size
  claim reply_size(layout, entries[..count]) <= reply_size(layout, entries)

  if count < entries.size {
    (earlier, last) = (entries[..entries.size - 1], entries[entries.size - 1])
    reply_size_rises(layout, earlier, count)
    one_more_entry(layout, earlier, last)
  }
}

// An entry that fits after others would fit alone, however much it shares with them.
internal proof fn fits_alone(layout: Layout, entries: [[Value]], values: [Value]) {
  claim reply_size(layout, [values]) <= reply_size(layout, entries + [values])

  earlier_values_add(all_values(entries), values)
}

proof fn earlier_values_add(earlier: [Value], values: [Value]) {
  claim distinct_strings_size(values) <= distinct_strings_size(earlier + values)

  if not earlier.is_empty() {
    earlier_values_add(earlier[1..], values)
    one_earlier_value(earlier[0], earlier[1..] + values)
  }
}

proof fn one_earlier_value(first: Value, values: [Value]) {
  claim distinct_strings_size([first] + values)
    == distinct_strings_size(values) + if values.has(first) { 0 } else { string_size(first) }

  if not values.is_empty() { one_earlier_value(first, values[..values.size - 1]) }
}

// Between entries.

// The field at `at` ends by `limit`, and will have this value once the pool is finished.
spec fn awaits<n>(pool: StringPool<n>, buffer: [u8], at: Int, value: Value, limit: Int) -> Bool {
  opaque

  end = at + value.kind().size
  0 <= at and end <= limit and match value {
    :string(string) => any slot in pool.slots {
      slot.at == at and slot.first >= 0 and slot.string == string
    }
    :absent => any slot in pool.slots { slot.at == at and slot.first < 0 }
    else => has_value(buffer, at, value, 0, 0)
      and every slot in pool.slots { slot.at + 8 <= at or end <= slot.at }
  }
}

spec fn awaits_all<n>(
  pool: StringPool<n>,
  layout: Layout,
  buffer: [u8],
  entries: [[Value]],
  limit: Int,
) -> Bool {
  every entry, values in entries {
    layout.matches(values) and every i, field in layout.fields {
      awaits(pool, buffer, entry * layout.record_size + field.offset, values[i], limit)
    }
  }
}

// The pool has one copy of each of these values' strings, and no others.
spec fn stores_just<n>(pool: StringPool<n>, values: [Value]) -> Bool {
  pool.back == pool.end - distinct_strings_size(values) and every value: Value {
    if value is :string(string) { pool.holds(string) == values.has(value) }
  }
}

// The records, the buckets and the strings are in that order, and no entry has been damaged.
internal spec fn Packer.is_sound(self, layout: Layout, buffer: [u8]) -> Bool {
  @front == @count * layout.record_size
    and @front <= @strings.back <= @strings.end <= buffer.size
    and @strings.buckets.lie_within(@front, @strings.back)
    and @strings.slots.size == @count * layout.string_offsets.size
    and end_by(@strings.slots, @front)
    and @strings.is_sound(layout, buffer)
    and stores_just(@strings, all_values(@entries))
    and awaits_all(@strings, layout, buffer, @entries, @front)
}

// Every field that ended by `limit` still awaits its value.
spec fn keeps_fields<n>(
  pool: StringPool<n>,
  buffer: [u8],
  earlier: StringPool<n>,
  before: [u8],
  limit: Int,
  new_limit: Int,
) -> Bool {
  limit <= new_limit
    and earlier.slots.is_prefix_of(pool.slots)
    and (every number, slot in pool.slots { number < earlier.slots.size or limit <= slot.at })
    and buffer.size == before.size
    and every at in 0..buffer.size {
      at >= limit or owns(earlier.slots, at) or buffer[at] == before[at]
    }
}

proof fn still_awaits_all<n>(
  pool: StringPool<n>,
  buffer: [u8],
  earlier: StringPool<n>,
  before: [u8],
  limit: Int,
  new_limit: Int,
  layout: Layout,
  entries: [[Value]],
) {
  require keeps_fields(pool, buffer, earlier, before, limit, new_limit),
    awaits_all(earlier, layout, before, entries, limit)
  claim awaits_all(pool, layout, buffer, entries, new_limit)
}

proof fn Packer.survives_prepare(
  self,
  layout: Layout,
  buffer: [u8],
  earlier: Packer<n>,
  before: [u8],
) {
  require earlier.is_sound(layout, before), @strings.is_sound(layout, buffer)
  require @front == earlier.front,
    @entries == earlier.entries,
    @strings.slots == earlier.strings.slots
  require @strings.back == earlier.strings.back, @strings.end == earlier.strings.end
  require @strings.buckets.lie_within(@front, @strings.back)
  require keeps_fields(@strings, buffer, earlier.strings, before, @front, @front)
  claim @is_sound(layout, buffer)

  still_awaits_all(@strings, buffer, earlier.strings, before, @front, @front, layout, @entries)
}

// The bytes that aren't in use.

spec fn is_spare<n>(pool: StringPool<n>, front: Int, at: Int) -> Bool {
  front <= at and not (pool.back <= at < pool.end) and not pool.buckets.cover(at)
}

// Each spare byte is as it was, or is one that the buckets have given back.
internal spec fn Packer.has_spared(self, buffer: [u8], earlier: Packer<n>, before: [u8]) -> Bool {
  buffer.size == before.size
    and @front >= earlier.front
    and @strings.back <= earlier.strings.back
    and every at in 0..buffer.size {
      if is_spare(@strings, @front, at) {
        buffer[at] == if earlier.strings.buckets.cover(at) { 0 } else { before[at] }
      }
    }
}

internal spec fn Packer.is_tidy(self, buffer: [u8], original: [u8]) -> Bool {
  opaque

  buffer.size == original.size and every at in 0..buffer.size {
    if is_spare(@strings, @front, at) {
      buffer[at] == original[at]
        or (buffer[at] == 0 and at < @strings.end and @strings.end > 128 * 1024)
    }
  }
}

// Writing a record.

// Nothing is in the way of this entry's record and new strings.
spec fn Packer.leaves_room(self, layout: Layout, pool: StringPool<n>, values: [Value]) -> Bool {
  last_back = pool.end - distinct_strings_size(all_values(@entries) + values)
  layout.matches(values)
    and @front == @count * layout.record_size
    and @front + layout.record_size <= last_back
    and pool.buckets.lie_within(@front + layout.record_size, last_back)
}

spec fn Packer.has_room(self, layout: Layout, buffer: [u8], values: [Value]) -> Bool {
  @is_sound(layout, buffer) and @leaves_room(layout, @strings, values)
}

// Where a record's first `count` fields end.
spec fn end_of_fields(layout: Layout, count: Int) -> Int {
  field = layout.fields.get(count - 1) else return 0
  field.offset + field.kind.size
}

// This packer has since written `done` of the values, and its pool has become `pool`.
spec fn Packer.is_writing(
  self,
  layout: Layout,
  buffer: [u8],
  pool: StringPool<n>,
  values: [Value],
  done: Int,
) -> Bool {
  opaque

  limit = @front + end_of_fields(layout, done)
  0 <= done <= values.size
    and @leaves_room(layout, pool, values)
    and pool.slots.size == @count * layout.string_offsets.size + layout.strings_among(done)
    and end_by(pool.slots, limit)
    and pool.is_sound(layout, buffer)
    and stores_just(pool, all_values(@entries) + values[..done])
    and awaits_all(pool, layout, buffer, @entries, limit)
    and every i in 0..done {
      awaits(pool, buffer, @front + layout.fields[i].offset, values[i], limit)
    }
}

spec fn room_for<n>(pool: StringPool<n>, value: Value) -> Int {
  if value is :string(string) and not pool.holds(string) { string.size + 1 } else { 0 }
}

spec fn can_write<n>(
  pool: StringPool<n>,
  layout: Layout,
  buffer: [u8],
  at: Int,
  value: Value,
) -> Bool {
  if value.kind() == :string {
    return pool.is_ready(layout, buffer, at, room_for(pool, value))
  }

  end = at + value.kind().size
  pool.is_sound(layout, buffer)
    and end_by(pool.slots, at)
    and 0 <= at
    and end <= pool.back
    and pool.buckets.lie_within(end, pool.back)
}

spec fn has_written<n>(
  pool: StringPool<n>,
  buffer: [u8],
  earlier: StringPool<n>,
  before: [u8],
  at: Int,
  value: Value,
) -> Bool {
  pool.end == earlier.end
    and pool.back == earlier.back - room_for(earlier, value)
    and pool.buckets.count == earlier.buckets.count
    and pool.buckets.start == earlier.buckets.start
    and if value.kind() == :string {
      pool.has_put(buffer, earlier, before, at)
        and pool.slots.last() is some(slot)
        and if value is :string(string) {
          slot.first >= 0 and slot.string == string
        } else {
          slot.first < 0
        }
    } else {
      pool.slots == earlier.slots
        and has_value(buffer, at, value, 0, 0)
        and same_outside(buffer, before, at, at + value.kind().size)
    }
}

proof fn Packer.starts_record(self, layout: Layout, buffer: [u8], before: [u8], values: [Value]) {
  require @has_room(layout, before, values),
    same_outside(buffer, before, @front, @front + layout.record_size)
  claim @is_writing(layout, buffer, @strings, values, 0)

  one_more_entry(layout, @entries, values)
  @strings.survives_write(layout, buffer, before, @front, @front + layout.record_size)
  still_awaits_all(@strings, buffer, @strings, before, @front, @front, layout, @entries)
}

proof fn Packer.starts_field(
  self,
  layout: Layout,
  buffer: [u8],
  pool: StringPool<n>,
  values: [Value],
  i: Int,
) {
  require @is_writing(layout, buffer, pool, values, i), 0 <= i < layout.fields.size, i < values.size
  claim can_write(pool, layout, buffer, @front + layout.fields[i].offset, values[i])
  claim @front + layout.record_size <= pool.back - room_for(pool, values[i])

  unfold @is_writing(layout, buffer, pool, values, i)
  one_more_value(all_values(@entries), values, i)
  added_size_rises(all_values(@entries), values, i + 1, values.size)
  if values[i].kind() == :string { layout.string_is_at(@count, layout.strings_among(i)) }
}

proof fn stores_one_more<n>(
  pool: StringPool<n>,
  buffer: [u8],
  earlier: StringPool<n>,
  before: [u8],
  at: Int,
  value: Value,
  packed: [Value],
) {
  require has_written(pool, buffer, earlier, before, at, value), stores_just(earlier, packed)
  claim stores_just(pool, packed + [value])
}

proof fn Packer.ends_field(
  self,
  layout: Layout,
  buffer: [u8],
  pool: StringPool<n>,
  values: [Value],
  i: Int,
  earlier: StringPool<n>,
  before: [u8],
) {
  require @is_writing(layout, before, earlier, values, i),
    0 <= i < layout.fields.size,
    i < values.size
  require has_written(pool, buffer, earlier, before, @front + layout.fields[i].offset, values[i])
  require pool.is_sound(layout, buffer)
  claim @is_writing(layout, buffer, pool, values, i + 1)

  at = @front + layout.fields[i].offset
  (limit, new_limit) = (@front + end_of_fields(layout, i), @front + end_of_fields(layout, i + 1))
  prove limit <= at and new_limit == at + values[i].kind().size
  still_awaits_all(pool, buffer, earlier, before, limit, new_limit, layout, @entries)
  prove every j in 0..i {
    awaits(pool, buffer, @front + layout.fields[j].offset, values[j], new_limit)
  }

  stores_one_more(pool, buffer, earlier, before, at, values[i], all_values(@entries) + values[..i])
}

proof fn Packer.ends_record(
  self,
  layout: Layout,
  buffer: [u8],
  earlier: Packer<n>,
  values: [Value],
) {
  require earlier.is_writing(layout, buffer, @strings, values, layout.fields.size)
  require @entries == earlier.entries + [values], @front == earlier.front + layout.record_size
  claim @is_sound(layout, buffer)

  limit = earlier.front + end_of_fields(layout, layout.fields.size)
  unfold earlier.is_writing(layout, buffer, @strings, values, layout.fields.size)
  still_awaits_all(@strings, buffer, @strings, buffer, limit, @front, layout, @entries)
}

// Finishing.

spec fn Packer.has_finished(self, buffer: [u8], before: [u8]) -> Bool {
  are_final(@strings.slots, buffer, @strings.slots.size)
    and keeps_fields(@strings, buffer, @strings, before, @front, @front)
    and same_within(buffer, before, @strings.back, @strings.end)
}

proof fn Packer.finishes_field(
  self,
  layout: Layout,
  buffer: [u8],
  before: [u8],
  at: Int,
  value: Value,
) {
  require @is_sound(layout, before),
    @has_finished(buffer, before),
    awaits(@strings, before, at, value, @front)
  claim has_value(buffer, at, value, @strings.back, @strings.end)

  prove every number, slot in @strings.slots {
    if slot.first >= 0 {
      format.has_string(buffer, slot.offset, slot.string, @strings.back, @strings.end)
    }
  } by {
    @strings.has_string_of(layout, buffer, before, number)
  }
}

proof fn Packer.finishes(self, layout: Layout, buffer: [u8], before: [u8]) {
  require @is_sound(layout, before), @has_finished(buffer, before)
  claim has_entries(buffer, layout, @entries, @strings.back, @strings.end)

  prove every entry, values in @entries {
    every i, field in layout.fields {
      has_value(
        buffer,
        entry * layout.record_size + field.offset,
        values[i],
        @strings.back,
        @strings.end,
      )
    }
  } by {
    @finishes_field(layout, buffer, before, entry * layout.record_size + field.offset, values[i])
  }
}
