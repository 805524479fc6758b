// Packs whole entries into a buffer: records upward from its start, and strings and arrays downward
// from its end.

part proofs/packer

import ./buckets { Gap, max_unborrowed_size }
import ./corruption { corrupt }
import ./format { arrays_overlap_nothing, has_entries, has_value }
import ./layout { Items, Layout, Value }
import ./pieces { Piece, all_pieces, back_of, entry_pieces, first_pieces, reply_size, value_pieces }
import ./regions { same_outside }
import ./sizes { shared_room, unshared_size }
import ./string_pool { Place, Slot, StringPool, are_final, end_by, owns }

// The records end at `front`. Each method must be given the same layout and buffer. `n` is the
// number of hash buckets on the stack.
internal type Packer<n> {
  pub readonly count: Size = 0,
  front: Size = 0,
  strings: StringPool<n>,
  pub readonly entries: ProofOnly<List<List<Value>>> = proof_only([]),
}
  claim @entries.size == @count and @count <= @front <= @strings.end
  claim if @count == 0 { @front == 0 and @strings.back == @strings.end }

internal fn Packer.new(layout: Layout, buffer_size: u32, hash_seed: u64) -> Packer<n> {
  claim result.count == 0 and result.capacity() == buffer_size
  claim every buffer: List<u8> {
    if buffer_size <= buffer.size {
      result.is_sound(layout, buffer) and result.is_tidy(buffer, buffer)
    }
  }

  Packer { strings: StringPool.new(layout, buffer_size, hash_seed) }
}

// Adds an entry that the layout accepts. If it doesn't fit, this writes nothing and returns false.
internal fn Packer.add(edit self, layout: Layout, edit buffer: [u8], values: [Value]) -> Bool {
  spec was_ready = (old self).is_sound(layout, old buffer)

  require @goes_with(layout, buffer)
  require layout.accepts(values)
  claim never panics except [corrupt]
  claim if was_ready { corrupt never called }
  claim terminates
  claim if result {
    @count == old @count + 1 and @entries == old @entries + [values]
  } else {
    identical(self, old self) and buffer == old buffer
  }

  // An entry's size alone is exactly what it needs as the first of a reply.
  claim if old @count == 0 {
    result == (reply_size(layout, [values]) <= (old self).capacity())
  }

  claim if was_ready { @is_sound(layout, buffer) }
  claim if was_ready { @has_spared(buffer, old self, old buffer) }
  claim if was_ready {
    result == (reply_size(layout, old @entries + [values]) <= @capacity())
  }

  proof @sizes_entry(layout, values)

  start = @front + layout.record_size
  free = u32.of(@strings.back - start) else return false
  item_count = sizes.item_count(layout, values)

  // Most entries would fit without sharing, which saves looking their strings up twice.
  least_gap = unshared_size(values, free).map(size => Gap { start, end: @strings.back - size })
  if not (least_gap is some(least) and @strings.is_prepared(least, item_count)) {
    // A long list's exact size is slow to find, and the buckets can do with half of the gap.
    gap = if item_count > 0 and least_gap is some(wide) and wide.end - start >= free / 2 {
      wide
    } else {
      @gap_after(layout, buffer, values) else return false
    }

    @strings.prepare(layout, edit buffer, @count, gap, item_count)
    proof if was_ready { @survives_prepare(layout, buffer, old self, old buffer) }
  }

  prove if was_ready { @has_room(layout, buffer, values) }
  @write_record(layout, edit buffer, values)
  true
}

inline fn Packer.write_record(edit self, layout: Layout, edit buffer: [u8], values: [Value]) {
  spec was_ready = (old self).has_room(layout, old buffer, values)

  require @front + layout.record_size <= @strings.end <= buffer.size
  require layout.accepts(values)
  claim never panics except [corrupt]
  claim if was_ready { corrupt never called }
  claim @count == old @count + 1 and @entries == old @entries + [values]
  claim if was_ready { @is_sound(layout, buffer) }
  claim if was_ready { @has_spared(buffer, old self, old buffer) }

  // Padding is zeroed, so that a record holds nothing from the buffer's last use.
  buffer[@front..@front + layout.record_size].fill(0)
  proof if was_ready { (old self).starts_record(layout, buffer, old buffer, values) }
  for i, field in layout.fields {
    invariant if was_ready { (old self).is_writing(layout, buffer, @strings, values, i) }

    at = @front + field.offset
    spec (earlier, before) = (@strings, buffer)
    proof if was_ready { (old self).starts_field(layout, buffer, @strings, values, i) }
    write_field(
      edit @strings,
      layout,
      edit buffer,
      at,
      values[i],
      proof_only((old self).pieces_with(values, i)),
    )
    proof if was_ready {
      (old self).ends_field(layout, buffer, @strings, values, i, earlier, before)
    }
  }

  @front += layout.record_size
  @count += 1
  @entries = proof_only(@entries + [values])
  proof if was_ready { @ends_record(layout, buffer, old self, values) }
}

inline fn write_field<n>(
  edit strings: StringPool<n>,
  layout: Layout,
  edit buffer: [u8],
  at: Size,
  value: Value,
  packed: ProofOnly<List<Piece>>,
) {
  spec was_ready = can_write(old strings, layout, old buffer, at, value, packed)

  claim if was_ready { corrupt never called }
  claim if was_ready { strings.is_sound(layout, buffer) }
  claim if was_ready {
    has_written(strings, buffer, old strings, old buffer, at, value)
  }

  claim if was_ready { stores_just(strings, packed + value_pieces(value)) }

  match value {
    :uint8(number) => buffer[at] = number
    :uint16(number) => buffer.store_le16(at, number)
    :uint32(number) => buffer.store_le32(at, number)
    :uint64(number) => buffer.store_le64(at, number)
    :string(string) => strings.put(layout, edit buffer, at, string)
    :absent => strings.put_absent(edit buffer, at)
    :string_list(items) if items.size() == 0 => strings.put_absent(edit buffer, at)
    :string_list(items) => write_list(edit strings, layout, edit buffer, at, items, packed)
  }

  proof if was_ready and not value.kind().has_strings() {
    strings.survives_write(layout, buffer, old buffer, at, at + value.kind().size)
    strings.has_items_at_back(layout, buffer)
  }

  proof if was_ready and value is :string(string) {
    stores_one_more(strings, old strings, packed, :string(string))
  }

  proof if was_ready and value is :string_list(items) and items.size() == 0 {
    stores_one_more(strings, old strings, packed, :array(0))
  }
}

fn write_list<n>(
  edit strings: StringPool<n>,
  layout: Layout,
  edit buffer: [u8],
  at: Size,
  items: Items,
  packed: ProofOnly<List<Piece>>,
) {
  spec list = Value.string_list(items)
  spec was_ready = can_write(old strings, layout, old buffer, at, list, packed)

  require at + 8 <= strings.end <= buffer.size, items.size() > 0
  claim never panics except [corrupt]
  claim if was_ready { corrupt never called }
  claim if was_ready { strings.is_sound(layout, buffer) }
  claim if was_ready {
    has_written(strings, buffer, old strings, old buffer, at, list)
  }

  claim if was_ready { stores_just(strings, packed + value_pieces(list)) }

  proof if was_ready { starts_list(strings, layout, buffer, at, items, packed) }
  strings.put_array(edit buffer, at, items.size())
  proof if was_ready {
    stores_one_more(strings, old strings, packed, :array(items.size()))
  }

  array = strings.back
  spec place = Place {
    field: (old strings).next_place().field,
    list_at: at,
    array,
    item_count: items.size(),
  }

  for item in 0..items.size() {
    invariant if was_ready { strings.is_sound(layout, buffer) }
    invariant if was_ready { stores_just(strings, packed + first_pieces(list, item)) }
    invariant if was_ready {
      has_grown(strings, buffer, old strings, old buffer, at, at + 8)
    }

    invariant if was_ready { has_list(strings.slots, place, items, item) }
    invariant if was_ready {
      strings.next_place() == Place { ..place, item: item - 1 }.next()
    }

    spec (earlier, before) = (strings, buffer)
    proof if was_ready { starts_item(strings, items, item, packed) }
    strings.put(layout, edit buffer, array + 8 * item, items.at(item), is_first_item: item == 0)
    proof if was_ready {
      stores_one_more(strings, earlier, packed + first_pieces(list, item), :string(items.at(item)))
      ends_item(strings.slots, earlier.slots, place, items, item)
    }
  }
}

internal fn Packer.goes_with(self, layout: Layout, buffer: [u8]) -> Bool {
  @front == i128(@count) * layout.record_size and @strings.end <= buffer.size
}

// What this entry would leave free, or none if it doesn't fit.
fn Packer.gap_after(self, layout: Layout, buffer: [u8], values: [Value]) -> Gap? {
  spec last_back = @back_with(values)

  require @goes_with(layout, buffer)
  claim never panics except [corrupt]
  claim if @is_sound(layout, buffer) { corrupt never called }
  claim if result is some(gap) {
    @front + layout.record_size == gap.start and gap.start <= gap.end <= @strings.back
  }

  claim if @count == 0 or @is_sound(layout, buffer) {
    if result is some(gap) { gap.end == last_back } else { last_back < @front + layout.record_size }
  }

  proof sizes.lowers_back(all_pieces(@entries), entry_pieces(values), @strings.end)
  start = @front + layout.record_size
  free = try u32.of(@strings.back - start)
  room = try shared_room(
    layout,
    values,
    free,
    @strings.hasher,
    proof_only(all_pieces(@entries)),
    string => @strings.has(layout, buffer, string),
  )
  end = room.taken_from(@strings.back)
  if start <= end { Gap { start, end } } else { none }
}

// The size of the smallest buffer that holds this entry, or none if that's 2^32 or more.
internal fn Packer.size_alone(self, layout: Layout, values: [Value]) -> u32? {
  sizes.size_alone(layout, values, @strings.hasher)
}

// Makes the records readable, and returns their count. Nothing can be added afterward.
internal fn Packer.finish(edit self, layout: Layout, edit buffer: [u8]) -> Size {
  spec was_sound = (old self).is_sound(layout, old buffer)

  require @goes_with(layout, buffer)
  claim never panics except [corrupt]
  claim if was_sound { corrupt never called }
  claim result == @count and identical(self, old self)
  claim if was_sound { is_packed(buffer, layout, @entries, @capacity()) }
  claim every original: List<u8> {
    if was_sound and @is_tidy(old buffer, original) {
      spares_the_rest(buffer, original, layout, @entries, @capacity())
    }
  }

  @strings.finish(layout, edit buffer, @count)
  proof if was_sound { @finishes(layout, buffer, old buffer) }
  proof if was_sound { @keeps_arrays_clear(layout, buffer, old buffer) }
  @count
}

internal fn Packer.back(self) -> u32 { @strings.back }

internal spec fn Packer.capacity(self) -> Int { @strings.end }

// The buffer holds these entries, and what they have at the back ends at `end`. That takes only the
// room of their arrays and one copy of each string.
internal spec fn is_packed(buffer: [u8], layout: Layout, entries: [[Value]], end: Int) -> Bool {
  has_entries(buffer, layout, entries, back_of(all_pieces(entries), end), end)
    and arrays_overlap_nothing(buffer, layout, entries)
}

// Apart from these entries, the buffer is as it was, though a large one's middle may be zeroed.
internal spec fn spares_the_rest(
  buffer: [u8],
  original: [u8],
  layout: Layout,
  entries: [[Value]],
  end: Int,
) -> Bool {
  back = back_of(all_pieces(entries), end)
  buffer.size == original.size and every at in 0..buffer.size {
    at < entries.size * layout.record_size
      or back <= at < end
      or buffer[at] == original[at]
      or (buffer[at] == 0 and at < end and end > max_unborrowed_size)
  }
}
