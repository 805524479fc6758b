// Packs whole entries into a buffer: records upward from its start, and strings downward from its
// end.

import ./buckets { Gap }
import ./layout { Layout, Value }
import ./string_pool { StringPool }

// The records end at `front`. Each method must be given the same layout and buffer.
internal type Packer { pub readonly count: Size = 0, front: Size = 0, strings: StringPool }
  claim if @count == 0 { @front == 0 and @strings.back == @strings.end }

internal fn Packer.new(buffer_size: u32, hash_seed: u64) -> Packer {
  claim result.count == 0 and result.capacity() == buffer_size

  Packer { strings: StringPool.new(buffer_size, hash_seed) }
}

// Adds an entry that the layout accepts. If it doesn't fit, this writes nothing and returns false.
internal fn Packer.add(edit self, layout: Layout, edit buffer: [u8], values: [Value]) -> Bool {
  claim if result {
    @count == old @count + 1
  } else {
    identical(self, old self) and buffer == old buffer
  }

  // An entry's size alone is exactly what it needs as the first of a reply.
  claim if old @count == 0 {
    result == (size_alone(layout, values) <= (old self).capacity())
  }

  // Most entries would fit without sharing, which saves looking their strings up twice.
  least_gap = @gap_after(layout, unshared_size(layout, values))
  if least_gap.start > least_gap.end or not @strings.is_prepared(least_gap) {
    size = shared_size(layout, values, string => @strings.has(layout, buffer, string))
    gap = @gap_after(layout, size)
    if gap.start > gap.end { return false }
    @strings.prepare(layout, edit buffer, @count, gap)
  }

  // Padding is zeroed, so that a record holds nothing from the buffer's last use.
  buffer[@front..@front + layout.record_size].fill(0)
  for i, field in layout.fields {
    at = @front + field.offset
    match values[i] {
      :uint8(number) => buffer[at] = number
      :uint16(number) => buffer.store_le16(at, number)
      :uint32(number) => buffer.store_le32(at, number)
      :uint64(number) => buffer.store_le64(at, number)
      :string(string) => @strings.put(layout, edit buffer, at, string)
      :absent => @strings.put_absent(edit buffer, at)
    }
  }

  @front += layout.record_size
  @count += 1
  true
}

// What an entry of this size would leave free. If it doesn't fit, the gap ends before it starts.
fn Packer.gap_after(self, layout: Layout, size: Int) -> Gap {
  Gap { start: @front + layout.record_size, end: @strings.back - (size - layout.record_size) }
}

// Makes the records readable, and returns their count. Nothing can be added afterward.
internal fn Packer.finish(self, layout: Layout, edit buffer: [u8]) -> Size {
  @strings.finish(layout, edit buffer, @count)
  @count
}

// The size of the smallest buffer that holds this entry.
internal fn size_alone(layout: Layout, values: [Value]) -> Int {
  claim result == layout.record_size + distinct_strings_size(values)

  shared_size(layout, values, _ => false)
}

fn unshared_size(layout: Layout, values: [Value]) -> Int {
  claim result >= layout.record_size + distinct_strings_size(values)

  var size = Int(layout.record_size)
  for i, value in values {
    invariant size >= layout.record_size + distinct_strings_size(values[..i])

    if value is :string(string) { size += string.size + 1 }
  }

  size
}

// Leaves out the strings that are already stored, and those that the entry itself repeats.
fn shared_size(layout: Layout, values: [Value], is_stored: fn([u8]) -> Bool) -> Int {
  spec none_is_stored = every value in values {
    if value is :string(string) { not is_stored(string) }
  }

  claim if none_is_stored { result == layout.record_size + distinct_strings_size(values) }

  var size = Int(layout.record_size)
  for i, value in values {
    invariant if none_is_stored {
      size == layout.record_size + distinct_strings_size(values[..i])
    }

    if value is :string(string) and not is_stored(string) and not values[..i].has(value) {
      size += string.size + 1
    }
  }

  size
}

internal spec fn Packer.capacity(self) -> Int { @strings.end }

// The bytes that an entry's different strings take, with a zero after each.
spec fn distinct_strings_size(values: [Value]) -> Int {
  last = values.last() else return 0
  earlier = values[..values.size - 1]
  added = if last is :string(string) and not earlier.has(last) { string.size + 1 } else { 0 }
  distinct_strings_size(earlier) + added
}
