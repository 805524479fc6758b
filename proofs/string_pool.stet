// What a pool's slots say about its buffer, and the lemmas that each step keeps that true.
part of string_pool

spec fn hash_of(hasher: Hasher, string: [u8]) -> u64 {
  opaque

  if string.size <= 1 << 48 { hasher.hash(string) } else { 0 }
}

// A link has room for the position of any field in the buffer.
spec fn covers_positions(mask: u32, end: u32) -> Bool {
  opaque

  every position: u32 {
    if position <= end and position % 4 == 0 { position & mask == position }
  }
}

spec fn link_to(mask: u32, at: Int, hash: u64) -> u32 {
  opaque

  if 0 <= at + 4 < 1 << 32 { u32(at + 4) | (u32.wrap(hash) & ~mask) } else { 0 }
}

proof fn link_has_parts(mask: u32, end: u32, at: Int, hash: u64) {
  require covers_positions(mask, end), 0 <= at, at + 8 <= end, at % 4 == 0
  claim link_to(mask, at, hash) & mask == at + 4 and link_to(mask, at, hash) != 0
  claim link_to(mask, at, hash) & ~mask == u32.wrap(hash) & ~mask

  prove u32(at + 4) & mask == u32(at + 4)
}

spec fn StringPool.new_slot(self, at: Int, string: [u8], hash: u64) -> Slot {
  back = @back - string.size - 1
  link = link_to(@position_mask, at, hash)
  Slot { at, back, end: @back, first: @slots.size, string, offset: back, hash, link }
}

spec fn StringPool.first_user(self, string: [u8]) -> Slot {
  opaque

  @slots.first_where(slot => slot.first >= 0 and slot.string == string)
    else Slot { at: 0, back: 0, end: 0 }
}

// Where the strings began once this many slots were written.
spec fn StringPool.back_after(self, count: Int) -> Int {
  if 0 < count <= @slots.size { @slots[count - 1].back } else { @end }
}

// How the slots relate to each other, whatever is in the buffer.

spec fn are_apart(slots: [Slot]) -> Bool {
  every later in 0..slots.size {
    every earlier in 0..later { slots[earlier].at + 8 <= slots[later].at }
  }
}

// Each slot's bytes of strings are just below those of the slot before it.
spec fn are_stacked(slots: [Slot]) -> Bool {
  every later in 0..slots.size {
    every earlier in 0..later {
      if earlier + 1 == later { slots[later].end == slots[earlier].back }
    }
  }
}

// A string has one first user, and its later users agree with that one.
spec fn are_shared(slots: [Slot]) -> Bool {
  every number, slot in slots {
    every earlier in 0..number {
      other = slots[earlier]
      if earlier == slot.first {
        other.first == earlier
          and other.string == slot.string
          and other.offset == slot.offset
          and other.link == slot.link
      } else {
        slot.first != number or other.first < 0 or other.string != slot.string
      }
    }
  }
}

spec fn StringPool.allows(self, layout: Layout, number: Int, slot: Slot) -> Bool {
  not layout.string_offsets.is_empty()
    and slot.at == layout.string_position(number)
    and 0 <= slot.at
    and slot.at + 8 <= @back <= slot.back <= slot.end <= @end
    and (number > 0 or slot.end == @end)
    and -1 <= slot.first <= number
    and (slot.first >= 0 or (slot.link == 0 and slot.offset == 0 and slot.string.size == 0))
    and if slot.first == number {
      slot.end == slot.back + slot.string.size + 1
        and slot.offset == slot.back
        and slot.hash == hash_of(@hasher, slot.string)
        and slot.link == link_to(@position_mask, slot.at, slot.hash)
    } else {
      slot.end == slot.back
    }
}

spec fn StringPool.is_orderly(self, layout: Layout) -> Bool {
  covers_positions(@position_mask, @end)
    and @back == @back_after(@slots.size)
    and are_apart(@slots)
    and are_stacked(@slots)
    and are_shared(@slots)
    and every number, slot in @slots { @allows(layout, number, slot) }
}

// What the slots say is in the buffer.

// The fields from `from` on have their words, leaving aside the links that make up the chains.
spec fn are_pending(slots: [Slot], buffer: [u8], from: Int) -> Bool {
  every number, slot in slots {
    if number >= from {
      word(buffer, slot.at) == slot.back
        and (slot.first == number or word(buffer, slot.at + 4) == slot.link)
    }
  }
}

spec fn are_stored(slots: [Slot], buffer: [u8]) -> Bool {
  every number, slot in slots {
    if slot.first == number {
      appears_at(buffer, slot.string, slot.back) and buffer.get(slot.end - 1) == 0
    }
  }
}

// All is well, unless it's in the chains. The buckets lie between the fields and the strings.
spec fn StringPool.is_intact(self, layout: Layout, buffer: [u8]) -> Bool {
  @is_orderly(layout)
    and @end <= buffer.size
    and @buckets.lie_within(0, @back)
    and (every slot in @slots { @buckets.lie_within(slot.at + 8, @back) })
    and are_pending(@slots, buffer, 0)
    and are_stored(@slots, buffer)
}

spec fn is_node(slots: [Slot], number: Int, bucket_count: Int, bucket: Int) -> Bool {
  0 <= number < slots.size
    and slots[number].first == number
    and bucket_of(bucket_count, bucket_bits(slots[number].hash)) == bucket
}

// The last of the first `count` slots that's in this bucket's chain, or -1.
spec fn last_node(slots: [Slot], count: Int, bucket_count: Int, bucket: Int) -> Int {
  claim result == -1 or (result < count and is_node(slots, result, bucket_count, bucket))

  if count <= 0 { return -1 }
  if is_node(slots, count - 1, bucket_count, bucket) { return count - 1 }
  last_node(slots, count - 1, bucket_count, bucket)
}

proof fn no_node_is_later(slots: [Slot], count: Int, bucket_count: Int, bucket: Int) {
  claim every number in last_node(slots, count, bucket_count, bucket) + 1..count {
    not is_node(slots, number, bucket_count, bucket)
  }
}

spec fn node_before(slots: [Slot], count: Int, bucket_count: Int, bits: u32) -> Int {
  last_node(slots, count, bucket_count, bucket_of(bucket_count, bits))
}

spec fn link_before(slots: [Slot], count: Int, bucket_count: Int, bits: u32) -> u32 {
  opaque

  node = node_before(slots, count, bucket_count, bits)
  if node < 0 { 0 } else { slots[node].link }
}

proof fn link_after(slots: [Slot], number: Int, bucket_count: Int) {
  require 0 <= number < slots.size
  claim every bits: u32 {
    link_before(slots, number + 1, bucket_count, bits)
      == if is_node(slots, number, bucket_count, bucket_of(bucket_count, bits)) {
        slots[number].link
      } else {
        link_before(slots, number, bucket_count, bits)
      }
  }
}

proof fn links_stay(slots: [Slot], slot: Slot, bucket_count: Int) {
  claim every count in 0..=slots.size {
    every bits: u32 {
      link_before(slots + [slot], count, bucket_count, bits)
        == link_before(slots, count, bucket_count, bits)
    }
  }
}

// Each bucket's chain has its first users among the first `count` slots, from newest to oldest.
spec fn are_chained<n>(slots: [Slot], buckets: Buckets<n>, buffer: [u8], count: Int) -> Bool {
  (every bits: u32 {
    buckets.head(buffer, bits) == link_before(slots, count, buckets.count, bits)
  })
    and every number, slot in slots {
      if number < count and slot.first == number {
        word(buffer, slot.at + 4)
          == link_before(slots, number, buckets.count, bucket_bits(slot.hash))
      }
    }
}

// Lemmas about what a write leaves alone.

spec fn same_fields(slots: [Slot], a: [u8], b: [u8], changed: Int) -> Bool {
  every number, slot in slots {
    if number != changed {
      word(a, slot.at) == word(b, slot.at) and word(a, slot.at + 4) == word(b, slot.at + 4)
    }
  }
}

proof fn fields_stay(slots: [Slot], a: [u8], b: [u8], changed: Int) {
  require every number, slot in slots {
    number == changed or same_within(a, b, slot.at, slot.at + 8)
  }

  claim same_fields(slots, a, b, changed)
}

proof fn StringPool.strings_stay(self, layout: Layout, buffer: [u8], before: [u8]) {
  require @is_orderly(layout), are_stored(@slots, before), same_within(buffer, before, @back, @end)
  claim are_stored(@slots, buffer)
}

// Searching.

// The string's first user, if it has one, is among the first `count` slots, which `link` leads to.
spec fn StringPool.is_searching(self, string: [u8], count: Int, link: u32) -> Bool {
  0 <= count <= @slots.size
    and link == link_before(@slots, count, @buckets.count, bucket_bits(hash_of(@hasher, string)))
    and if @holds(string) { @first_user(string).first < count }
}

proof fn StringPool.has_first_user(self, layout: Layout, string: [u8]) {
  require @is_orderly(layout), @holds(string)

  spec slot = @first_user(string)
  claim 0 <= slot.first < @slots.size and @slots[slot.first] == slot and slot.string == string
}

proof fn StringPool.is_ahead(self, layout: Layout, string: [u8], count: Int, link: u32) {
  require @is_orderly(layout), @is_searching(string, count, link)

  spec bits = bucket_bits(hash_of(@hasher, string))
  spec node = node_before(@slots, count, @buckets.count, bits)
  claim if @holds(string) { 0 <= @first_user(string).first <= node }
  claim if node < 0 {
    link == 0
  } else {
    link == @slots[node].link
      and link != 0
      and link & @position_mask == @slots[node].at + 4
      and link & ~@position_mask == @tag(@slots[node].hash)
  }

  if node >= 0 { @has_link(layout, node) }
  if @holds(string) {
    @has_first_user(layout, string)
    no_node_is_later(@slots, count, @buckets.count, bucket_of(@buckets.count, bits))
  }
}

proof fn StringPool.has_link(self, layout: Layout, number: Int) {
  require @is_orderly(layout), 0 <= number < @slots.size, @slots[number].first == number

  spec slot = @slots[number]
  claim slot.link != 0
    and slot.link & @position_mask == slot.at + 4
    and slot.link & ~@position_mask == @tag(slot.hash)

  link_has_parts(@position_mask, @end, slot.at, slot.hash)
}

proof fn StringPool.visits_node(
  self,
  layout: Layout,
  buffer: [u8],
  string: [u8],
  count: Int,
  link: u32,
) {
  require @is_sound(layout, buffer), @is_searching(string, count, link), link != 0

  spec hash = hash_of(@hasher, string)
  spec node = node_before(@slots, count, @buckets.count, bucket_bits(hash))
  claim 0 <= node < count
    and @slots[node].first == node
    and link & @position_mask == @slots[node].at + 4
  claim if @slots[node].string == string {
    link & ~@position_mask == @tag(hash) and @holds(string) and link == @first_user(string).link
  } else {
    @is_searching(string, node, word(buffer, @slots[node].at + 4))
      and word(buffer, @slots[node].at + 4) & @position_mask <= @slots[node].at
  }

  @is_ahead(layout, string, count, link)
  if @holds(string) { @has_first_user(layout, string) }
  if @slots[node].string != string {
    @is_ahead(layout, string, node, word(buffer, @slots[node].at + 4))
  }
}

proof fn StringPool.misses(self, layout: Layout, string: [u8], count: Int) {
  require @is_orderly(layout), @is_searching(string, count, 0)
  claim not @holds(string)

  @is_ahead(layout, string, count, 0)
}

proof fn StringPool.has_bounds(self, layout: Layout, buffer: [u8], number: Int) {
  require @is_intact(layout, buffer), 0 <= number < @slots.size

  spec slot = @slots[number]
  claim number <= slot.at
    and slot.at == layout.string_position(number)
    and word(buffer, slot.at) == slot.back
  claim slot.end
    == if number == 0 { @end } else { word(buffer, layout.string_position(number - 1)) }
  claim if number > 0 { layout.string_position(number - 1) < slot.at }

  if number > 0 { @has_bounds(layout, buffer, number - 1) }
}

// Adding a slot.

proof fn StringPool.adds_later_user(
  self,
  layout: Layout,
  buffer: [u8],
  earlier: StringPool<n>,
  before: [u8],
  at: Int,
) {
  require earlier.is_ready(layout, before, at, 0), not @slots.is_empty()

  spec slot = @slots[@slots.size - 1]

  require identical(self, StringPool { ..earlier, slots: earlier.slots + [slot] })
  require slot == Slot { at, back: @back, end: @back }
    or (earlier.holds(slot.string)
      and slot == Slot { ..earlier.first_user(slot.string), at, back: @back, end: @back })
  require same_outside(buffer, before, at, at + 8),
    word(buffer, at) == @back,
    word(buffer, at + 4) == slot.link

  claim @is_sound(layout, buffer)

  if earlier.holds(slot.string) { earlier.has_first_user(layout, slot.string) }
  fields_stay(earlier.slots, buffer, before, -1)
  earlier.strings_stay(layout, buffer, before)
  prove @is_intact(layout, buffer)
  chains_stay(earlier.slots, slot, @buckets, buffer, before)
}

proof fn chains_stay<n>(
  slots: [Slot],
  slot: Slot,
  buckets: Buckets<n>,
  buffer: [u8],
  before: [u8],
) {
  require are_chained(slots, buckets, before, slots.size), same_fields(slots, buffer, before, -1)
  require every bits: u32 { buckets.head(buffer, bits) == buckets.head(before, bits) }
  claim are_chained(slots + [slot], buckets, buffer, slots.size)

  links_stay(slots, slot, buckets.count)
}

proof fn StringPool.adds_first_user(
  self,
  layout: Layout,
  buffer: [u8],
  earlier: StringPool<n>,
  before: [u8],
  at: Int,
  string: [u8],
) {
  spec slot = earlier.new_slot(at, string, hash_of(@hasher, string))

  require earlier.is_ready(layout, before, at, string.size + 1), not earlier.holds(string)
  require identical(self, StringPool {
    ..earlier,
    slots: earlier.slots + [slot],
    back: @back,
    count: @count,
  })

  require @back == slot.back, @count == earlier.count + 1
  require same_within(buffer, before, 0, at),
    same_within(buffer, before, at + 8, @back),
    same_within(buffer, before, earlier.back, @end)
  require word(buffer, at) == @back,
    appears_at(buffer, string, @back),
    buffer.get(earlier.back - 1) == 0

  claim @is_intact(layout, buffer) and are_chained(@slots, @buckets, buffer, earlier.slots.size)

  prove @is_orderly(layout)
  fields_stay(earlier.slots, buffer, before, -1)
  earlier.strings_stay(layout, buffer, before)
  prove @is_intact(layout, buffer)
  same_heads(@buckets, buffer, before, at + 8, @back)
  chains_stay(earlier.slots, slot, @buckets, buffer, before)
}

// Linking a slot into its chain.

spec fn StringPool.has_inserted(
  self,
  buffer: [u8],
  earlier: StringPool<n>,
  before: [u8],
  at: Int,
  hash: u64,
) -> Bool {
  bucket = bucket_of(@buckets.count, bucket_bits(hash))
  word(buffer, at + 4) == earlier.buckets.head(before, bucket_bits(hash)) and every bits: u32 {
    @buckets.head(buffer, bits)
      == if bucket_of(@buckets.count, bits) == bucket {
        link_to(@position_mask, at, hash)
      } else {
        earlier.buckets.head(before, bits)
      }
  }
}

proof fn StringPool.rehashes_slot(
  self,
  layout: Layout,
  buffer: [u8],
  earlier: StringPool<n>,
  before: [u8],
  number: Int,
) {
  require identical(self, StringPool { ..earlier, buckets: @buckets })
  require @buckets.count == earlier.buckets.count, @buckets.start == earlier.buckets.start
  require earlier.is_intact(layout, before), are_chained(@slots, earlier.buckets, before, number)
  require 0 <= number < @slots.size, @slots[number].first == number

  spec slot = @slots[number]

  require @has_inserted(buffer, earlier, before, slot.at, slot.hash)
  require buffer.size == before.size,
    every at in 0..buffer.size {
      slot.at + 4 <= at < slot.at + 8 or @buckets.cover(at) or buffer[at] == before[at]
    }

  claim @is_intact(layout, buffer) and are_chained(@slots, @buckets, buffer, number + 1)

  fields_stay(@slots, buffer, before, number)
  link_after(@slots, number, @buckets.count)
}

proof fn StringPool.skips_slot(self, buffer: [u8], number: Int) {
  require 0 <= number < @slots.size, @slots[number].first != number
  require are_chained(@slots, @buckets, buffer, number)
  claim are_chained(@slots, @buckets, buffer, number + 1)
}

// Moving and resizing the buckets.

proof fn StringPool.survives_refit(
  self,
  layout: Layout,
  buffer: [u8],
  earlier: StringPool<n>,
  before: [u8],
) {
  spec is_resized = @buckets.count != earlier.buckets.count

  require identical(self, StringPool { ..earlier, buckets: @buckets }),
    earlier.is_sound(layout, before)
  require @buckets.lie_within(0, @back),
    every slot in @slots { @buckets.lie_within(slot.at + 8, @back) }
  require @buckets.moved_cleanly(buffer, earlier.buckets, before)
  require every bits: u32 {
    @buckets.head(buffer, bits) == if is_resized { 0 } else { earlier.buckets.head(before, bits) }
  }

  claim @is_intact(layout, buffer)
  claim are_chained(@slots, @buckets, buffer, if is_resized { 0 } else { @slots.size })
}

spec fn StringPool.is_rehashing(
  self,
  layout: Layout,
  buffer: [u8],
  done: Int,
  previous_back: Int,
) -> Bool {
  @is_intact(layout, buffer)
    and are_chained(@slots, @buckets, buffer, done)
    and previous_back == @back_after(done)
}

spec fn StringPool.only_links_differ(self, a: [u8], b: [u8]) -> Bool {
  a.size == b.size
    and every at in 0..a.size { owns(@slots, at) or @buckets.cover(at) or a[at] == b[at] }
}

// Finishing.

spec fn StringPool.is_finishing(
  self,
  buffer: [u8],
  released: [u8],
  done: Int,
  previous_back: Int,
) -> Bool {
  are_final(@slots, buffer, done)
    and are_pending(@slots, buffer, done)
    and previous_back == @back_after(done)
    and buffer.size == released.size
    and every at in 0..buffer.size { owns(@slots, at) or buffer[at] == released[at] }
}

proof fn StringPool.reads_slot(self, layout: Layout, buffer: [u8], number: Int) {
  require @is_orderly(layout), 0 <= number < @slots.size
  require are_final(@slots, buffer, number), are_pending(@slots, buffer, number)

  spec slot = @slots[number]
  spec first_at = (slot.link & @position_mask) - 4
  claim @allows(layout, number, slot) and slot.end == @back_after(number)
  claim word(buffer, slot.at) == slot.back
  claim if slot.first != number { word(buffer, slot.at + 4) == slot.link }
  claim if 0 <= slot.first < number {
    slot.link != 0
      and 0 <= first_at < slot.at
      and word(buffer, first_at) == slot.offset
      and word(buffer, first_at + 4) == slot.string.size
  }

  if 0 <= slot.first < number { @has_link(layout, slot.first) }
}

proof fn finishes_slot(slots: [Slot], buffer: [u8], before: [u8], number: Int) {
  require are_apart(slots), 0 <= number < slots.size
  require are_final(slots, before, number), are_pending(slots, before, number)

  spec slot = slots[number]

  require same_outside(buffer, before, slot.at, slot.at + 8)
  require word(buffer, slot.at) == slot.offset, word(buffer, slot.at + 4) == slot.string.size

  claim are_final(slots, buffer, number + 1) and are_pending(slots, buffer, number + 1)
}

// What the packer needs to know.

// A number or padding may be written between the last string field and the buckets.
internal proof fn StringPool.survives_write(
  self,
  layout: Layout,
  buffer: [u8],
  before: [u8],
  from: Int,
  to: Int,
) {
  require @is_sound(layout, before), same_outside(buffer, before, from, to)
  require end_by(@slots, from), to <= @back, @buckets.lie_within(to, @back)
  claim @is_sound(layout, buffer)
}

internal proof fn StringPool.has_string_of(
  self,
  layout: Layout,
  buffer: [u8],
  before: [u8],
  number: Int,
) {
  require @is_sound(layout, before), same_within(buffer, before, @back, @end)
  require 0 <= number < @slots.size, @slots[number].first >= 0
  claim has_string(buffer, @slots[number].offset, @slots[number].string, @back, @end)

  first = @slots[@slots[number].first]
  prove has_string(buffer, first.offset, first.string, @back, @end)
}
