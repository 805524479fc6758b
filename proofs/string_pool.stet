// What a pool's slots say about its buffer, and the lemmas that each step keeps that true.
part of string_pool

spec fn hash_of(hasher: Hasher, string: [u8]) -> u64 {
  opaque

  if string.size <= 1 << 48 { hasher.hash(string) } else { 0 }
}

spec fn StringPool.new_slot(self, at: Int, string: [u8], hash: u64) -> Slot {
  back = @back - string.size - 1
  place = @next_place()
  link = @links.link_to(at, place.item == 0, hash)
  Slot { place, at, back, end: @back, first: @slots.size, string, offset: back, hash, link }
}

spec fn StringPool.later_slot(self, at: Int, string: [u8]) -> Slot {
  Slot { ..@first_user(string), place: @next_place(), at, back: @back, end: @back }
}

spec fn StringPool.absent_slot(self, at: Int) -> Slot {
  Slot { place: @next_place(), at, back: @back, end: @back }
}

spec fn StringPool.list_slot(self, at: Int, item_count: Int) -> Slot {
  array = @back - @back % 4 - 8 * item_count
  place = Place { field: @next_place().field, list_at: at, array, item_count }
  Slot { place, at, back: array, end: @back, offset: array }
}

spec fn StringPool.first_user(self, string: [u8]) -> Slot {
  opaque

  @slots.first_where(slot => slot.first >= 0 and slot.string == string)
    else Slot { place: Place { field: 0 }, at: 0, back: 0, end: 0 }
}

// Where the strings began once this many slots were written.
spec fn StringPool.back_after(self, count: Int) -> Int {
  if 0 < count <= @slots.size { @slots[count - 1].back } else { @end }
}

internal spec fn Place.next(self) -> Place {
  if @item + 1 < @item_count {
    Place { ..self, item: @item + 1 }
  } else {
    Place { field: @field + 1 }
  }
}

// What comes after this many slots, as far as they can tell.
spec fn place_after(slots: [Slot], count: Int) -> Place {
  if 0 < count <= slots.size { slots[count - 1].place.next() } else { Place { field: 0 } }
}

spec fn Place.agrees_with(self, expected: Place) -> Bool {
  if expected.item < 0 { @item == -1 and @field == expected.field } else { self == expected }
}

// The number of the slot at this position, or -1.
spec fn number_at(slots: [Slot], at: Int) -> Int {
  opaque

  claim result == -1 or (0 <= result < slots.size and slots[result].at == at)

  slots.find_where(slot => slot.at == at) else -1
}

proof fn has_number(slots: [Slot], number: Int) {
  require are_apart(slots), 0 <= number < slots.size
  claim number_at(slots, slots[number].at) == number
}

// The number of the slot that follows this field and its items.
spec fn number_after_field(slots: [Slot], number: Int) -> Int {
  if 0 <= number < slots.size { number + 1 + slots[number].place.item_count } else { number }
}

// Whether it's the field of a list that has items.
spec fn Slot.is_list(self) -> Bool { @place.item < 0 and @place.item_count > 0 }

spec fn is_string(slots: [Slot], number: Int) -> Bool {
  0 <= number < slots.size and not slots[number].is_list()
}

spec fn StringPool.is_whole_list(self, number: Int) -> Bool {
  0 <= number < @slots.size and @slots[number].is_list() and @next_place().item < 0
}

// How the slots relate to each other, whatever is in the buffer.

spec fn Slot.field_avoids(self, from: Int, to: Int) -> Bool { @at + 8 <= from or to <= @at }

spec fn Slot.string_avoids(self, from: Int, to: Int) -> Bool {
  @first < 0 or @offset + @string.size < from or to <= @offset
}

// No field or item is in the way of a string.
spec fn are_clear(slots: [Slot]) -> Bool {
  every slot in slots {
    every other in slots { other.string_avoids(slot.at, slot.at + 8) }
  }
}

// Nothing is in the way of the items that are still to come.
spec fn leave_array(slots: [Slot], next: Place) -> Bool {
  (from, to) = (next.array + 8 * next.item, next.array + 8 * next.item_count)
  next.item < 0
    or every slot in slots { slot.field_avoids(from, to) and slot.string_avoids(from, to) }
}

spec fn are_apart(slots: [Slot]) -> Bool {
  every later in 0..slots.size {
    every earlier in 0..later {
      slots[earlier].field_avoids(slots[later].at, slots[later].at + 8)
    }
  }
}

// Each slot's bytes of strings are just below those of the slot before it, and its place is the
// next.
spec fn are_stacked(slots: [Slot]) -> Bool {
  every later in 0..slots.size {
    every earlier in 0..later {
      slots[later].end <= slots[earlier].back
        and slots[earlier].place.field <= slots[later].place.field
        and if earlier + 1 == later {
          slots[later].end == slots[earlier].back
            and slots[later].place.agrees_with(slots[earlier].place.next())
        }
    }
  }
}

// A string has one first user, and its later users agree with that one.
spec fn are_shared(slots: [Slot]) -> Bool {
  every number, slot in slots {
    every earlier in 0..number {
      other = slots[earlier]
      if earlier == slot.first {
        other.first == earlier
          and other.string == slot.string
          and other.offset == slot.offset
          and other.link == slot.link
      } else {
        slot.first != number or other.first < 0 or other.string != slot.string
      }
    }
  }
}

spec fn StringPool.allows(self, layout: Layout, number: Int, slot: Slot) -> Bool {
  @allows_place(layout, slot)
    and @back <= slot.back <= slot.end <= @end
    and (number > 0 or (slot.end == @end and slot.place.agrees_with(Place { field: 0 })))
    and -1 <= slot.first <= number
    and (slot.first < 0 or slot.offset >= @back)
    and if slot.first == number {
      slot.end == slot.back + slot.string.size + 1
        and slot.offset == slot.back
        and slot.hash == hash_of(@hasher, slot.string)
        and slot.link == @links.link_to(slot.at, slot.place.item == 0, slot.hash)
    } else if slot.is_list() {
      slot.back == slot.place.array and slot.offset == slot.back
    } else {
      slot.end == slot.back and (slot.first >= 0 or slot.offset == 0)
    }
}

spec fn StringPool.allows_place(self, layout: Layout, slot: Slot) -> Bool {
  Place { field, item, array, item_count, .. } = slot.place
  not layout.string_fields.is_empty()
    and 0 <= slot.at <= @end - 8
    and slot.at % 4 == 0
    and field >= 0
    and -1 <= item < item_count
    and (if item_count > 0 {
      layout.string_is_list(field) and array % 4 == 0 and array + 8 * item_count <= @end
    })
    and if item < 0 {
      slot.at == layout.string_position(field)
        and slot.at + 8 <= @back
        and if layout.string_is_list(field) { slot.first < 0 }
    } else {
      slot.at == array + 8 * item and slot.end <= array and slot.first >= 0
    }
}

spec fn StringPool.is_orderly(self, layout: Layout) -> Bool {
  @links.covers(@end, layout.has_lists)
    and @back == @back_after(@slots.size)
    and are_apart(@slots)
    and are_clear(@slots)
    and leave_array(@slots, @next_place())
    and are_stacked(@slots)
    and are_shared(@slots)
    and every number, slot in @slots { @allows(layout, number, slot) }
}

// What the slots say is in the buffer.

spec fn Slot.second_word(self) -> Int {
  if @first < 0 { @place.item_count } else { @link }
}

// The fields from `from` on have their words, leaving aside the links that make up the chains.
spec fn are_pending(slots: [Slot], buffer: [u8], from: Int) -> Bool {
  every number, slot in slots {
    if number >= from {
      word(buffer, slot.at) == slot.back
        and (slot.first == number or word(buffer, slot.at + 4) == slot.second_word())
    }
  }
}

spec fn are_stored(slots: [Slot], buffer: [u8]) -> Bool {
  every number, slot in slots {
    if slot.first == number {
      appears_at(buffer, slot.string, slot.back) and buffer.get(slot.end - 1) == 0
    }
  }
}

// All is well, unless it's in the chains. The buckets lie between the fields and the strings.
spec fn StringPool.is_intact(self, layout: Layout, buffer: [u8]) -> Bool {
  @is_orderly(layout)
    and @end <= buffer.size
    and @buckets.lie_within(0, @back)
    and (every slot in @slots {
      slot.place.item >= 0 or @buckets.lie_within(slot.at + 8, @back)
    })
    and are_pending(@slots, buffer, 0)
    and are_stored(@slots, buffer)
}

spec fn is_node(slots: [Slot], number: Int, bucket_count: Int, bucket: Int) -> Bool {
  0 <= number < slots.size
    and slots[number].first == number
    and bucket_of(bucket_count, bucket_bits(slots[number].hash)) == bucket
}

// The last of the first `count` slots that's in this bucket's chain, or -1.
spec fn last_node(slots: [Slot], count: Int, bucket_count: Int, bucket: Int) -> Int {
  claim result == -1 or (result < count and is_node(slots, result, bucket_count, bucket))

  if count <= 0 { return -1 }
  if is_node(slots, count - 1, bucket_count, bucket) { return count - 1 }
  last_node(slots, count - 1, bucket_count, bucket)
}

proof fn no_node_is_later(slots: [Slot], count: Int, bucket_count: Int, bucket: Int) {
  claim every number in last_node(slots, count, bucket_count, bucket) + 1..count {
    not is_node(slots, number, bucket_count, bucket)
  }
}

spec fn node_before(slots: [Slot], count: Int, bucket_count: Int, bits: u32) -> Int {
  last_node(slots, count, bucket_count, bucket_of(bucket_count, bits))
}

spec fn link_before(slots: [Slot], count: Int, bucket_count: Int, bits: u32) -> u32 {
  opaque

  node = node_before(slots, count, bucket_count, bits)
  if node < 0 { 0 } else { slots[node].link }
}

proof fn link_after(slots: [Slot], number: Int, bucket_count: Int) {
  require 0 <= number < slots.size
  claim every bits: u32 {
    link_before(slots, number + 1, bucket_count, bits)
      == if is_node(slots, number, bucket_count, bucket_of(bucket_count, bits)) {
        slots[number].link
      } else {
        link_before(slots, number, bucket_count, bits)
      }
  }
}

proof fn links_stay(slots: [Slot], slot: Slot, bucket_count: Int) {
  claim every count in 0..=slots.size {
    every bits: u32 {
      link_before(slots + [slot], count, bucket_count, bits)
        == link_before(slots, count, bucket_count, bits)
    }
  }
}

// Each bucket's chain has its first users among the first `count` slots, from newest to oldest.
spec fn are_chained<n>(slots: [Slot], buckets: Buckets<n>, buffer: [u8], count: Int) -> Bool {
  (every bits: u32 {
    buckets.head(buffer, bits) == link_before(slots, count, buckets.count, bits)
  })
    and every number, slot in slots {
      if number < count and slot.first == number {
        word(buffer, slot.at + 4)
          == link_before(slots, number, buckets.count, bucket_bits(slot.hash))
      }
    }
}

// Lemmas about what a write leaves alone.

spec fn same_fields(slots: [Slot], a: [u8], b: [u8], changed: Int) -> Bool {
  every number, slot in slots {
    if number != changed {
      word(a, slot.at) == word(b, slot.at) and word(a, slot.at + 4) == word(b, slot.at + 4)
    }
  }
}

proof fn fields_stay(slots: [Slot], a: [u8], b: [u8], changed: Int) {
  require every number, slot in slots {
    number == changed or same_within(a, b, slot.at, slot.at + 8)
  }

  claim same_fields(slots, a, b, changed)
}

// The eight bytes at `at` may have changed.
proof fn StringPool.strings_stay(self, layout: Layout, buffer: [u8], before: [u8], at: Int) {
  require @is_orderly(layout), are_stored(@slots, before)
  require same_within(buffer, before, @back, min(at, @end)),
    same_within(buffer, before, max(at + 8, @back), @end)
  require every slot in @slots { slot.string_avoids(at, at + 8) }
  claim are_stored(@slots, buffer)
}

// Walking through the fields.

// This pass has done its work on the first `done` slots, and on no other.
spec fn StringPool.is_partway(
  self,
  pass: Pass,
  layout: Layout,
  buffer: [u8],
  done: Int,
  previous_back: Int,
) -> Bool {
  match pass {
    :rehash => @is_rehashing(layout, buffer, done, previous_back)
    :finish => @is_finishing(layout, buffer, done, previous_back)
  }
}

spec fn StringPool.has_kept_the_rest(self, pass: Pass, buffer: [u8], before: [u8]) -> Bool {
  match pass {
    :rehash => @only_links_differ(buffer, before)
    :finish => only_fields_differ(@slots, buffer, before)
  }
}

proof fn StringPool.has_item(self, layout: Layout, list: Int, item: Int) {
  require @is_orderly(layout), @is_whole_list(list), 0 <= item < @slots[list].place.item_count

  spec (number, place) = (list + 1 + item, @slots[list].place)

  decreases item

  claim number < @slots.size and @slots[number].place == Place { ..place, item }
  claim number_at(@slots, place.array + 8 * item) == number

  if item > 0 { @has_item(layout, list, item - 1) }
  prove number < @slots.size
}

proof fn StringPool.has_list(self, layout: Layout, number: Int) {
  require @is_orderly(layout), 0 <= number < @slots.size

  spec place = @slots[number].place
  claim place.item < number and @slots[number - 1 - place.item].place == Place { ..place, item: -1 }

  if place.item >= 0 { @has_list(layout, number - 1) }
}

proof fn StringPool.reaches_field(self, layout: Layout, buffer: [u8], number: Int) {
  spec field = place_after(@slots, number).field
  spec at = layout.string_position(field)

  require @is_orderly(layout), are_pending(@slots, buffer, number), 0 <= number <= @slots.size
  require place_after(@slots, number).item < 0, @next_place().item < 0, field < @next_place().field

  claim number < @slots.size and number_at(@slots, at) == number and @slots[number].place.item == -1
  claim @slots[number].is_list() == (layout.string_is_list(field) and word(buffer, at + 4) > 0)
  claim @slots[number].place.item_count >= 0
  claim place_after(@slots, number_after_field(@slots, number)) == Place { field: field + 1 }

  has_number(@slots, number)
  if @slots[number].is_list() {
    @has_item(layout, number, @slots[number].place.item_count - 1)
  }
}

proof fn StringPool.reaches_end(self, layout: Layout, count: Int) {
  require @is_orderly(layout), 0 <= count <= @slots.size
  require place_after(@slots, count) == @next_place(), @next_place().item < 0
  claim count == @slots.size

  if count < @slots.size { prove @slots[count].place.field == @next_place().field }
}

// Searching.

// The string's first user, if it has one, is among the first `count` slots, which `link` leads to.
spec fn StringPool.is_searching(self, string: [u8], count: Int, link: u32) -> Bool {
  0 <= count <= @slots.size
    and link == link_before(@slots, count, @buckets.count, bucket_bits(hash_of(@hasher, string)))
    and if @holds(string) { @first_user(string).first < count }
}

proof fn StringPool.has_first_user(self, layout: Layout, string: [u8]) {
  require @is_orderly(layout), @holds(string)

  spec slot = @first_user(string)
  claim 0 <= slot.first < @slots.size and @slots[slot.first] == slot and slot.string == string
}

proof fn StringPool.is_ahead(self, layout: Layout, string: [u8], count: Int, link: u32) {
  require @is_orderly(layout), @is_searching(string, count, link)

  spec bits = bucket_bits(hash_of(@hasher, string))
  spec node = node_before(@slots, count, @buckets.count, bits)
  claim if @holds(string) { 0 <= @first_user(string).first <= node }
  claim if node < 0 {
    link == 0
  } else {
    link == @slots[node].link
      and link != 0
      and @links.field_of(link) == @slots[node].at
      and @links.is_to_first_item(link) == (@slots[node].place.item == 0)
      and @links.has_tag_of(link, @slots[node].hash)
  }

  if node >= 0 { @has_link(layout, node) }
  if @holds(string) {
    @has_first_user(layout, string)
    no_node_is_later(@slots, count, @buckets.count, bucket_of(@buckets.count, bits))
  }
}

proof fn StringPool.has_link(self, layout: Layout, number: Int) {
  require @is_orderly(layout), 0 <= number < @slots.size, @slots[number].first == number

  spec slot = @slots[number]
  claim slot.link != 0
    and @links.field_of(slot.link) == slot.at
    and @links.is_to_first_item(slot.link) == (slot.place.item == 0)
    and @links.has_tag_of(slot.link, slot.hash)

  @links.link_has_parts(@end, layout.has_lists, slot.at, slot.place.item == 0, slot.hash)
}

proof fn StringPool.visits_node(
  self,
  layout: Layout,
  buffer: [u8],
  string: [u8],
  count: Int,
  link: u32,
) {
  require @is_sound(layout, buffer), @is_searching(string, count, link), link != 0

  spec hash = hash_of(@hasher, string)
  spec node = node_before(@slots, count, @buckets.count, bucket_bits(hash))
  claim 0 <= node < count
    and @slots[node].first == node
    and @links.field_of(link) == @slots[node].at
    and @links.is_to_first_item(link) == (@slots[node].place.item == 0)
    and number_at(@slots, @slots[node].at) == node
    and @back_after(count) < @back_after(node) <= @end
  claim if @slots[node].string == string {
    @links.has_tag_of(link, hash) and @holds(string) and link == @first_user(string).link
  } else {
    @is_searching(string, node, word(buffer, @slots[node].at + 4))
  }

  @is_ahead(layout, string, count, link)
  if @holds(string) { @has_first_user(layout, string) }
}

proof fn StringPool.misses(self, layout: Layout, string: [u8], count: Int) {
  require @is_orderly(layout), @is_searching(string, count, 0)
  claim not @holds(string)

  @is_ahead(layout, string, count, 0)
}

proof fn StringPool.has_bounds(self, layout: Layout, buffer: [u8], number: Int) {
  require @is_intact(layout, buffer), 0 <= number < @slots.size

  spec slot = @slots[number]
  claim word(buffer, slot.at) == slot.back and (slot.at < @back) == (slot.place.item < 0)
  claim if slot.place.item == 0 { slot.end == slot.at }
  claim if slot.place.item > 0 { slot.at >= 8 and slot.end == word(buffer, slot.at - 8) }

  if number > 0 { prove @allows(layout, number - 1, @slots[number - 1]) }
}

proof fn StringPool.has_field_before(self, layout: Layout, buffer: [u8], number: Int) {
  require @is_intact(layout, buffer), 0 <= number < @slots.size, @slots[number].place.item < 0

  spec slot = @slots[number]
  spec field = slot.place.field
  spec before = layout.string_position(field - 1)
  spec array_end = word(buffer, before) + 8 * word(buffer, before + 4)
  claim 0 <= field <= slot.at and slot.at == layout.string_position(field)
  claim if field == 0 {
    slot.end == @end
  } else if layout.string_is_list(field - 1) and word(buffer, before + 4) > 0 {
    array_end <= @end and slot.end == word(buffer, array_end - 8)
  } else {
    slot.end == word(buffer, before)
  }

  layout.string_positions_rise(field)
  if number > 0 { @has_list(layout, number - 1) }
}

// Adding a slot.

proof fn StringPool.adds_later_user(
  self,
  layout: Layout,
  buffer: [u8],
  earlier: StringPool<n>,
  before: [u8],
  at: Int,
) {
  require earlier.is_ready(layout, before, at, 0), not @slots.is_empty()

  spec slot = @slots[@slots.size - 1]

  require identical(self, StringPool { ..earlier, slots: earlier.slots + [slot] })
  require (slot == earlier.absent_slot(at) and slot.place.item < 0)
    or (earlier.holds(slot.string)
      and not earlier.wants_list(layout)
      and slot == earlier.later_slot(at, slot.string))
  require same_outside(buffer, before, at, at + 8),
    word(buffer, at) == @back,
    word(buffer, at + 4) == slot.link

  claim @is_sound(layout, buffer)

  if earlier.holds(slot.string) { earlier.has_first_user(layout, slot.string) }
  earlier.is_vacant(layout, at, 0)
  prove @allows(layout, earlier.slots.size, slot)
  prove @is_orderly(layout)
  fields_stay(earlier.slots, buffer, before, -1)
  earlier.strings_stay(layout, buffer, before, at)
  prove @is_intact(layout, buffer)
  chains_stay(earlier.slots, slot, @buckets, buffer, before)
}

proof fn StringPool.is_vacant(self, layout: Layout, at: Int, room: Int) {
  require @is_orderly(layout), @has_room(layout, at, room), room >= 0
  claim every slot in @slots {
    slot.field_avoids(at, at + 8) and slot.string_avoids(at, at + 8)
  }

  claim every slot in @slots { slot.place.field <= @next_place().field }
  claim at % 4 == 0 and at + 8 <= @end and if @next_place().item >= 0 { at >= @back }
}

// Nothing has changed but the field at `at`, and the bytes in `from..to`.
spec fn same_but_for(buffer: [u8], before: [u8], at: Int, from: Int, to: Int) -> Bool {
  buffer.size == before.size and every other in 0..buffer.size {
    at <= other < at + 8 or from <= other < to or buffer[other] == before[other]
  }
}

proof fn StringPool.adds_list(
  self,
  layout: Layout,
  buffer: [u8],
  earlier: StringPool<n>,
  before: [u8],
  at: Int,
  item_count: Int,
) {
  spec slot = earlier.list_slot(at, item_count)

  require earlier.is_ready(layout, before, at, earlier.back - @back), earlier.wants_list(layout)
  require identical(self, StringPool { ..earlier, slots: earlier.slots + [slot], back: @back })
  require @back == slot.back, item_count > 0, same_but_for(buffer, before, at, @back, earlier.back)
  require word(buffer, at) == @back, word(buffer, at + 4) == item_count

  claim @is_sound(layout, buffer)

  earlier.is_vacant(layout, at, earlier.back - @back)
  prove @allows(layout, earlier.slots.size, slot)
  prove @is_orderly(layout)
  fields_stay(earlier.slots, buffer, before, -1)
  earlier.strings_stay(layout, buffer, before, at)
  prove @is_intact(layout, buffer)
  chains_stay(earlier.slots, slot, @buckets, buffer, before)
  @skips_slot(buffer, earlier.slots.size)
}

proof fn chains_stay<n>(
  slots: [Slot],
  slot: Slot,
  buckets: Buckets<n>,
  buffer: [u8],
  before: [u8],
) {
  require are_chained(slots, buckets, before, slots.size), same_fields(slots, buffer, before, -1)
  require every bits: u32 { buckets.head(buffer, bits) == buckets.head(before, bits) }
  claim are_chained(slots + [slot], buckets, buffer, slots.size)

  links_stay(slots, slot, buckets.count)
}

proof fn StringPool.adds_first_user(
  self,
  layout: Layout,
  buffer: [u8],
  earlier: StringPool<n>,
  before: [u8],
  at: Int,
  string: [u8],
) {
  spec slot = earlier.new_slot(at, string, hash_of(@hasher, string))

  require earlier.is_ready(layout, before, at, string.size + 1), not earlier.holds(string)
  require identical(self, StringPool {
    ..earlier,
    slots: earlier.slots + [slot],
    back: @back,
    count: @count,
  })

  require @back == slot.back, @count == earlier.count + 1
  require not earlier.wants_list(layout), same_but_for(buffer, before, at, @back, earlier.back)
  require word(buffer, at) == @back,
    appears_at(buffer, string, @back),
    buffer.get(earlier.back - 1) == 0

  claim @is_intact(layout, buffer) and are_chained(@slots, @buckets, buffer, earlier.slots.size)

  earlier.is_vacant(layout, at, string.size + 1)
  prove @allows(layout, earlier.slots.size, slot)
  prove @is_orderly(layout)
  fields_stay(earlier.slots, buffer, before, -1)
  earlier.strings_stay(layout, buffer, before, at)
  prove @is_intact(layout, buffer)
  same_heads(@buckets, buffer, before, if slot.place.item < 0 { at + 8 } else { 0 }, @back)
  chains_stay(earlier.slots, slot, @buckets, buffer, before)
}

// Linking a slot into its chain.

spec fn StringPool.has_inserted(
  self,
  buffer: [u8],
  earlier: StringPool<n>,
  before: [u8],
  at: Int,
  is_first_item: Bool,
  hash: u64,
) -> Bool {
  bucket = bucket_of(@buckets.count, bucket_bits(hash))
  word(buffer, at + 4) == earlier.buckets.head(before, bucket_bits(hash)) and every bits: u32 {
    @buckets.head(buffer, bits)
      == if bucket_of(@buckets.count, bits) == bucket {
        @links.link_to(at, is_first_item, hash)
      } else {
        earlier.buckets.head(before, bits)
      }
  }
}

proof fn StringPool.rehashes_slot(
  self,
  layout: Layout,
  buffer: [u8],
  earlier: StringPool<n>,
  before: [u8],
  number: Int,
) {
  require identical(self, StringPool { ..earlier, buckets: @buckets })
  require @buckets.count == earlier.buckets.count, @buckets.start == earlier.buckets.start
  require earlier.is_intact(layout, before), are_chained(@slots, earlier.buckets, before, number)
  require 0 <= number < @slots.size, @slots[number].first == number

  spec slot = @slots[number]

  require @has_inserted(buffer, earlier, before, slot.at, slot.place.item == 0, slot.hash)
  require buffer.size == before.size,
    every at in 0..buffer.size {
      slot.at + 4 <= at < slot.at + 8 or @buckets.cover(at) or buffer[at] == before[at]
    }

  claim @is_intact(layout, buffer) and are_chained(@slots, @buckets, buffer, number + 1)

  fields_stay(@slots, buffer, before, number)
  @strings_stay(layout, buffer, before, slot.at)
  link_after(@slots, number, @buckets.count)
}

proof fn StringPool.skips_slot(self, buffer: [u8], number: Int) {
  require 0 <= number < @slots.size, @slots[number].first != number
  require are_chained(@slots, @buckets, buffer, number)
  claim are_chained(@slots, @buckets, buffer, number + 1)
}

// Moving and resizing the buckets.

proof fn StringPool.survives_refit(
  self,
  layout: Layout,
  buffer: [u8],
  earlier: StringPool<n>,
  before: [u8],
) {
  spec is_resized = @buckets.count != earlier.buckets.count

  require identical(self, StringPool { ..earlier, buckets: @buckets }),
    earlier.is_sound(layout, before)
  require @buckets.lie_within(0, @back),
    every slot in @slots {
      slot.place.item >= 0 or @buckets.lie_within(slot.at + 8, @back)
    }

  require @buckets.moved_cleanly(buffer, earlier.buckets, before)
  require every bits: u32 {
    @buckets.head(buffer, bits) == if is_resized { 0 } else { earlier.buckets.head(before, bits) }
  }

  claim @is_intact(layout, buffer)
  claim are_chained(@slots, @buckets, buffer, if is_resized { 0 } else { @slots.size })
}

spec fn StringPool.is_rehashing(
  self,
  layout: Layout,
  buffer: [u8],
  done: Int,
  previous_back: Int,
) -> Bool {
  0 <= done <= @slots.size
    and @is_intact(layout, buffer)
    and are_chained(@slots, @buckets, buffer, done)
    and previous_back == @back_after(done)
}

spec fn StringPool.only_links_differ(self, a: [u8], b: [u8]) -> Bool {
  a.size == b.size
    and every at in 0..a.size { owns(@slots, at) or @buckets.cover(at) or a[at] == b[at] }
}

// Finishing.

spec fn StringPool.is_finishing(
  self,
  layout: Layout,
  buffer: [u8],
  done: Int,
  previous_back: Int,
) -> Bool {
  0 <= done <= @slots.size
    and @is_orderly(layout)
    and are_final(@slots, buffer, done)
    and are_pending(@slots, buffer, done)
    and previous_back == @back_after(done)
}

spec fn only_fields_differ(slots: [Slot], a: [u8], b: [u8]) -> Bool {
  a.size == b.size and every at in 0..a.size { owns(slots, at) or a[at] == b[at] }
}

proof fn StringPool.reads_slot(self, layout: Layout, buffer: [u8], number: Int) {
  require @is_orderly(layout), 0 <= number < @slots.size
  require are_final(@slots, buffer, number), are_pending(@slots, buffer, number)

  spec slot = @slots[number]
  spec first_at = @links.field_of(slot.link)
  claim @allows(layout, number, slot) and slot.end == @back_after(number)
  claim word(buffer, slot.at) == slot.back
  claim if slot.first != number { word(buffer, slot.at + 4) == slot.second_word() }
  claim if 0 <= slot.first < number {
    slot.link != 0
      and 0 <= first_at <= @end - 8
      and word(buffer, first_at) == slot.offset
      and word(buffer, first_at + 4) == slot.string.size
  }

  if 0 <= slot.first < number { @has_link(layout, slot.first) }
}

proof fn finishes_slot(slots: [Slot], buffer: [u8], before: [u8], number: Int) {
  require are_apart(slots), 0 <= number < slots.size
  require are_final(slots, before, number), are_pending(slots, before, number)

  spec slot = slots[number]

  require same_outside(buffer, before, slot.at, slot.at + 8)
  require word(buffer, slot.at) == slot.offset, word(buffer, slot.at + 4) == slot.size()

  claim are_final(slots, buffer, number + 1) and are_pending(slots, buffer, number + 1)
}

// What the packer needs to know.

// A number or padding may be written between the last string field and the buckets.
internal proof fn StringPool.survives_write(
  self,
  layout: Layout,
  buffer: [u8],
  before: [u8],
  from: Int,
  to: Int,
) {
  require @is_sound(layout, before), same_outside(buffer, before, from, to)
  require end_by(@slots, from), to <= @back, @buckets.lie_within(to, @back)
  claim @is_sound(layout, buffer)
}

// Nothing at the back has changed but the arrays.
internal spec fn StringPool.keeps_strings(self, buffer: [u8], before: [u8]) -> Bool {
  buffer.size == before.size and every at in 0..buffer.size {
    if @back <= at < @end { owns(@slots, at) or buffer[at] == before[at] }
  }
}

internal proof fn StringPool.has_string_of(
  self,
  layout: Layout,
  buffer: [u8],
  before: [u8],
  number: Int,
) {
  require @is_sound(layout, before), @keeps_strings(buffer, before)
  require 0 <= number < @slots.size, @slots[number].first >= 0
  claim has_string(buffer, @slots[number].offset, @slots[number].string, @back, @end)

  first = @slots[@slots[number].first]
  prove has_string(buffer, first.offset, first.string, @back, @end)
}

internal proof fn StringPool.has_items_at_back(self, layout: Layout, buffer: [u8]) {
  require @is_sound(layout, buffer)
  claim every slot in @slots {
    slot.at + 8 <= @end and (slot.place.item >= 0) == (slot.at >= @back)
  }
}

internal proof fn StringPool.keeps_apart(self, layout: Layout, buffer: [u8]) {
  require @is_sound(layout, buffer)
  claim every slot in @slots {
    every other in @slots {
      other.string_avoids(slot.at, slot.at + 8)
        and (slot.place == other.place or other.field_avoids(slot.at, slot.at + 8))
    }
  }
}
