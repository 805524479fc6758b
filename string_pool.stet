// Stores each of a reply's strings once, downward from the end of the buffer.
//
// Repeats are found by a chained hash table, which can't use the heap and mustn't take room from
// the entries. So its nodes are the records' own string fields. Until `finish`, such a field holds:
//
//     the field is                    first word    second word
//     its string's first user         back          a link to the next node in its chain, or 0
//     a later user of that string     back          a link to the first user
//     absent                          back          0
//
// Here back is where the strings began just after the field was written. So a field is a first
// user if its back is below the previous string field's, and its string lies between the two.
//
// A string list's field has its final words from the start, and the first of those is a back too.
// Each of its items then counts as a string field. An empty list is kept as an absent string is.

part proofs/string_pool

import ./buckets { Buckets, Gap, bucket_of, same_heads }
import ./format { has_string }
import ./hasher { Hasher }
import ./layout { Layout }
import ./regions { same_outside, same_within, word }

// A link is the position of a field's second word, so it's never 0. The bits that a position
// doesn't need hold part of the string's hash, which rules out most nodes without a comparison.
// A link to a list's first item has 1 added, since nothing else shows where an array starts.
type Link = u32

// Each method must be given the same layout and buffer. `n` is the number of buckets on the stack.
internal type StringPool<n> {
  pub readonly end: u32,
  pub readonly back: u32,
  pub readonly hasher: Hasher,
  position_mask: u32,
  count: Size = 0,
  pub readonly buckets: Buckets<n> = Buckets.new(),
  pub readonly slots: ProofOnly<List<Slot>> = proof_only([]),
}
  claim @count <= @end - @back and @buckets.lie_within(0, @end)
  claim if @buckets.is_in_buffer() { @end > 128 * 1024 }

// What the proofs remember of a string field. `first` is the number of the slot that first used its
// string, or -1 if it's absent. The strings began at `end` before it was written, and `back` after.
internal spec data Slot {
  at: Int,
  back: Int,
  end: Int,
  first: Int = -1,
  string: List<u8> = [],
  offset: Int = 0,
  hash: u64 = 0,
  link: u32 = 0,
}

internal fn StringPool.new(layout: Layout, end: u32, hash_seed: u64) -> StringPool<n> {
  claim result.end == end and result.back == end and result.slots.is_empty()
  claim result.buckets.lie_within(0, 0)
  claim every buffer: List<u8> {
    if end <= buffer.size { result.is_sound(layout, buffer) }
  }

  unused_bits: u32 = if layout.has_lists { 2 } else { 3 }
  position_mask = u32((1 << end.bit_width()) - 1) & ~unused_bits
  StringPool { end, back: end, hasher: Hasher.new(hash_seed), position_mask }
}

internal fn StringPool.has(self, layout: Layout, buffer: [u8], string: [u8]) -> Bool {
  require @end <= buffer.size
  claim never panics except [corrupt]
  claim if @is_sound(layout, buffer) { corrupt never called }
  claim if @back == @end { not result }
  claim if @is_sound(layout, buffer) { result == @holds(string) }

  proof if @is_sound(layout, buffer) and @holds(string) { @has_first_user(layout, string) }

  // This saves hashing a huge string that's about to be turned away.
  if string.size >= @end - @back { return false }
  @find(layout, buffer, string, @hasher.hash(string)) is not none
}

// Whether an entry that leaves this gap can be written without a call to `prepare`.
internal fn StringPool.is_prepared(self, gap: Gap, item_count: i128) -> Bool {
  require gap.is_real()

  @buckets.suit(gap, @count + item_count)
}

// Gets the hash table ready for an entry that leaves this gap, and has this many items.
internal fn StringPool.prepare(
  edit self,
  layout: Layout,
  edit buffer: [u8],
  record_count: Size,
  gap: Gap,
  item_count: i128,
) {
  spec was_ready = (old self).is_sound(layout, old buffer)
    and old @slots.size == record_count * layout.string_offsets.size
    and end_by(old @slots, gap.start)

  require record_count * layout.record_size <= gap.start <= gap.end <= @back, @end <= buffer.size
  claim never panics except [corrupt]
  claim if was_ready { corrupt never called }
  claim if was_ready {
    @is_sound(layout, buffer) and @buckets.lie_within(gap.start, gap.end)
  }

  claim if was_ready {
    every at in 0..buffer.size {
      owns(@slots, at)
        or @buckets.cover(at)
        or buffer[at] == if (old @buckets).cover(at) { 0 } else { (old buffer)[at] }
    }
  }

  if @is_prepared(gap, item_count) { return }
  were_emptied = @buckets.refit(edit buffer, gap, @count + item_count)
  proof if was_ready { @survives_refit(layout, buffer, old self, old buffer) }
  if not were_emptied { return }

  spec emptied = buffer
  var previous_back = @end
  for record in 0..record_count {
    spec done = record * layout.string_offsets.size

    invariant identical(self, StringPool { ..old self, buckets: @buckets })
    invariant if was_ready {
      @is_rehashing(layout, buffer, done, previous_back) and @only_links_differ(buffer, emptied)
    }

    for i, offset in layout.string_offsets {
      invariant if was_ready {
        @is_rehashing(layout, buffer, done + i, previous_back)
          and @only_links_differ(buffer, emptied)
      }

      proof layout.string_is_among(record_count, record, i)
      at = record * layout.record_size + offset
      previous_back = if has_items(layout, buffer, i, at) {
        @rehash_items(edit buffer, at)
      } else {
        @rehash_field(edit buffer, at, false, previous_back)
      }
    }
  }
}

// Rehashes the items of the list whose field is at `at`, and returns the last one's back.
fn StringPool.rehash_items(edit self, edit buffer: [u8], at: Size) -> u32 {
  require at + 8 <= @end <= buffer.size

  (array, item_count) = @array_of(buffer, at)
  var previous_back = array
  for item in 0..item_count {
    previous_back = @rehash_field(edit buffer, array + 8 * item, item == 0, previous_back)
  }

  previous_back
}

// Puts a field in its chain if it's a first user, and returns its back.
inline fn StringPool.rehash_field(
  edit self,
  edit buffer: [u8],
  at: Size,
  is_first_item: Bool,
  previous_back: u32,
) -> u32 {
  back = buffer.load_le32(at)
  if back < previous_back {
    string = string_between(buffer, back, previous_back)
    @insert(edit buffer, at, is_first_item, @hasher.hash(string))
  }

  back
}

// Writes the field at `at`, and stores its string if that's new. The caller has checked that
// there's room, and must write every string field, in order, by this, `put_absent` or `put_array`.
internal inline fn StringPool.put(
  edit self,
  layout: Layout,
  edit buffer: [u8],
  at: Size,
  string: [u8],
  is_first_item: Bool = false,
) {
  spec room = if (old self).holds(string) { 0 } else { string.size + 1 }
  spec was_ready = (old self).is_ready(layout, old buffer, at, room)

  require at + 8 <= @end <= buffer.size
  claim never panics except [corrupt]
  claim if was_ready { corrupt never called }
  claim if was_ready { @is_sound(layout, buffer) and @back == old @back - room }
  claim if was_ready {
    @slots.last() is some(slot) and slot.first >= 0 and slot.string == string
  }

  claim @has_put(buffer, old self, old buffer, at)

  hash = @hasher.hash(string)
  if @find(layout, buffer, string, hash) is some(first_user) {
    buffer.store_le32(at + 4, first_user)
    buffer.store_le32(at, @back)
    @slots = proof_only(@slots + [Slot { ..@first_user(string), at, back: @back, end: @back }])
    proof if was_ready { @adds_later_user(layout, buffer, old self, old buffer, at) }
  } else {
    @slots = proof_only(@slots + [@new_slot(at, string, hash)])
    @back = u32.of(@back - string.size - 1) else corrupt()
    buffer[@back..@back + string.size].copy_from(string)
    buffer[@back + string.size] = 0
    buffer.store_le32(at, @back)
    @count += 1
    proof if was_ready {
      @adds_first_user(layout, buffer, old self, old buffer, at, string)
    }

    spec (earlier, before) = (self, buffer)
    @insert(edit buffer, at, is_first_item, hash)
    proof if was_ready {
      @rehashes_slot(layout, buffer, earlier, before, @slots.size - 1)
    }
  }
}

internal fn StringPool.put_absent(edit self, edit buffer: [u8], at: Size) {
  require at + 8 <= buffer.size
  claim never panics
  claim @slots == old @slots + [Slot { at, back: @back, end: @back }]
  claim @has_put(buffer, old self, old buffer, at)
  claim every layout: Layout {
    if (old self).is_ready(layout, old buffer, at, 0) { @is_sound(layout, buffer) }
  } by {
    @adds_later_user(layout, buffer, old self, old buffer, at)
  }

  buffer.store_le64(at, @back)
  @slots = proof_only(@slots + [Slot { at, back: @back, end: @back }])
}

// Writes a string list's field at `at`, and sets its array aside, which then starts at `back`. The
// caller must `put` each of its items next.
internal fn StringPool.put_array(edit self, edit buffer: [u8], at: Size, item_count: Size) {
  require at + 8 <= @end <= buffer.size
  claim never panics except [corrupt]

  top = @back - @back % 4
  buffer[top..@back].fill(0)
  @back = u32.of(top - 8 * item_count) else corrupt()
  buffer.store_le32(at, @back)
  buffer.store_le32(at + 4, u32(item_count))
}

// Gives each string field its final offset and size. The pool can't be used again.
internal fn StringPool.finish(self, layout: Layout, edit buffer: [u8], record_count: Size) {
  spec was_ready =
    @is_sound(layout, old buffer) and @slots.size == record_count * layout.string_offsets.size

  require record_count * layout.record_size <= @end <= buffer.size
  claim never panics except [corrupt]
  claim if was_ready { corrupt never called }
  claim if was_ready { are_final(@slots, buffer, @slots.size) }
  claim if was_ready {
    every at in 0..buffer.size {
      owns(@slots, at) or buffer[at] == if @buckets.cover(at) { 0 } else { (old buffer)[at] }
    }
  }

  @buckets.release(edit buffer)
  spec released = buffer
  var previous_back = @end
  for record in 0..record_count {
    spec done = record * layout.string_offsets.size

    invariant if was_ready { @is_finishing(buffer, released, done, previous_back) }

    for i, offset in layout.string_offsets {
      invariant if was_ready { @is_finishing(buffer, released, done + i, previous_back) }

      proof layout.string_is_among(record_count, record, i)
      at = record * layout.record_size + offset
      previous_back = if has_items(layout, buffer, i, at) {
        @finish_items(edit buffer, at)
      } else {
        @finish_field(edit buffer, at, previous_back)
      }
    }
  }
}

// Finishes the items of the list whose field is at `at`, and returns the last one's back.
fn StringPool.finish_items(self, edit buffer: [u8], at: Size) -> u32 {
  require at + 8 <= @end <= buffer.size

  (array, item_count) = @array_of(buffer, at)
  var previous_back = array
  for item in 0..item_count {
    previous_back = @finish_field(edit buffer, array + 8 * item, previous_back)
  }

  previous_back
}

// Returns the back that the field had.
inline fn StringPool.finish_field(self, edit buffer: [u8], at: Size, previous_back: u32) -> u32 {
  back = buffer.load_le32(at)
  link = buffer.load_le32(at + 4)
  if back < previous_back {
    buffer.store_le32(at + 4, previous_back - back - 1)
  } else {
    // A first user comes before the others, so it's already final.
    buffer.store_le64(at, if link == 0 { 0 } else { buffer.load_le64(@field_of(link)) })
  }

  back
}

// Returns a link to the string's first user.
inline fn StringPool.find(self, layout: Layout, buffer: [u8], string: [u8], hash: u64) -> Link? {
  spec is_ready = @is_sound(layout, buffer) and hash == hash_of(@hasher, string)

  require @end <= buffer.size
  claim never panics except [corrupt]
  claim if is_ready { corrupt never called }
  claim terminates
  claim if is_ready {
    result == if @holds(string) { @first_user(string).link } else { none }
  }

  var link = @buckets.get(buffer, bucket_bits(hash))
  var steps_left = @end
  spec var passed = Int(@slots.size)
  while link != 0 {
    invariant if is_ready { @is_searching(string, passed, link) }
    decreases steps_left

    spec node = node_before(@slots, passed, @buckets.count, bucket_bits(hash))
    proof if is_ready { @visits_node(layout, buffer, string, passed, link) }
    at = @field_of(link)
    if (link & ~@position_mask) == @tag(hash)
        and @stored(layout, buffer, at, @is_to_first_item(link)) == string {
      return link
    }

    // Each node has a string of its own, so a chain has no more of them than the buffer has bytes.
    if steps_left == 0 { corrupt() }
    steps_left -= 1
    link = buffer.load_le32(at + 4)
    spec passed = node
  }

  proof if is_ready { @misses(layout, string, passed) }
  none
}

// The string whose first user is the field at `at`.
fn StringPool.stored(self, layout: Layout, buffer: [u8], at: Size, is_first_item: Bool) -> [u8] {
  spec number = @slots.find_where(slot => slot.at == at) else -1
  spec is_ready = @is_sound(layout, buffer) and number >= 0 and @slots[number].first == number

  require at + 8 <= @end <= buffer.size
  claim never panics except [corrupt]
  claim if is_ready { corrupt never called }
  claim if is_ready { result == @slots[number].string }

  proof if is_ready { @has_bounds(layout, buffer, number) }
  previous_back = if at < @back {
    @back_before_field(layout, buffer, at)
  } else if is_first_item {
    u32(at)
  } else {
    buffer.le32(at - 8) else corrupt()
  }

  string_between(buffer, buffer.load_le32(at), previous_back)
}

// Where the strings began just before a record's field was written.
inline fn StringPool.back_before_field(self, layout: Layout, buffer: [u8], at: Size) -> u32 {
  (before, i) = string_field_before(layout, at) else return @end
  if not has_items(layout, buffer, i, before) { return buffer.load_le32(before) }
  (array, item_count) = @array_of(buffer, before)
  buffer.load_le32(array + 8 * (item_count - 1))
}

// Whether the field at `at`, which is a record's string field `i`, is a list that isn't empty.
inline fn has_items(layout: Layout, buffer: [u8], i: Size, at: Size) -> Bool {
  layout.has_lists and layout.is_list[i] and buffer.load_le32(at + 4) > 0
}

// The offset and count in the field of a list that has items.
inline fn StringPool.array_of(self, buffer: [u8], at: Size) -> (u32, Int) {
  (array, item_count) = (buffer.load_le32(at), Int(buffer.load_le32(at + 4)))
  if array + 8 * item_count > @end { corrupt() }
  (array, item_count)
}

// The string that took the pool from `previous_back` down to `back`, without its zero.
inline fn string_between(buffer: [u8], back: u32, previous_back: u32) -> [u8] {
  if not (back < previous_back <= buffer.size) { corrupt() }
  buffer[back..previous_back - 1]
}

fn StringPool.insert(edit self, edit buffer: [u8], at: Size, is_first_item: Bool, hash: u64) {
  require at + 8 <= @end <= buffer.size
  claim never panics
  claim if (old @buckets).lie_within(at + 8, buffer.size) {
    @has_inserted(buffer, old self, old buffer, at, hash)
  }

  claim every other in 0..buffer.size {
    at + 4 <= other < at + 8 or @buckets.cover(other) or buffer[other] == (old buffer)[other]
  }

  buffer.store_le32(at + 4, @buckets.get(buffer, bucket_bits(hash)))
  position = at + if is_first_item { 5 } else { 4 }
  @buckets.set(edit buffer, bucket_bits(hash), u32(position) | @tag(hash))
}

inline fn StringPool.field_of(self, link: Link) -> Size {
  at = Int(link & @position_mask & ~3) - 4
  if at < 0 or at + 8 > @end { corrupt() }
  at
}

fn StringPool.is_to_first_item(self, link: Link) -> Bool { (link & @position_mask) % 2 == 1 }

// The checks that depend on what's in the buffer end here. `never panics` can't have a condition,
// but a claim that this isn't called can.
internal fn corrupt() -> never { panic("the string pool doesn't match its buffer") }

fn StringPool.tag(self, hash: u64) -> u32 { u32.wrap(hash) & ~@position_mask }
fn bucket_bits(hash: u64) -> u32 { u32(hash >> 32) }

// Takes the position of a record's string field in a buffer. Returns that of the one before it, and
// which of a record's string fields it is.
fn string_field_before(layout: Layout, at: Size) -> (Size, Size)? {
  claim never panics
  claim if result is some((before, i)) { before < at and i < layout.string_offsets.size }
  claim every number: Size {
    if not layout.string_offsets.is_empty() and at == layout.string_position(number) {
      if number == 0 {
        result is none
      } else {
        result is some((before, _)) and before == layout.string_position(number - 1)
      }
    }
  } by {
    layout.string_follows(number)
  }

  proof layout.string_offsets_rise()
  offset = at % layout.record_size
  earlier_count = layout.string_offsets.partition_point(other => other < offset)
  if earlier_count > 0 {
    return (at - offset + layout.string_offsets[earlier_count - 1], earlier_count - 1)
  }

  last = try layout.string_offsets.last()
  (try Size.of(at - offset - layout.record_size + last), layout.string_offsets.size - 1)
}

internal spec fn StringPool.holds(self, string: [u8]) -> Bool {
  any slot in @slots { slot.first >= 0 and slot.string == string }
}

// Whether this byte is part of a string field.
internal spec fn owns(slots: [Slot], at: Int) -> Bool {
  any slot in slots { slot.at <= at < slot.at + 8 }
}

internal spec fn end_by(slots: [Slot], limit: Int) -> Bool {
  every slot in slots { slot.at + 8 <= limit }
}

// The buffer is as the top of this file describes it.
internal spec fn StringPool.is_sound(self, layout: Layout, buffer: [u8]) -> Bool {
  @is_intact(layout, buffer) and are_chained(@slots, @buckets, buffer, @slots.size)
}

// The next string field is at `at`, and nothing is in its way, or in that of `room` more bytes of
// strings.
internal spec fn StringPool.is_ready(
  self,
  layout: Layout,
  buffer: [u8],
  at: Int,
  room: Int,
) -> Bool {
  @is_sound(layout, buffer)
    and not layout.string_offsets.is_empty()
    and at == layout.string_position(@slots.size)
    and end_by(@slots, at)
    and 0 <= at
    and at + 8 <= @back - room
    and @buckets.lie_within(at + 8, @back - room)
}

// One slot was added, and nothing was written outside its field, its string and the buckets.
internal spec fn StringPool.has_put(
  self,
  buffer: [u8],
  earlier: StringPool<n>,
  before: [u8],
  at: Int,
) -> Bool {
  @slots.last() is some(slot)
    and slot.at == at
    and @slots == earlier.slots + [slot]
    and buffer.size == before.size
    and every other in 0..buffer.size {
      at <= other < at + 8
        or @back <= other < earlier.back
        or @buckets.cover(other)
        or buffer[other] == before[other]
    }
}

// The first `count` fields have their string's offset and size.
internal spec fn are_final(slots: [Slot], buffer: [u8], count: Int) -> Bool {
  every number, slot in slots {
    if number < count {
      word(buffer, slot.at) == slot.offset and word(buffer, slot.at + 4) == slot.string.size
    }
  }
}
