// Stores each of a reply's strings once, downward from the end of the buffer.
//
// Repeats are found by a chained hash table, which can't use the heap and mustn't take room from
// the entries. So its nodes are the records' own string fields. Until `finish`, such a field holds:
//
//     the field is                    first word    second word
//     its string's first user         back          a link to the next node in its chain, or 0
//     a later user of that string     back          a link to the first user
//     absent                          back          0
//
// Here back is where the strings began just after the field was written. So a field is a first
// user if its back is below the previous string field's, and its string lies between the two.
//
// A string list's field has its final words from the start, and the first of those is a back too.
// Each of its items then counts as a string field. An empty list is kept as an absent string is.

part proofs/string_pool

import ./buckets { Buckets, Gap, bucket_of, max_unborrowed_size, same_heads }
import ./corruption { corrupt }
import ./format { has_string }
import ./hasher { Hasher }
import ./layout { Field, Layout }
import ./links { Link, LinkForm }
import ./regions { same_outside, same_within, word }
import ./sizes { ItemCount }

// Each method must be given the same layout and buffer. `n` is the number of buckets on the stack.
internal type StringPool<n> {
  pub readonly end: u32,
  pub readonly back: u32,
  pub readonly hasher: Hasher,
  links: LinkForm,
  count: Size = 0,
  pub readonly buckets: Buckets<n> = Buckets.new(),
  pub readonly slots: ProofOnly<List<Slot>> = proof_only([]),
}
  claim @count <= @end - @back and @buckets.lie_within(0, @end)
  claim if @buckets.is_in_buffer() { @end > max_unborrowed_size }

// What the proofs remember of a string field. `first` is the number of the slot that first used its
// string, or -1 if it has none. The strings began at `end` before it was written, and `back` after.
internal spec data Slot {
  place: Place,
  at: Int,
  back: Int,
  end: Int,
  first: Int = -1,
  string: List<u8> = [],
  offset: Int = 0,
  hash: u64 = 0,
  link: u32 = 0,
}

// Which of the records' string fields a slot belongs to, and which of its items it is, or -1 for
// the field itself. The rest describe a list that has items.
internal spec data Place {
  field: Int,
  item: Int = -1,
  list_at: Int = 0,
  array: Int = 0,
  item_count: Int = 0,
}

internal fn StringPool.new(layout: Layout, end: u32, hash_seed: u64) -> StringPool<n> {
  claim result.end == end and result.back == end and result.slots.is_empty()
  claim result.buckets.lie_within(0, 0)
  claim every buffer: List<u8> {
    if end <= buffer.size { result.is_sound(layout, buffer) }
  }

  links = LinkForm.new(end, layout.has_lists)
  StringPool { end, back: end, hasher: Hasher.new(hash_seed), links }
}

internal fn StringPool.has(self, layout: Layout, buffer: [u8], string: [u8]) -> Bool {
  require @end <= buffer.size
  claim never panics except [corrupt]
  claim if @is_sound(layout, buffer) { corrupt never called }
  claim if @back == @end { not result }
  claim if @is_sound(layout, buffer) { result == @holds(string) }

  proof if @is_sound(layout, buffer) and @holds(string) { @has_first_user(layout, string) }

  // This saves hashing a huge string that's about to be turned away.
  if string.size >= @end - @back { return false }
  @find(layout, buffer, string, @hasher.hash(string)) is not none
}

// Whether an entry that leaves this gap can be written without a call to `prepare`.
internal fn StringPool.is_prepared(self, gap: Gap, item_count: ItemCount) -> Bool {
  require gap.is_real()

  @buckets.suit(gap, @count + item_count)
}

// Gets the hash table ready for an entry that leaves this gap, and has this many items.
internal fn StringPool.prepare(
  edit self,
  layout: Layout,
  edit buffer: [u8],
  record_count: Size,
  gap: Gap,
  item_count: ItemCount,
) {
  spec was_ready = (old self).is_sound(layout, old buffer)
    and (old self).has_fields(record_count * layout.string_fields.size)
    and end_by(old @slots, gap.start)

  require record_count * layout.record_size <= gap.start <= gap.end <= @back, @end <= buffer.size
  claim never panics except [corrupt]
  claim if was_ready { corrupt never called }
  claim if was_ready {
    @is_sound(layout, buffer) and @buckets.lie_within(gap.start, gap.end)
  }

  claim if was_ready {
    every at in 0..buffer.size {
      owns(@slots, at)
        or @buckets.cover(at)
        or buffer[at] == if (old @buckets).cover(at) { 0 } else { (old buffer)[at] }
    }
  }

  if @is_prepared(gap, item_count) { return }
  were_emptied = @buckets.refit(edit buffer, gap, @count + item_count)
  proof if was_ready { @survives_refit(layout, buffer, old self, old buffer) }
  if were_emptied { @walk(:rehash, layout, edit buffer, record_count) }
}

// What a walk does to each string field and item.
type Pass = rehash | finish

// Visits the string fields and items in the order in which they were written, since each one's
// string ends at the back of the one before. It's inline so that choosing a pass costs nothing.
inline fn StringPool.walk(
  edit self,
  pass: Pass,
  layout: Layout,
  edit buffer: [u8],
  record_count: Size,
) {
  spec was_ready = (old self).is_partway(pass, layout, old buffer, 0, old @end)
    and (old self).has_fields(record_count * layout.string_fields.size)

  require record_count * layout.record_size <= @end <= buffer.size
  claim never panics except [corrupt]
  claim if was_ready { corrupt never called }
  claim if was_ready {
    @is_partway(pass, layout, buffer, @slots.size, @back)
      and @has_kept_the_rest(pass, buffer, old buffer)
  }

  claim if pass == :finish { identical(self, old self) }

  spec var done = 0
  var previous_back = @end
  for record in 0..record_count {
    spec first_field = record * layout.string_fields.size

    invariant if was_ready { place_after(@slots, done) == Place { field: first_field } }
    invariant if was_ready {
      @is_partway(pass, layout, buffer, done, previous_back)
        and @has_kept_the_rest(pass, buffer, old buffer)
    }

    for i, field in layout.string_fields {
      invariant if was_ready {
        place_after(@slots, done) == Place { field: first_field + i }
      }

      invariant if was_ready {
        @is_partway(pass, layout, buffer, done, previous_back)
          and @has_kept_the_rest(pass, buffer, old buffer)
      }

      proof layout.string_is_among(record_count, record, i)
      proof if was_ready { @reaches_field(layout, buffer, done) }
      at = record * layout.record_size + field.offset
      previous_back = if has_items(layout, field, buffer, at) {
        @walk_items(pass, layout, edit buffer, at)
      } else {
        @visit(pass, layout, edit buffer, at, false, previous_back)
      }

      spec done = number_after_field(@slots, done)
    }
  }

  proof if was_ready { @reaches_end(layout, done) }
}

// Visits the items of the list whose field is at `at`, and returns the last one's back.
inline fn StringPool.walk_items(
  edit self,
  pass: Pass,
  layout: Layout,
  edit buffer: [u8],
  at: Size,
) -> u32 {
  spec number = number_at(old @slots, at)
  spec was_ready = (old self).is_whole_list(number)
    and (old self).is_partway(pass, layout, old buffer, number, (old self).back_after(number))

  require at + 8 <= @end <= buffer.size
  claim never panics except [corrupt]
  claim if was_ready { corrupt never called }
  claim if was_ready {
    @is_partway(pass, layout, buffer, number_after_field(@slots, number), result)
      and @has_kept_the_rest(pass, buffer, old buffer)
  }

  claim if pass == :finish { identical(self, old self) }

  proof if was_ready and pass == :rehash { @skips_slot(buffer, number) }
  (array, item_count) = @array_of(buffer, at)
  var previous_back = array
  for item in 0..item_count {
    invariant if was_ready {
      @is_partway(pass, layout, buffer, number + 1 + item, previous_back)
        and @has_kept_the_rest(pass, buffer, old buffer)
    }

    proof if was_ready { @has_item(layout, number, item) }
    previous_back = @visit(pass, layout, edit buffer, array + 8 * item, item == 0, previous_back)
  }

  previous_back
}

// Returns the back that the field had.
inline fn StringPool.visit(
  edit self,
  pass: Pass,
  layout: Layout,
  edit buffer: [u8],
  at: Size,
  is_first_item: Bool,
  previous_back: u32,
) -> u32 {
  match pass {
    :rehash => @rehash_field(layout, edit buffer, at, is_first_item, previous_back)
    :finish => @finish_field(layout, edit buffer, at, previous_back)
  }
}

// Puts a field in its chain if it's a first user, and returns its back.
inline fn StringPool.rehash_field(
  edit self,
  layout: Layout,
  edit buffer: [u8],
  at: Size,
  is_first_item: Bool,
  previous_back: u32,
) -> u32 {
  spec number = number_at(old @slots, at)
  spec was_ready = is_string(old @slots, number)
    and is_first_item == ((old @slots)[number].place.item == 0)
    and (old self).is_rehashing(layout, old buffer, number, previous_back)

  require at + 8 <= @end <= buffer.size
  claim never panics except [corrupt]
  claim if was_ready { corrupt never called }
  claim if was_ready {
    @is_rehashing(layout, buffer, number + 1, result) and @only_links_differ(buffer, old buffer)
  }

  back = buffer.load_le32(at)
  prove if was_ready {
    back == @slots[number].back and previous_back == @slots[number].end
  }

  if back < previous_back {
    string = string_between(buffer, back, previous_back)
    prove if was_ready { string == @slots[number].string }
    hash = @hasher.hash(string)
    prove if was_ready { hash == @slots[number].hash }

    @insert(edit buffer, at, is_first_item, hash)
    proof if was_ready { @rehashes_slot(layout, buffer, old self, old buffer, number) }
  } else {
    proof if was_ready { @skips_slot(buffer, number) }
  }

  back
}

// Gives a field its final offset and size, and returns the back that it had.
inline fn StringPool.finish_field(
  self,
  layout: Layout,
  edit buffer: [u8],
  at: Size,
  previous_back: u32,
) -> u32 {
  spec number = number_at(@slots, at)
  spec was_ready =
    is_string(@slots, number) and @is_finishing(layout, old buffer, number, previous_back)

  require at + 8 <= @end <= buffer.size
  claim never panics except [corrupt]
  claim if was_ready { corrupt never called }
  claim if was_ready {
    @is_finishing(layout, buffer, number + 1, result)
      and only_fields_differ(@slots, buffer, old buffer)
  }

  proof if was_ready { @reads_slot(layout, buffer, number) }
  back = buffer.load_le32(at)
  link = buffer.load_le32(at + 4)
  if back < previous_back {
    buffer.store_le32(at + 4, previous_back - back - 1)
  } else {
    // A first user comes before the others, so it's already final.
    buffer.store_le64(at, if link == 0 { 0 } else { buffer.load_le64(@field_of(link)) })
  }

  proof if was_ready { finishes_slot(@slots, buffer, old buffer, number) }
  back
}

// Writes the field at `at`, and stores its string if that's new. The caller has checked that
// there's room, and must write every string field, in order, by this, `put_absent` or `put_array`.
internal inline fn StringPool.put(
  edit self,
  layout: Layout,
  edit buffer: [u8],
  at: Size,
  string: [u8],
  is_first_item: Bool = false,
) {
  spec room = if (old self).holds(string) { 0 } else { string.size + 1 }
  spec was_ready = (old self).is_ready(layout, old buffer, at, room)
    and (old self).wants_string(layout, is_first_item)

  require at + 8 <= @end <= buffer.size
  claim never panics except [corrupt]
  claim if was_ready { corrupt never called }
  claim if was_ready { @is_sound(layout, buffer) and @back == old @back - room }
  claim if was_ready {
    @slots.last() is some(slot)
      and slot.first >= 0
      and slot.string == string
      and slot.place == (old self).next_place()
  }

  claim @has_put(buffer, old self, old buffer, at)

  hash = @hasher.hash(string)
  if @find(layout, buffer, string, hash) is some(first_user) {
    buffer.store_le32(at + 4, first_user)
    buffer.store_le32(at, @back)
    @slots = proof_only(@slots + [@later_slot(at, string)])
    proof if was_ready { @adds_later_user(layout, buffer, old self, old buffer, at) }
  } else {
    @slots = proof_only(@slots + [@new_slot(at, string, hash)])
    @back = u32.of(@back - string.size - 1) else corrupt()
    buffer[@back..@back + string.size].copy_from(string)
    buffer[@back + string.size] = 0
    buffer.store_le32(at, @back)
    @count += 1
    proof if was_ready {
      @adds_first_user(layout, buffer, old self, old buffer, at, string)
    }

    spec (earlier, before) = (self, buffer)
    @insert(edit buffer, at, is_first_item, hash)
    proof if was_ready {
      @rehashes_slot(layout, buffer, earlier, before, @slots.size - 1)
    }
  }
}

internal fn StringPool.put_absent(edit self, edit buffer: [u8], at: Size) {
  require at + 8 <= buffer.size
  claim never panics
  claim @slots == old @slots + [(old self).absent_slot(at)]
  claim @has_put(buffer, old self, old buffer, at)
  claim every layout: Layout {
    if (old self).is_ready(layout, old buffer, at, 0) and (old self).next_place().item < 0 {
      @is_sound(layout, buffer)
    }
  } by {
    @adds_later_user(layout, buffer, old self, old buffer, at)
  }

  buffer.store_le64(at, @back)
  @slots = proof_only(@slots + [@absent_slot(at)])
}

// Writes a string list's field at `at`, and sets its array aside, which then starts at `back`. The
// caller must `put` each of its items next.
internal fn StringPool.put_array(edit self, edit buffer: [u8], at: Size, item_count: Size) {
  spec room = old @back % 4 + 8 * item_count

  require at + 8 <= @end <= buffer.size
  claim never panics except [corrupt]
  claim if room <= old @back { corrupt never called }
  claim @back == old @back - room and @slots == old @slots + [(old self).list_slot(at, item_count)]
  claim @has_put(buffer, old self, old buffer, at)
  claim every layout: Layout {
    if (old self).is_ready(layout, old buffer, at, room)
        and (old self).wants_list(layout)
        and item_count > 0 {
      @is_sound(layout, buffer)
    }
  } by {
    @adds_list(layout, buffer, old self, old buffer, at, item_count)
  }

  @slots = proof_only(@slots + [@list_slot(at, item_count)])
  top = @back - @back % 4
  buffer[top..@back].fill(0)
  @back = u32.of(top - 8 * item_count) else corrupt()
  buffer.store_le32(at, @back)
  buffer.store_le32(at + 4, u32(item_count))
}

// Gives each string field its final offset and size. The pool can't be used again.
internal fn StringPool.finish(edit self, layout: Layout, edit buffer: [u8], record_count: Size) {
  spec was_ready = (old self).is_sound(layout, old buffer)
    and (old self).has_fields(record_count * layout.string_fields.size)

  require record_count * layout.record_size <= @end <= buffer.size
  claim never panics except [corrupt]
  claim if was_ready { corrupt never called }
  claim identical(self, old self)
  claim if was_ready { are_final(@slots, buffer, @slots.size) }
  claim if was_ready {
    every at in 0..buffer.size {
      owns(@slots, at) or buffer[at] == if @buckets.cover(at) { 0 } else { (old buffer)[at] }
    }
  }

  @buckets.release(edit buffer)
  @walk(:finish, layout, edit buffer, record_count)
}

// Returns a link to the string's first user.
inline fn StringPool.find(self, layout: Layout, buffer: [u8], string: [u8], hash: u64) -> Link? {
  spec is_ready = @is_sound(layout, buffer) and hash == hash_of(@hasher, string)

  require @end <= buffer.size
  claim never panics except [corrupt]
  claim if is_ready { corrupt never called }
  claim terminates
  claim if is_ready {
    result == if @holds(string) { @first_user(string).link } else { none }
  }

  var link = @buckets.get(buffer, bucket_bits(hash))
  var steps_left = @end
  spec var passed = Int(@slots.size)
  while link != 0 {
    invariant if is_ready { @is_searching(string, passed, link) }
    invariant if is_ready { steps_left >= @end - @back_after(passed) }
    decreases steps_left

    spec node = node_before(@slots, passed, @buckets.count, bucket_bits(hash))
    proof if is_ready { @visits_node(layout, buffer, string, passed, link) }
    at = @field_of(link)
    if @links.has_tag_of(link, hash)
        and @stored(layout, buffer, at, @links.is_to_first_item(link)) == string {
      return link
    }

    // Each node has a string of its own, so a chain has no more of them than the buffer has bytes.
    if steps_left == 0 { corrupt() }
    steps_left -= 1
    link = buffer.load_le32(at + 4)
    spec passed = node
  }

  proof if is_ready { @misses(layout, string, passed) }
  none
}

// The string whose first user is the field at `at`.
fn StringPool.stored(self, layout: Layout, buffer: [u8], at: Size, is_first_item: Bool) -> [u8] {
  spec number = number_at(@slots, at)
  spec is_ready = @is_sound(layout, buffer)
    and number >= 0
    and @slots[number].first == number
    and is_first_item == (@slots[number].place.item == 0)

  require at + 8 <= @end <= buffer.size
  claim never panics except [corrupt]
  claim if is_ready { corrupt never called }
  claim if is_ready { result == @slots[number].string }

  // A record's field lies below the back, and an item in an array above it.
  proof if is_ready { @has_bounds(layout, buffer, number) }
  previous_back = if at < @back {
    @back_before_field(layout, buffer, at)
  } else if is_first_item {
    u32(at)
  } else {
    buffer.le32(at - 8) else corrupt()
  }

  string_between(buffer, buffer.load_le32(at), previous_back)
}

// Where the strings began just before a record's field was written.
inline fn StringPool.back_before_field(self, layout: Layout, buffer: [u8], at: Size) -> u32 {
  spec number = number_at(@slots, at)
  spec is_ready = @is_intact(layout, buffer) and number >= 0 and @slots[number].place.item < 0

  require at + 8 <= @end <= buffer.size
  claim never panics except [corrupt]
  claim if is_ready { corrupt never called }
  claim if is_ready { result == @slots[number].end }

  proof if is_ready { @has_field_before(layout, buffer, number) }
  (before, field) = string_field_before(layout, at) else return @end
  if not has_items(layout, field, buffer, before) { return buffer.load_le32(before) }
  (array, item_count) = @array_of(buffer, before)
  buffer.load_le32(array + 8 * (item_count - 1))
}

// Whether this field, which is at `at` in the buffer, is a list that isn't empty.
inline fn has_items(layout: Layout, field: Field, buffer: [u8], at: Size) -> Bool {
  layout.has_lists and field.is_list() and buffer.load_le32(at + 4) > 0
}

// The offset and count in the field of a list that has items.
inline fn StringPool.array_of(self, buffer: [u8], at: Size) -> (u32, Int) {
  (array, item_count) = (buffer.load_le32(at), Int(buffer.load_le32(at + 4)))
  if array + 8 * item_count > @end { corrupt() }
  (array, item_count)
}

// The string that took the pool from `previous_back` down to `back`, without its zero.
inline fn string_between(buffer: [u8], back: u32, previous_back: u32) -> [u8] {
  if not (back < previous_back <= buffer.size) { corrupt() }
  buffer[back..previous_back - 1]
}

fn StringPool.insert(edit self, edit buffer: [u8], at: Size, is_first_item: Bool, hash: u64) {
  require at + 8 <= @end <= buffer.size
  claim never panics
  claim if (old @buckets).avoid(at, at + 8) {
    @has_inserted(buffer, old self, old buffer, at, is_first_item, hash)
  }

  claim every other in 0..buffer.size {
    at + 4 <= other < at + 8 or @buckets.cover(other) or buffer[other] == (old buffer)[other]
  }

  buffer.store_le32(at + 4, @buckets.get(buffer, bucket_bits(hash)))
  @buckets.set(edit buffer, bucket_bits(hash), @links.link(at, is_first_item, hash))
}

inline fn StringPool.field_of(self, link: Link) -> Size {
  at = @links.field_of(link)
  if at < 0 or at + 8 > @end { corrupt() }
  at
}

fn bucket_bits(hash: u64) -> u32 { u32(hash >> 32) }

// Takes the position of a record's string field in a buffer. Returns that of the one before it, and
// which of a record's fields it is.
fn string_field_before(layout: Layout, at: Size) -> (Size, Field)? {
  claim never panics
  claim if result is some((before, _)) { before < at }
  claim every number: Size {
    if not layout.string_fields.is_empty() and at == layout.string_position(number) {
      if number == 0 {
        result is none
      } else {
        result is some((before, field))
          and before == layout.string_position(number - 1)
          and field.is_list() == layout.string_is_list(number - 1)
      }
    }
  } by {
    layout.string_follows(number)
  }

  proof layout.string_offsets_rise()
  offset = at % layout.record_size
  earlier_count = layout.string_fields.partition_point(field => field.offset < offset)
  if earlier_count > 0 {
    field = layout.string_fields[earlier_count - 1]
    return (at - offset + field.offset, field)
  }

  last = try layout.string_fields.last()
  (try Size.of(at - offset - layout.record_size + last.offset), last)
}

internal spec fn StringPool.holds(self, string: [u8]) -> Bool {
  any slot in @slots { slot.first >= 0 and slot.string == string }
}

// Whether this byte is part of a string field.
internal spec fn owns(slots: [Slot], at: Int) -> Bool {
  any slot in slots { slot.at <= at < slot.at + 8 }
}

// The records' own fields end by this limit.
internal spec fn end_by(slots: [Slot], limit: Int) -> Bool {
  every slot in slots { slot.place.item >= 0 or slot.at + 8 <= limit }
}

internal spec fn StringPool.next_place(self) -> Place { place_after(@slots, @slots.size) }

// This many of the records' string fields are written, with all of their items.
internal spec fn StringPool.has_fields(self, count: Int) -> Bool {
  @next_place() == Place { field: count }
}

internal spec fn StringPool.wants_list(self, layout: Layout) -> Bool {
  @next_place().item < 0 and layout.string_is_list(@next_place().field)
}

internal spec fn StringPool.wants_string(self, layout: Layout, is_first_item: Bool) -> Bool {
  not @wants_list(layout) and is_first_item == (@next_place().item == 0)
}

// The buffer is as the top of this file describes it.
internal spec fn StringPool.is_sound(self, layout: Layout, buffer: [u8]) -> Bool {
  @is_intact(layout, buffer) and are_chained(@slots, @buckets, buffer, @slots.size)
}

// The next string field is at `at`, and nothing is in its way, or in that of `room` more bytes of
// strings.
internal spec fn StringPool.is_ready(
  self,
  layout: Layout,
  buffer: [u8],
  at: Int,
  room: Int,
) -> Bool {
  @is_sound(layout, buffer) and @has_room(layout, at, room)
}

internal spec fn StringPool.has_room(self, layout: Layout, at: Int, room: Int) -> Bool {
  next = @next_place()
  front = 8 + if next.item < 0 { at } else { next.list_at }
  not layout.string_fields.is_empty()
    and 0 <= at
    and 8 <= front <= @back - room
    and @buckets.lie_within(front, @back - room)
    and if next.item < 0 {
      at == layout.string_position(next.field) and end_by(@slots, at)
    } else {
      at == next.array + 8 * next.item and end_by(@slots, front)
    }
}

// One slot was added, and nothing was written outside its field, its string and the buckets.
internal spec fn StringPool.has_put(
  self,
  buffer: [u8],
  earlier: StringPool<n>,
  before: [u8],
  at: Int,
) -> Bool {
  @slots.last() is some(slot)
    and slot.at == at
    and @slots == earlier.slots + [slot]
    and buffer.size == before.size
    and every other in 0..buffer.size {
      at <= other < at + 8
        or @back <= other < earlier.back
        or @buckets.cover(other)
        or buffer[other] == before[other]
    }
}

// The first `count` fields have their string's offset and size, or their array's offset and count.
internal spec fn are_final(slots: [Slot], buffer: [u8], count: Int) -> Bool {
  every number, slot in slots {
    if number < count {
      word(buffer, slot.at) == slot.offset and word(buffer, slot.at + 4) == slot.size()
    }
  }
}

internal spec fn Slot.size(self) -> Int {
  if @first < 0 { @place.item_count } else { @string.size }
}
