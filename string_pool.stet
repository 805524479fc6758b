// Stores each of a reply's strings once, downward from the end of the buffer.
//
// Repeats are found by a chained hash table, which can't use the heap and mustn't take room from
// the entries. So its nodes are the records' own string fields. Until `finish`, such a field holds:
//
//     the field is                    first word    second word
//     its string's first user         back          a link to the next node in its chain, or 0
//     a later user of that string     back          a link to the first user
//     absent                          back          0
//
// Here back is where the strings began just after the field was written. So a field is a first
// user if its back is below the previous string field's, and its string lies between the two.

import ./buckets { Buckets, Gap }
import ./hasher { Hasher }
import ./layout { Layout }

// A link is the position of a field's second word, so it's never 0. The bits that a position
// doesn't need hold part of the string's hash, which rules out most nodes without a comparison.
type Link = u32

// Each method must be given the same layout and buffer.
internal type StringPool {
  pub readonly end: u32,
  pub readonly back: u32,
  hasher: Hasher,
  position_mask: u32,
  count: Size = 0,
  buckets: Buckets = Buckets.new(),
}

internal fn StringPool.new(end: u32, hash_seed: u64) -> StringPool {
  position_mask = u32((1 << end.bit_width()) - 1) & ~3
  StringPool { end, back: end, hasher: Hasher.new(hash_seed), position_mask }
}

internal fn StringPool.has(self, layout: Layout, buffer: [u8], string: [u8]) -> Bool {
  claim if @back == @end { not result }

  // This saves hashing a huge string that's about to be turned away.
  if string.size >= @end - @back { return false }
  @find(layout, buffer, string, @hasher.hash(string)) is not none
}

// Whether an entry that leaves this gap can be written without a call to `prepare`.
internal fn StringPool.is_prepared(self, gap: Gap) -> Bool { @buckets.suit(gap, @count) }

// Gets the hash table ready for an entry that leaves this gap. The records so far end at `front`.
internal fn StringPool.prepare(
  edit self,
  layout: Layout,
  edit buffer: [u8],
  front: Size,
  gap: Gap,
) {
  if @is_prepared(gap) { return }
  were_emptied = @buckets.refit(edit buffer, gap, @count)
  if not were_emptied { return }

  var previous_back = @end
  each_string_field(layout, front, at => {
    back = buffer.load_le32(at)
    if back < previous_back {
      @insert(edit buffer, at, @hasher.hash(buffer[back..previous_back - 1]))
    }

    previous_back = back
  })
}

// Writes the field at `at`, and stores its string if that's new. The caller has checked that
// there's room, and must write every string field, in order, by this or by `put_absent`.
internal inline fn StringPool.put(
  edit self,
  layout: Layout,
  edit buffer: [u8],
  at: Size,
  string: [u8],
) {
  hash = @hasher.hash(string)
  if @find(layout, buffer, string, hash) is some(first_user) {
    buffer.store_le32(at + 4, first_user)
  } else {
    @back -= u32(string.size + 1)
    buffer[@back..@back + string.size].copy_from(string)
    buffer[@back + string.size] = 0
    @insert(edit buffer, at, hash)
    @count += 1
  }

  buffer.store_le32(at, @back)
}

internal fn StringPool.put_absent(self, edit buffer: [u8], at: Size) {
  buffer.store_le64(at, @back)
}

// Gives each string field below `front` its final offset and size. The pool can't be used again.
internal fn StringPool.finish(self, layout: Layout, edit buffer: [u8], front: Size) {
  @buckets.release(edit buffer)
  var previous_back = @end
  each_string_field(layout, front, at => {
    back = buffer.load_le32(at)
    link = buffer.load_le32(at + 4)
    if back < previous_back {
      buffer.store_le32(at + 4, previous_back - back - 1)
      previous_back = back
    } else {
      // A first user comes before the others, so it's already final.
      buffer.store_le64(at, if link == 0 { 0 } else { buffer.load_le64(@field_of(link)) })
    }
  })
}

// Returns a link to the string's first user.
inline fn StringPool.find(self, layout: Layout, buffer: [u8], string: [u8], hash: u64) -> Link? {
  var link = @buckets.get(buffer, bucket_bits(hash))
  while link != 0 {
    at = @field_of(link)
    if (link & ~@position_mask) == @tag(hash) and @stored(layout, buffer, at) == string {
      return link
    }

    link = buffer.load_le32(at + 4)
  }

  none
}

// The string whose first user is the field at `at`.
fn StringPool.stored(self, layout: Layout, buffer: [u8], at: Size) -> [u8] {
  previous_back = string_field_before(layout, at).map(before => buffer.load_le32(before)) else @end
  buffer[buffer.load_le32(at)..previous_back - 1]
}

fn StringPool.insert(edit self, edit buffer: [u8], at: Size, hash: u64) {
  buffer.store_le32(at + 4, @buckets.get(buffer, bucket_bits(hash)))
  @buckets.set(edit buffer, bucket_bits(hash), u32(at + 4) | @tag(hash))
}

fn StringPool.tag(self, hash: u64) -> u32 { u32.wrap(hash) & ~@position_mask }
fn StringPool.field_of(self, link: Link) -> Size { Int(link & @position_mask) - 4 }
fn bucket_bits(hash: u64) -> u32 { u32(hash >> 32) }

// Visits the position of each string field in the records that end at `front`, in order.
fn each_string_field(layout: Layout, front: Size, visit: fn(Size)) {
  for record in 0..front by layout.record_size {
    for offset in layout.string_offsets { visit(record + offset) }
  }
}

// Takes the position of a string field in a buffer, and returns that of the one before it.
fn string_field_before(layout: Layout, at: Size) -> Size? {
  offset = at % layout.record_size
  var before = layout.string_offsets[layout.string_offsets.size - 1] - layout.record_size
  for other in layout.string_offsets {
    if other >= offset { break }
    before = other
  }

  Size.of(at - offset + before)
}
