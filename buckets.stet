// The buckets of a hash table that can't use the heap.
//
// A few of them fit on the stack, and that's enough for most replies. A reply with many strings
// borrows the free middle of the buffer for more, and gives it back as the two ends close in.

import ./regions { same_within, word }

// How many buckets are on the stack.
internal const few_buckets = 2048

// One long list can take all of the buffer's middle at once, and its items are then looked up by
// the stack's buckets alone. In a large reply, a few of those would have very long chains.
internal const many_buckets = 32_768

// A buffer with lists makes do with a few up to this size. Each string takes at least 9 bytes of
// it, so their chains then average under 60 nodes.
internal const max_size_for_few_buckets = 1 << 20

const bucket_size = 4

// Each change of size means rehashing every string, so the steps are large.
const resize_factor = 4

// The buckets grow only into a gap that would hold this many times as many.
const growth_margin = 4

// A buffer of up to this size is never borrowed from. The first step off the stack is to
// `few_buckets * resize_factor` buckets of `bucket_size` bytes, which is 32 KiB, and that takes a
// gap of over `growth_margin` times as much. Callers are promised this size, so it's written out,
// and `refit`'s claim fails if the constants stop leading to it.
internal const max_unborrowed_size = 128 * 1024

// The part of the buffer that will still be free once the next entry is written.
internal data Gap { start: Int, end: Int }

internal fn Gap.is_real(self) -> Bool { 0 <= @start <= @end < 1 << 32 }

// The count is a power of two. If it's above stack_count, the buckets are in the buffer at `start`.
internal type Buckets<stack_count> {
  pub readonly count: Size = stack_count,
  pub readonly start: Size = 0,
  on_stack: [u32; stack_count] = [0; stack_count],
}
  claim is_bucket_count(@count, stack_count) and @count <= 1 << 30

internal fn Buckets.new() -> Buckets<stack_count> {
  claim not result.is_in_buffer() and every head in result.on_stack { head == 0 }

  Buckets {}
}

internal fn Buckets.get(self, buffer: [u8], hash: u32) -> u32 {
  claim result == @head(buffer, hash)

  if @is_in_buffer() { buffer.load_le32(@position(hash)) } else { @on_stack[hash % stack_count] }
}

internal fn Buckets.set(edit self, edit buffer: [u8], hash: u32, value: u32) {
  claim every other: u32 {
    @head(buffer, other)
      == if bucket_of(@count, other) == bucket_of(@count, hash) {
        value
      } else {
        (old self).head(old buffer, other)
      }
  }

  claim every at in 0..buffer.size { @cover(at) or buffer[at] == (old buffer)[at] }

  if @is_in_buffer() {
    buffer.store_le32(@position(hash), value)
  } else {
    @on_stack[hash % stack_count] = value
  }
}

// Whether the buckets are out of the next entry's way, and as many as they should be.
internal fn Buckets.suit(self, gap: Gap, string_count: i128) -> Bool {
  require gap.is_real(), @end_by(1 << 32)
  claim never panics
  claim if result { @lie_within(gap.start, gap.end) }

  is_in_the_way = @is_in_buffer() and (@start < gap.start or @end() > gap.end)
  not is_in_the_way and not should_grow(@count, gap, string_count)
}

// Moves the buckets to the middle of the gap, or to the stack. Returns true if their count changed,
// which empties them. The bytes that they leave are zeroed, so the caller learns nothing of hashes.
internal fn Buckets.refit(edit self, edit buffer: [u8], gap: Gap, string_count: i128) -> Bool {
  require gap.is_real(), gap.end <= buffer.size, @end_by(buffer.size)
  claim never panics
  claim terminates
  claim @lie_within(gap.start, gap.end)
  claim if @is_in_buffer() { (old self).is_in_buffer() or gap.end > max_unborrowed_size }
  claim result == (@count != old @count)
  claim every hash: u32 {
    @head(buffer, hash) == if result { 0 } else { (old self).head(old buffer, hash) }
  }

  claim @moved_cleanly(buffer, old self, old buffer)

  var count = @count
  while should_grow(count, gap, string_count) {
    invariant is_bucket_count(count, stack_count)
      and (count == @count or gap.end > max_unborrowed_size)
    decreases gap.end - gap.start - count

    count *= resize_factor
  }

  while count > stack_count and not fits(count, gap) { count /= resize_factor }

  size = count * bucket_size
  start = if count > stack_count { (gap.start + gap.end - size) / 2 } else { 0 }
  if count == @count {
    if @is_in_buffer() { @move(edit buffer, start) }
    return false
  }

  @release(edit buffer)
  (@count, @start) = (count, start)
  if @is_in_buffer() { buffer[@start..@end()].fill(0) } else { @on_stack.fill(0) }
  true
}

// Zeroes whatever part of the buffer was borrowed.
internal fn Buckets.release(self, edit buffer: [u8]) {
  require @end_by(buffer.size)
  claim never panics
  claim every at in 0..buffer.size {
    buffer[at] == if @cover(at) { 0 } else { (old buffer)[at] }
  }

  if @is_in_buffer() { buffer[@start..@end()].fill(0) }
}

fn Buckets.move(edit self, edit buffer: [u8], start: Size) {
  require @is_in_buffer(), max(start, @start) + @count * bucket_size <= buffer.size
  claim never panics
  claim @start == start and @moved_cleanly(buffer, old self, old buffer)
  claim every hash: u32 { @head(buffer, hash) == (old self).head(old buffer, hash) }

  (old_start, old_end) = (@start, @end())
  buffer.copy_items(old_start, start, old_end - old_start)
  @start = start
  if start > old_start {
    buffer[old_start..min(old_end, start)].fill(0)
  } else {
    buffer[max(old_start, @end())..old_end].fill(0)
  }
}

internal fn Buckets.is_in_buffer(self) -> Bool { @count > stack_count }
fn Buckets.end(self) -> Size { @start + @count * bucket_size }
fn Buckets.position(self, hash: u32) -> Int { @start + (Int(hash) & (@count - 1)) * bucket_size }

fn Buckets.end_by(self, limit: Size) -> Bool {
  not @is_in_buffer() or @start + @count * bucket_size <= limit
}

// Growing only pays if there's so much room that the buckets won't soon have to shrink again.
fn should_grow(count: Size, gap: Gap, string_count: i128) -> Bool {
  string_count > count / 2 and fits(growth_margin * count * resize_factor, gap)
}

// A quarter of the gap is kept spare, so that many entries are written between two moves.
fn fits(count: Size, gap: Gap) -> Bool { count * bucket_size <= (gap.end - gap.start) / 4 * 3 }

spec fn is_bucket_count(count: Int, stack_count: Size) -> Bool {
  claim if result { count >= stack_count }

  if count <= stack_count { return count == stack_count }
  count % resize_factor == 0 and is_bucket_count(count / resize_factor, stack_count)
}

internal spec fn bucket_of(count: Int, hash: u32) -> Int {
  opaque

  claim 0 <= result < max(count, few_buckets)

  if count > few_buckets { Int(hash) & (count - 1) } else { hash % few_buckets }
}

// What's in this hash's bucket.
internal spec fn Buckets.head(self, buffer: [u8], hash: u32) -> u32 {
  bucket = bucket_of(@count, hash)
  if @is_in_buffer() { word(buffer, @start + bucket * bucket_size) } else { @on_stack[bucket] }
}

// Whether they've borrowed this byte of the buffer.
internal spec fn Buckets.cover(self, at: Int) -> Bool {
  @is_in_buffer() and @start <= at < @start + @count * bucket_size
}

internal spec fn Buckets.lie_within(self, from: Int, to: Int) -> Bool {
  if @is_in_buffer() { from <= @start and @start + @count * bucket_size <= to }
}

internal spec fn Buckets.avoid(self, from: Int, to: Int) -> Bool {
  if @is_in_buffer() { to <= @start or @start + @count * bucket_size <= from }
}

// The bytes that they gave back are zero, and those that they never had are unchanged.
internal spec fn Buckets.moved_cleanly(
  self,
  buffer: [u8],
  earlier: Buckets<stack_count>,
  before: [u8],
) -> Bool {
  buffer.size == before.size and every at in 0..buffer.size {
    @cover(at) or buffer[at] == if earlier.cover(at) { 0 } else { before[at] }
  }
}

internal proof fn same_heads<stack_count>(
  buckets: Buckets<stack_count>,
  a: [u8],
  b: [u8],
  from: Int,
  to: Int,
) {
  require buckets.lie_within(from, to), same_within(a, b, from, to)
  claim every hash: u32 { buckets.head(a, hash) == buckets.head(b, hash) }
}
