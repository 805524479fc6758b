// The buckets of a hash table that can't use the heap.
//
// A few of them fit on the stack, and that's enough for most replies. A reply with many strings
// borrows the free middle of the buffer for more, and gives it back as the two ends close in.

const stack_count = 2048
const bucket_size = 4

// Each change of size means rehashing every string, so the steps are large.
const resize_factor = 4

// The part of the buffer that will still be free once the next entry is written.
internal data Gap { start: Int, end: Int }

// The count is a power of two. If it's above stack_count, the buckets are in the buffer at `start`.
internal type Buckets {
  count: Size = stack_count,
  start: Size = 0,
  on_stack: [u32; stack_count] = [0; stack_count],
}

internal fn Buckets.new() -> Buckets { Buckets {} }

internal fn Buckets.get(self, buffer: [u8], hash: u32) -> u32 {
  if @is_in_buffer() { buffer.load_le32(@position(hash)) } else { @on_stack[hash % stack_count] }
}

internal fn Buckets.set(edit self, edit buffer: [u8], hash: u32, value: u32) {
  if @is_in_buffer() {
    buffer.store_le32(@position(hash), value)
  } else {
    @on_stack[hash % stack_count] = value
  }
}

// Whether the buckets are out of the next entry's way, and as many as they should be.
internal fn Buckets.suit(self, gap: Gap, string_count: Size) -> Bool {
  is_in_the_way = @is_in_buffer() and (@start < gap.start or @end() > gap.end)
  not is_in_the_way and not should_grow(@count, gap, string_count)
}

// Moves the buckets to the middle of the gap, or to the stack. Returns true if their count changed,
// which empties them. The bytes that they leave are zeroed, so the caller learns nothing of hashes.
internal fn Buckets.refit(edit self, edit buffer: [u8], gap: Gap, string_count: Size) -> Bool {
  var count = @count
  while should_grow(count, gap, string_count) { count *= resize_factor }
  while count > stack_count and not fits(count, gap) { count /= resize_factor }

  size = count * bucket_size
  start = if count > stack_count { (gap.start + gap.end - size) / 2 } else { 0 }
  if count == @count {
    if @is_in_buffer() { @move(edit buffer, start) }
    return false
  }

  @release(edit buffer)
  (@count, @start) = (count, start)
  if @is_in_buffer() { buffer[@start..@end()].fill(0) } else { @on_stack.fill(0) }
  true
}

// Zeroes whatever part of the buffer was borrowed.
internal fn Buckets.release(self, edit buffer: [u8]) {
  if @is_in_buffer() { buffer[@start..@end()].fill(0) }
}

fn Buckets.move(edit self, edit buffer: [u8], start: Size) {
  (old_start, old_end) = (@start, @end())
  buffer.copy_items(old_start, start, old_end - old_start)
  @start = start
  if start > old_start {
    buffer[old_start..min(old_end, start)].fill(0)
  } else {
    buffer[max(old_start, @end())..old_end].fill(0)
  }
}

fn Buckets.is_in_buffer(self) -> Bool { @count > stack_count }
fn Buckets.end(self) -> Size { @start + @count * bucket_size }
fn Buckets.position(self, hash: u32) -> Int { @start + (Int(hash) & (@count - 1)) * bucket_size }

// Growing only pays if there's so much room that the buckets won't soon have to shrink again.
fn should_grow(count: Size, gap: Gap, string_count: Size) -> Bool {
  string_count > count / 2 and fits(4 * count * resize_factor, gap)
}

// A quarter of the gap is kept spare, so that many entries are written between two moves.
fn fits(count: Size, gap: Gap) -> Bool { count * bucket_size <= (gap.end - gap.start) / 4 * 3 }
