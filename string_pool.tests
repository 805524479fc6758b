import ./buckets { few_buckets }

// This leaves the tag no bits, since tags seldom collide until a reply is very large.
test "strings that share a bucket and a tag are still told apart" {
  layout = Layout.new([:string, :uint32, :string])
  var buffer = List.filled(100_000, u8(0))
  var pool = StringPool {
    ..StringPool<few_buckets>.new(layout, 100_000, 0),
    links: LinkForm { position_mask: 0xffff_ffff },
  }

  // Each run of zeros looks like the start of every longer one, terminator and all.
  zeros = [u8(0); 400]
  sizes = List.filled_by(200, i => 2 * i) + List.filled_by(400, i => i)
  for done, size in sizes {
    at = done / 2 * layout.record_size + layout.string_fields[done % 2].offset
    expected_back = pool.back - (if sizes[..done].has(size) { 0 } else { size + 1 })
    pool.put(layout, edit buffer, at, zeros[..size])
    expect pool.back == expected_back
  }
}

test "each bit of the seed changes where a string is kept in the hash table" {
  layout = Layout.new([:string])
  var tables = List<Buckets<few_buckets>>()
  for seed in List.filled_by(64, bit => u64(1) << bit) + [0] {
    var buffer = [u8(0); 16], pool = StringPool<few_buckets>.new(layout, 16, seed)
    pool.put(layout, edit buffer, 0, "ann")
    expect not tables.has(pool.buckets)
    tables.push(pool.buckets)
  }
}

test "a string is found whether its first user is a first item, a later one or the next field" {
  layout = Layout.new([:string_list, :string, :string_list])
  var buffer = [u8(0xee); 75], pool = StringPool<few_buckets>.new(layout, 75, 0)
  pool.put_array(edit buffer, 0, 2)
  for i, item in ["a", "b"] { pool.put(layout, edit buffer, 56 + 8 * i, item, i == 0) }
  pool.put(layout, edit buffer, 8, "c")
  pool.put_array(edit buffer, 16, 3)
  for i, item in ["c", "b", "a"] { pool.put(layout, edit buffer, 24 + 8 * i, item, i == 0) }
  pool.finish(layout, edit buffer, 1)

  words = List.filled_by(18, i => buffer.load_le32(4 * i))
  expect words[..12] == [56, 2, 50, 1, 24, 3, 50, 1, 52, 1, 54, 1]
  expect buffer[48..56] == [0, 0, 'c', 0, 'b', 0, 'a', 0]
  expect words[14..] == [54, 1, 52, 1] and buffer[72..] == [0, 0, 0]
}
