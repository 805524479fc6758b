// This leaves the tag no bits, since tags seldom collide until a reply is very large.
test "strings that share a bucket and a tag are still told apart" {
  layout = Layout.new([:string, :uint32, :string])
  var buffer = List.filled(100_000, u8(0))
  var pool = StringPool { ..StringPool.new(100_000, 0), position_mask: 0xffff_ffff }

  // Each run of zeros looks like the start of every longer one, terminator and all.
  zeros = [u8(0); 400]
  sizes = List.filled_by(200, i => 2 * i) + List.filled_by(400, i => i)
  for done, size in sizes {
    at = done / 2 * layout.record_size + layout.string_offsets[done % 2]
    expected_back = pool.back - (if sizes[..done].has(size) { 0 } else { size + 1 })
    pool.put(layout, edit buffer, at, zeros[..size])
    expect pool.back == expected_back
  }
}

test "each bit of the seed changes where a string is kept in the hash table" {
  layout = Layout.new([:string])
  var tables = List<Buckets>()
  for seed in List.filled_by(64, bit => u64(1) << bit) + [0] {
    var buffer = [u8(0); 16], pool = StringPool.new(16, seed)
    pool.put(layout, edit buffer, 0, "ann")
    expect not tables.has(pool.buckets)
    tables.push(pool.buckets)
  }
}
