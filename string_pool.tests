// This leaves the tag no bits, since tags seldom collide until a reply is very large.
test "strings that share a bucket and a tag are still told apart" {
  layout = Layout.new([:string, :uint32, :string])
  var buffer = List.filled(100_000, u8(0))
  var pool = StringPool { ..StringPool.new(100_000, 0), position_mask: 0xffff_ffff }

  // Each run of zeros looks like the start of every longer one, terminator and all.
  zeros = [u8(0); 400]
  var size = 0
  each_string_field(layout, 100 * layout.record_size, at => {
    pool.put(layout, edit buffer, at, zeros[..size])
    size += 2
  })

  for other in 0..400 {
    expect pool.has(layout, buffer, zeros[..other]) == (other % 2 == 0)
  }
}
