// Words for claims about which parts of a buffer a step changes.

internal spec fn same_within(a: [u8], b: [u8], from: Int, to: Int) -> Bool {
  a.size == b.size and every at in 0..a.size {
    if from <= at < to { a[at] == b[at] }
  }
}

internal spec fn same_outside(a: [u8], b: [u8], from: Int, to: Int) -> Bool {
  a.size == b.size and every at in 0..a.size { from <= at < to or a[at] == b[at] }
}

// The 32-bit number at this position.
internal spec fn word(buffer: [u8], at: Int) -> u32 {
  if 0 <= at <= buffer.size - 4 { buffer.load_le32(at) } else { 0 }
}
