// Fills buffers on both sides of 4 GiB, of which a reply can use only the first 2^32 - 1 bytes.
// Few pages are touched, so it's quick. slow/largest.stet fills such a buffer to the brim.
import listing { Layout, Reader, Source, Value }

const entry_layout = Layout.new([:string, :string])

// That's enough to take the hash table into the buffer.
const entry_count = 5000

// Each entry has a new name, and repeats one that's already in the reply.
data Numbered {}

Numbered is Source {
  fn entries_from(self, first_key: u64, offer: fn(u64, [Value]) -> Bool) {
    for key in first_key..entry_count {
      if not offer(key, [:string(key.le_bytes()), :string((key / 2).le_bytes())]) { return }
    }
  }
}

fn check_fill(edit buffer: [u8]) {
  reply = listing.fill(entry_layout, Numbered {}, listing.start, edit buffer)
  if reply.count != entry_count or reply.next is not none { panic("an entry was left out") }

  // The first name has eight bytes and a zero.
  end = Int(buffer.load_le32(0)) + 9
  if end != min(buffer.size, (1 << 32) - 1) { panic("the strings end in the wrong place") }

  reader = Reader.new(entry_layout, buffer, reply.count)
  for entry in 0..reply.count {
    key = u64(entry)
    is_whole = reader.value(entry, 0) == :string(key.le_bytes())
      and reader.value(entry, 1) == :string((key / 2).le_bytes())
    if not is_whole { panic("an entry didn't read back") }
  }
}

fn main() {
  var buffer = List.filled((1 << 32) + 4096, u8(0))
  buffer[(1 << 32) - 1..].fill(0xee)
  for excess in [-2, -1, 0, 4096] { check_fill(edit buffer[..(1 << 32) + excess]) }
  if buffer[(1 << 32) - 1..].any(byte => byte != 0xee) { panic("it wrote too far") }
}
