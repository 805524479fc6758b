// Fills buffers on both sides of 4 GiB, of which a reply can use only the first 2^32 - 1 bytes.
// Few pages are touched, so it's quick. slow/largest.stet fills such a buffer to the brim.
import listing { Layout, Reader, Source, Token, Value }

const entry_layout = Layout.new([:string, :string])

// That's enough to take the hash table into the buffer.
const entry_count = 5000

// Each entry has a new name, and repeats one that's already in the reply.
data Numbered {}

Numbered is Source {
  fn entries_from(self, first_key: u64, offer: fn(u64, [Value]) -> Bool) {
    for key in first_key..entry_count {
      if not offer(key, [:string(key.le_bytes()), :string((key / 2).le_bytes())]) { return }
    }
  }
}

fn check_fill(edit buffer: [u8]) {
  reply = listing.fill(entry_layout, Numbered {}, listing.start, edit buffer)
  if reply.count != entry_count or reply.next is not none { panic("an entry was left out") }

  // The first name has eight bytes and a zero.
  end = Int(buffer.load_le32(0)) + 9
  if end != min(buffer.size, (1 << 32) - 1) { panic("the strings end in the wrong place") }

  check_entries(Reader.new(entry_layout, buffer, reply.count))

  closed = listing.fill_closed(entry_layout, Numbered {}, listing.start, edit buffer)
  if closed.length != entry_count * (16 + 9) { panic("the length is wrong") }
  check_entries(Reader.new(entry_layout, buffer[..closed.length], entry_count))
}

fn check_entries(reader: Reader) {
  for entry in 0..reader.count {
    key = u64(entry)
    is_whole = reader.value(entry, 0) == :string(key.le_bytes())
      and reader.value(entry, 1) == :string((key / 2).le_bytes())
    if not is_whole { panic("an entry didn't read back") }
  }
}

// If closing up took time by the buffer's size, a few of these calls would take a second.
fn check_closing_time(edit buffer: [u8]) {
  started = Clock.monotonic()
  for _ in 0..1000 {
    reply = listing.fill_closed(entry_layout, Numbered {}, Token(entry_count - 1), edit buffer)
    if reply.length != 16 + 9 + 9 { panic("the length is wrong") }
    if Clock.monotonic() - started >= 1s { panic("closing up short replies took a second") }
  }
}

// With no string list, there's nothing to check in the records.
fn check_opening_time(buffer: [u8]) {
  started = Clock.monotonic()
  for fewer in 0..1000 {
    count = buffer.size / entry_layout.record_size - fewer
    if Reader.new(entry_layout, buffer, count).count != count { panic("the count is wrong") }
    if Clock.monotonic() - started >= 1s { panic("opening replies took a second") }
  }
}

fn main() {
  var buffer = List.filled((1 << 32) + 4096, u8(0))
  buffer[(1 << 32) - 1..].fill(0xee)
  for excess in [-2, -1, 0, 4096] { check_fill(edit buffer[..(1 << 32) + excess]) }
  check_closing_time(edit buffer)
  check_opening_time(buffer)
  if buffer[(1 << 32) - 1..].any(byte => byte != 0xee) { panic("it wrote too far") }
}
