// Fills the largest possible reply, from a buffer that's larger still, and reads all of it back.
// It needs about 4.3 GB of memory.
import listing { Layout, Reader, Source, Value }

const entry_layout = Layout.new([:uint64, :string, :string])
const name_size = 60

// This divides 2^32 - 1, so the records end exactly where the strings begin.
const entry_size = 24 + name_size + 1

fn name(number: u64) -> [u8; name_size] {
  var bytes = [u8('x'); name_size]
  bytes.store_le64(0, number)
  bytes
}

// Each entry has a new name, and repeats one that's already in the reply.
data Endless {}

Endless is Source {
  fn entries_from(self, first_key: u64, offer: fn(u64, [Value]) -> Bool) {
    var key = first_key
    while offer(key, [:uint64(key), :string(name(key)), :string(name(key / 2))]) { key += 1 }
  }
}

fn main() {
  var buffer = List.filled((1 << 32) + 4096, u8(0xee))
  started = Clock.monotonic()
  reply = listing.fill(entry_layout, Endless {}, listing.start, edit buffer)
  Console.print("packed {reply.count} entries in {Clock.monotonic() - started}")

  if reply.count * entry_size != listing.max_reply_size { panic("the reply isn't exactly full") }
  if buffer[listing.max_reply_size..].any(byte => byte != 0xee) { panic("it wrote too far") }
  reader = Reader.new(entry_layout, buffer, reply.count)
  for entry in 0..reply.count {
    key = u64(entry)
    is_whole = reader.number(entry, 0) == key
      and reader.value(entry, 1) == :string(name(key))
      and reader.value(entry, 2) == :string(name(key / 2))
    if not is_whole { panic("an entry didn't read back") }
  }
}
