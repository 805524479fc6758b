// Fills the largest possible reply with string lists, and reads all of it back. Then it does the
// same with a closed-up one. It needs about 4.3 GB of memory.
import listing { Layout, Reader, Source, Value }

const entry_layout = Layout.new([:string_list, :string])
const name_size = 200

// That's a record, an array of three, one name, and the bytes that then align the next array.
const entry_size = 16 + 24 + name_size + 1 + 3

fn name(number: u64) -> [u8; name_size] {
  var bytes = [u8('x'); name_size]
  bytes.store_le64(0, number)
  bytes
}

// Each list has a new name twice, and one that's already in the reply. Either may come first.
fn item_numbers(key: u64) -> [u64; 3] {
  if key % 2 == 0 { [key, key / 2, key] } else { [key / 2, key, key] }
}

data Endless {}

Endless is Source {
  fn entries_from(self, first_key: u64, offer: fn(u64, [Value]) -> Bool) {
    for key in first_key..u64.max_value() {
      numbers = item_numbers(key)
      (a, b, c) = (name(numbers[0]), name(numbers[1]), name(numbers[2]))
      if not offer(key, [
        :string_list(:byte_slices([a[..], b[..], c[..]])),
        :string(name(key / 3)),
      ]) {
        return
      }
    }
  }
}

fn main() {
  var buffer = List.filled((1 << 32) + 4096, u8(0xee))
  started = Clock.monotonic()
  reply = listing.fill(entry_layout, Endless {}, listing.start, edit buffer)
  Console.print("packed {reply.count} entries in {Clock.monotonic() - started}")

  if reply.count != listing.max_reply_size / entry_size { panic("the reply isn't full") }
  check_entries(Reader.new(entry_layout, buffer, reply.count))

  closed = listing.fill_closed(entry_layout, Endless {}, listing.start, edit buffer)
  if closed.count != reply.count or closed.next != reply.next { panic("the replies differ") }
  check_entries(Reader.new(entry_layout, buffer[..closed.length], closed.count))

  // The buffer's end is 3 bytes past a multiple of 4, and the first array skips those.
  if closed.length != closed.count * entry_size + 3 { panic("the length is wrong") }
  if buffer[listing.max_reply_size..].any(byte => byte != 0xee) { panic("it wrote too far") }
}

fn check_entries(reader: Reader) {
  for entry in 0..reader.count {
    key = u64(entry)
    if reader.item_count(entry, 0) != 3 or reader.value(entry, 1) != :string(name(key / 3)) {
      panic("an entry didn't read back")
    }

    for i, number in item_numbers(key) {
      if reader.item(entry, 0, i) != name(number) { panic("an item didn't read back") }
    }
  }
}
