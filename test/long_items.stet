// Sizes and packs entries whose strings are long and begin alike, each in under two seconds.
import listing { Layout, Reader, Reply, Source, Value }

const group_layout = Layout.new([:uint32, :string, :string_list])

data OneEntry { values: [Value] }

OneEntry is Source {
  fn entries_from(self, _first_key: u64, offer: fn(u64, [Value]) -> Bool) { _ = offer(1, @values) }
}

fn timed_fill(layout: Layout, values: [Value], edit buffer: [u8]) -> Reply {
  hash_seed = u64(Random.below(Int.max_value()))
  started = Clock.monotonic()
  reply = listing.fill(layout, OneEntry { values }, listing.start, edit buffer, hash_seed)
  taken = Clock.monotonic() - started
  Console.print("{buffer.size} bytes, count {reply.count}: {taken}")
  if taken >= 2s { panic("a call took two seconds or more") }
  reply
}

fn check_group(members: [List<u8>], size_needed: Size) {
  values = [Value.uint32(1), :string("all"), :string_list(:byte_lists(members))]
  var buffer = List.filled(size_needed, u8(0))
  reply = timed_fill(group_layout, values, edit buffer[..4096])
  if reply.count != 0 or reply.next?.size_needed != size_needed { panic("the size is wrong") }

  retry = timed_fill(group_layout, values, edit buffer)
  reader = Reader.new(group_layout, buffer, retry.count)
  for i, member in members {
    if reader.item(0, 2, i) != member { panic("a member didn't read back") }
  }
}

// Letters "a", but for this number in four of the bytes.
fn numbered(size: Size, at: Size, number: Int) -> List<u8> {
  var bytes = List.filled(size, u8('a'))
  bytes.store_le32(at, u32(number))
  bytes
}

fn main() {
  check_group(List.filled_by(2000, i => numbered(65_540, 65_536, i)), 131_098_024)
  check_group(List.filled_by(2000, i => numbered(65_540, 65_536, i % 1000)), 65_557_024)
  check_group(List.filled_by(200, i => numbered(1_000_000, 500_000, i)), 200_001_824)
}
