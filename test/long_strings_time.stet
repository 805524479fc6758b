// Sizes and packs entries whose strings are long and begin alike, each in under two seconds. One
// that's too large has to be refused sooner than its strings could be read.
import listing { Kind, Layout, Reader, Reply, Source, Value }

const group_layout = Layout.new([:uint32, :string, :string_list])

data OneEntry { values: [Value] }

OneEntry is Source {
  fn entries_from(self, _first_key: u64, offer: fn(u64, [Value]) -> Bool) { _ = offer(1, @values) }
}

fn timed_fill(layout: Layout, values: [Value], edit buffer: [u8]) -> Reply {
  hash_seed = u64(Random.below(Int.max_value()))
  started = Clock.monotonic()
  reply = listing.fill(layout, OneEntry { values }, listing.start, edit buffer, hash_seed)
  taken = Clock.monotonic() - started
  Console.print("{buffer.size} bytes, count {reply.count}: {taken}")
  if taken >= 2s { panic("a call took two seconds or more") }
  reply
}

fn check_group(members: [List<u8>], size_needed: Size) {
  values = [Value.uint32(1), :string("all"), :string_list(:byte_lists(members))]
  var buffer = List.filled(size_needed, u8(0))
  reply = timed_fill(group_layout, values, edit buffer[..4096])
  if reply.count != 0 or reply.next?.size_needed != size_needed { panic("the size is wrong") }

  retry = timed_fill(group_layout, values, edit buffer)
  reader = Reader.new(group_layout, buffer, retry.count)
  for i, member in members {
    if reader.item(0, 2, i) != member { panic("a member didn't read back") }
  }
}

// Letters "a", but for this number in four of the bytes.
fn numbered(size: Size, at: Size, number: Int) -> List<u8> {
  var bytes = List.filled(size, u8('a'))
  bytes.store_le32(at, u32(number))
  bytes
}

// Where each of an entry's strings has its number.
type Place = first | middle | last | scattered | by_family

fn alike(count: Size, size: Size, place: Place) -> List<List<u8>> {
  List.filled_by(count, i => match place {
    :first => numbered(size, 0, i)
    :middle => numbered(size, size / 2, i)
    :last => numbered(size, size - 4, i)
    :scattered => numbered(size, (size - 4) / count * i, i)
    :by_family => numbered(size - 4, size / 2, i % 4) + u32(i).le_bytes().list()
  })
}

// Each string is a field of its own.
fn check_fields(strings: [List<u8>], size_needed: Size) {
  layout = Layout.new(List.filled(strings.size, Kind.string))
  var buffer = [u8(0); 4096]
  reply = timed_fill(layout, strings.map(string => Value.string(string)), edit buffer)
  if reply.next?.size_needed != size_needed { panic("the size is wrong") }
}

// The counts are on both sides of where sizing changes its method, and the last fills two windows.
fn check_every_place() {
  for (count, size) in [(64, 2_000_000), (1024, 160_000), (2100, 80_000)] {
    for place in Place.all {
      Console.print("{count} strings of {size} bytes, numbered {place}")
      strings = alike(count, size, place)
      stored_size = count * (8 + size + 1)
      check_fields(strings, stored_size)
      check_group(strings, (20 + stored_size).round_up(4) + 4)
    }
  }
}

// The strings overlap in memory, and are all letters "a" but for one "b", near `at`.
fn check_refusal(count: Size, size: Size, at: Size, limit: Duration) {
  var bytes = List.filled(size + count, u8('a')), buffer = [u8(0); 4096]
  bytes[at + count] = 'b'
  list = Value.string_list(:byte_slices(List.filled_by(count, i => bytes[i..i + size])))
  started = Clock.monotonic()
  _ = timed_fill(Layout.new([:string_list]), [list], edit buffer) catch :too_large(_) {
    taken = Clock.monotonic() - started
    Console.print("{count} strings of {size} bytes, refused: {taken}")
    if taken >= limit { panic("a refusal was slow") }
    return
  }

  panic("an entry that's too large wasn't refused")
}

fn main() {
  check_every_place()
  check_refusal(64, 1 << 27, at: 0, limit: 200ms)
  check_refusal(256, 1 << 24, at: 0, limit: 200ms)
  check_refusal(3000, 1 << 28, at: 1 << 23, limit: 2s)
  check_group(List.filled_by(2000, i => numbered(65_540, 65_536, i)), 131_098_024)
  check_group(List.filled_by(2000, i => numbered(65_540, 65_536, i % 1000)), 65_557_024)
  check_group(List.filled_by(200, i => numbered(1_000_000, 500_000, i)), 200_001_824)
}
