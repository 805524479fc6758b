// Sizes, turns away and packs a group with 100,000 members, each in under a second.
import listing { Layout, Reader, Reply, Source, Value }

const group_layout = Layout.new([:uint32, :string, :string_list])
const member_count = 100_000

data Everyone { members: List<Text> }

Everyone is Source {
  fn entries_from(self, _first_key: u64, offer: fn(u64, [Value]) -> Bool) {
    _ = offer(1, [:uint32(1), :string("all"), :string_list(:texts(@members))])
  }
}

fn list_groups(group: Everyone, edit buffer: [u8]) -> Reply {
  claim never allocates

  listing.fill(group_layout, group, listing.start, edit buffer)
}

fn check_group(name_count: Size, size_needed: Size) {
  group = Everyone {
    members: List.filled_by(member_count, i => "user{(i % name_count).zero_pad(5)}"),
  }

  for size in [0, 4096, 900_000, size_needed - 1, size_needed, size_needed + 3, 50_000_000] {
    var buffer = List.filled(size, u8(0xee))
    started = Clock.monotonic()
    reply = list_groups(group, edit buffer)
    taken = Clock.monotonic() - started
    Console.print("{name_count} names, {size} bytes: {taken}")
    if taken >= 1s { panic("a call took a second or more") }

    if size < size_needed {
      if reply.count != 0 or reply.next?.size_needed != size_needed { panic("the size is wrong") }
      if buffer.any(byte => byte != 0xee) { panic("the group left a trace") }
    } else {
      reader = Reader.new(group_layout, buffer, reply.count)
      if reader.item_count(0, 2) != member_count { panic("the count of members is wrong") }
      for i, member in group.members {
        if reader.item(0, 2, i) != member.bytes { panic("a member didn't read back") }
      }
    }
  }
}

fn main() {
  check_group(100_000, 1_800_024)
  check_group(50_000, 1_300_024)
}
