// Sizes, turns away and packs a group with 100,000 members, each in under a second.
import listing { Layout, Reader, Reply, Source, Value }

const group_layout = Layout.new([:uint32, :string, :string_list])
const member_count = 100_000

data Everyone { members: List<Text> }

Everyone is Source {
  fn entries_from(self, _first_key: u64, offer: fn(u64, [Value]) -> Bool) {
    _ = offer(1, [:uint32(1), :string("all"), :string_list(:texts(@members))])
  }
}

fn list_groups(groups: any Source, edit buffer: [u8]) -> Reply {
  started = Clock.monotonic()
  reply = listing.fill(group_layout, groups, listing.start, edit buffer)
  taken = Clock.monotonic() - started
  Console.print("{buffer.size} bytes, count {reply.count}: {taken}")
  if taken >= 1s { panic("a call took a second or more") }
  reply
}

fn check_members(reader: Reader, entry: Int, members: [Text]) {
  if reader.item_count(entry, 2) != members.size { panic("the count of members is wrong") }
  for i, member in members {
    if reader.item(entry, 2, i) != member.bytes { panic("a member didn't read back") }
  }
}

fn check_group(name_count: Size, size_needed: Size) {
  group = Everyone {
    members: List.filled_by(member_count, i => "user{(i % name_count).zero_pad(5)}"),
  }

  for size in [0, 4096, 900_000, size_needed - 1, size_needed, size_needed + 3, 50_000_000] {
    var buffer = List.filled(size, u8(0xee))
    reply = list_groups(group, edit buffer)
    if size < size_needed {
      if reply.count != 0 or reply.next?.size_needed != size_needed { panic("the size is wrong") }
      if buffer.any(byte => byte != 0xee) { panic("the group left a trace") }
    } else {
      check_members(Reader.new(group_layout, buffer, reply.count), 0, group.members)
    }
  }
}

// 600 groups of a thousand different members, and then one that has the first 100,000 again.
data Crowd { members: List<Text> }

Crowd is Source {
  fn entries_from(self, _first_key: u64, offer: fn(u64, [Value]) -> Bool) {
    for key in 0..=600 {
      members = if key < 600 {
        @members[1000 * key..1000 * (key + 1)]
      } else {
        @members[..member_count]
      }

      _ = offer(u64(key), [:uint32(u32(key)), :absent, :string_list(:texts(members))])
    }
  }
}

// The last group's array takes all the room that the hash table had borrowed.
fn check_brim() {
  crowd = Crowd { members: List.filled_by(600_000, i => "user{i.zero_pad(7)}") }
  var buffer = List.filled(601 * 20 + 600_000 * (8 + 12) + member_count * 8, u8(0xee))
  reply = list_groups(crowd, edit buffer)
  check_members(Reader.new(group_layout, buffer, reply.count), 600, crowd.members[..member_count])
}

// With room to spare, a list isn't sized first, which at this length would take seconds.
fn check_million() {
  group = Everyone { members: List.filled_by(1_000_000, i => "user{i}") }
  var buffer = List.filled(40_000_000, u8(0xee))
  reply = list_groups(group, edit buffer)
  check_members(Reader.new(group_layout, buffer, reply.count), 0, group.members)
}

fn main() {
  check_million()
  check_brim()
  check_group(100_000, 1_800_024)
  check_group(50_000, 1_300_024)
}
