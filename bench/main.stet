// Times whole listings of a million users, and of some groups, through buffers of several sizes.
import listing { Layout, Source, Value }
import extra/timing

const user_count = 1_000_000
const user_layout = Layout.new([:uint32, :string, :string, :string])
const shells = ["/bin/sh", "/bin/bash", "/usr/sbin/nologin"]

data User { name: Text, home: Text, shell: Text }

// Nobody is ever removed, so a user's position can be their key.
data Users { all: List<User> }

Users is Source {
  fn entries_from(self, first_key: u64, offer: fn(u64, [Value]) -> Bool) {
    for id in Int(first_key)..@all.size {
      User { name, home, shell } = @all[id]
      if not offer(u64(id), [:uint32(u32(id)), :string(name), :string(home), :string(shell)]) {
        return
      }
    }
  }
}

const group_layout = Layout.new([:uint32, :string, :string_list])

data Group { name: Text, members: List<Text> }
data Groups { all: List<Group> }

Groups is Source {
  fn entries_from(self, first_key: u64, offer: fn(u64, [Value]) -> Bool) {
    for id in Int(first_key)..@all.size {
      Group { name, members } = @all[id]
      if not offer(u64(id), [:uint32(u32(id)), :string(name), :string_list(:texts(members))]) {
        return
      }
    }
  }
}

fn groups_of(group_count: Size, member_count: Size, address_count: Size) -> Groups {
  Groups {
    all: List.filled_by(group_count, id => Group {
      name: "group{id}",
      members: List.filled_by(
        member_count,
        i => "user{(37 * id + 3 * i) % address_count}@mail.example.com",
      ),
    }),
  }
}

fn list_all(layout: Layout, source: any Source, edit buffer: [u8]) -> Int {
  var token = listing.start, total = 0
  loop {
    reply = listing.fill(layout, source, token, edit buffer)
    total += reply.count
    token = reply.next?.token else return total
  }
}

// Returns how many bytes there are to send.
fn list_all_closed(layout: Layout, source: any Source, edit buffer: [u8]) -> Int {
  var token = listing.start, total = 0
  loop {
    reply = listing.fill_closed(layout, source, token, edit buffer)
    total += reply.length
    token = reply.next?.token else return total
  }
}

fn main() {
  users = Users {
    all: List.filled_by(user_count, i => User {
      name: "user{i}",
      home: "/home/user{i}",
      shell: shells[i % 3],
    }),
  }

  // The whole list takes just under 56 MB. Filling a huge buffer to the brim is the worst case.
  sizes = [512, 4096, 65_536, 1_000_000, 56_000_000, 100_000_000]
  inputs = sizes.map(size => timing.inputs([size]))
  (groups, everyone) = (groups_of(200, 500, 2000), groups_of(1, 100_000, 100_000))
  (megabyte, no_buffer) = (timing.inputs([1_000_000]), timing.inputs([0]))
  var buffer = List.filled(100_000_000, u8(0))
  report = timing.run(timing.Options { rounds: 5 }, (edit bench) => {
    for i, size in sizes {
      bench.time(
        "{size} bytes",
        inputs[i],
        used => list_all(user_layout, users, edit buffer[..used]),
      )
    }

    bench.time(
      "1000000 bytes, closed up",
      megabyte,
      used => list_all_closed(user_layout, users, edit buffer[..used]),
    )
    bench.time(
      "200 groups of 500, closed up",
      megabyte,
      used => list_all_closed(group_layout, groups, edit buffer[..used]),
    )
    bench.time(
      "200 groups of 500",
      megabyte,
      used => list_all(group_layout, groups, edit buffer[..used]),
    )
    bench.time("sizing a group of 100,000", no_buffer, used => {
      listing.fill(group_layout, everyone, listing.start, edit buffer[..used])
    })
  })

  Console.print(report.text())
}
