// Times whole listings of a million users, through buffers of several sizes.
import listing { Layout, Source, Value }
import extra/timing

const user_count = 1_000_000
const user_layout = Layout.new([:uint32, :string, :string, :string])
const shells = ["/bin/sh", "/bin/bash", "/usr/sbin/nologin"]

data User { name: Text, home: Text, shell: Text }

// Nobody is ever removed, so a user's position can be their key.
data Users { all: List<User> }

Users is Source {
  fn entries_from(self, first_key: u64, offer: fn(u64, [Value]) -> Bool) {
    for id in Int(first_key)..@all.size {
      User { name, home, shell } = @all[id]
      if not offer(u64(id), [:uint32(u32(id)), :string(name), :string(home), :string(shell)]) {
        return
      }
    }
  }
}

fn list_all(users: Users, edit buffer: [u8]) -> Int {
  var token = listing.start, total = 0
  loop {
    reply = listing.fill(user_layout, users, token, edit buffer)
    total += reply.count
    token = reply.next?.token else return total
  }
}

fn main() {
  users = Users {
    all: List.filled_by(user_count, i => User {
      name: "user{i}",
      home: "/home/user{i}",
      shell: shells[i % 3],
    }),
  }

  // The whole list takes just under 56 MB. Filling a huge buffer to the brim is the worst case.
  sizes = [512, 4096, 65_536, 1_000_000, 56_000_000, 100_000_000]
  inputs = sizes.map(size => timing.inputs([size]))
  var buffer = List.filled(100_000_000, u8(0))
  report = timing.run(timing.Options { rounds: 5 }, (edit bench) => {
    for i, size in sizes {
      bench.time("{size} bytes", inputs[i], used => list_all(users, edit buffer[..used]))
    }
  })

  Console.print(report.text())
}
