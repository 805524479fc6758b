# listing

A Stet package that answers listing calls, such as "list the printers", in a buffer that the caller
supplies, without allocating. Fixed records go up from the front, their strings go down from the
back, and a string that repeats is stored once. The caller gets a count, a token to continue with,
and the size that the next entry needs.

    | record 0 | record 1 | record 2 | ...unused... | "bo" | "/bin/sh" | "ann" |

## Using it

Add it with `stet add DIR local/listing`, where DIR is this folder.

```stet
import local/listing { Layout, Reader, Source, Value }

const user_layout = Layout.new([:uint32, :string, :string])

data User { id: u32, name: Text, shell: Text = "/bin/sh" }
data Users { by_id: List<User> }

Users is Source {
  fn entries_from(self, first_key: u64, offer: fn(u64, [Value]) -> Bool) {
    for user in @by_id[@by_id.partition_point(user => user.id < first_key)..] {
      if not offer(user.id, [:uint32(user.id), :string(user.name), :string(user.shell)]) { return }
    }
  }
}

fn main() {
  users = Users { by_id: [User { id: 7, name: "ann" }, User { id: 12, name: "bo" }] }
  var buffer = List<u8>(), token = listing.start
  loop {
    reply = listing.fill(user_layout, users, token, edit buffer)
    reader = Reader.new(user_layout, buffer, reply.count)
    for entry in 0..reply.count {
      if reader.string(entry, 1) is some(name) { Console.print(name.utf8_lossy()) }
    }

    next = reply.next else break
    token = next.token
    if buffer.size < next.size_needed { buffer.grow_to(next.size_needed, 0) }
  }
}
```

- **A source** offers its entries by rising key, and an entry keeps its key for as long as it's in
  the list. Then an entry that's there throughout a listing comes exactly once. One that's added or
  removed meanwhile may or may not come.
- **`size_needed`** is the smallest buffer that holds the next entry. Offer more to save calls.
- **`fill` fails** if the source does, if the keys that it sees don't rise, if an entry's values
  don't match the layout, or if an entry needs 4 GiB or more. The buffer then holds no reply.
- **If strangers choose the strings,** pass `fill` a random `hash_seed`, which makes it hard for
  them to slow it down with collisions.

demo/main.stet lists printers while they come and go. Build it with
`stet build demo/main.stet -o tmp/demo`, and run `tmp/demo`.

## The bytes

The records are an array of C structs, with a 64-bit compiler's padding, which is zeroed. Numbers
are little-endian: `:uint8`, `:uint16`, `:uint32` and `:uint64`. A `:string` field is
`struct { uint32_t offset, size; }`, and its offset is from the start of the buffer, so a reply can
be copied anywhere. A string is any bytes. It isn't aligned, and is followed by a zero that its size
leaves out. The value `:absent` has offset 0, as a null pointer would, and an empty string doesn't.
Only the first 2^32 - 1 bytes of a buffer are used.

## Speed

Repeats are found by a hash table that takes no room from the entries. Its links are kept in the
records until the reply is finished, and its buckets in 8 KB of stack or the buffer's unused middle.
In bench/main.stet, an entry with three strings takes about 35 ns through a 4 KB buffer, 85 ns
through 1 MB, and 500 ns when a million of them fill 56 MB to the brim.

## What's proved, and what's tested

Proved:
- Reading never panics, whatever the buffer holds, and never allocates.
- Filling doesn't allocate. That's checked for the demo's and the benchmark's sources.
- A layout's fields are aligned, lie inside the record and don't overlap.
- An entry that doesn't fit writes nothing, and no later entry overtakes it.
- Until the reply stops, each entry that's offered from the token on is counted, becomes the next
  token or fails the call. None below the token is counted, and no key is counted twice in a reply.
- A reply's first entry is turned away for lack of room exactly when the buffer is smaller than the
  size that's reported for it.
- A reply that isn't the last has entries and a later token, or asks for a larger buffer.

The last four are proved of the steps that `fill` takes, when those return. These are only tested:
- That the bytes are right, that every repeat is shared, and that a reply stops no sooner than it
  must. Replies are compared byte for byte with a plain version's, and read back.
- That `fill` joins those steps rightly, so that every retry makes progress and a whole listing has
  each entry exactly once. That's tried with three callers and a changing list.
- That a full 4 GiB reply reads back, by slow/largest.stet.

The indexes and sums in the packing code are checked at run time.
