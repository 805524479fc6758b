# listing

A Stet package that answers listing calls, such as "list the printers", in a buffer that the caller
supplies, without allocating. Fixed records go up from the front, their strings go down from the
back, and a string that repeats is stored once. The caller gets a count, a token to continue with,
and the size that the next entry needs.

    | record 0 | record 1 | record 2 | ...unused... | "bo" | "/bin/sh" | "ann" |

## Using it

Add it with `stet add DIR local/listing`, where DIR is this folder.

```stet
import local/listing { Layout, Reader, Source, Token, Value }

const user_layout = Layout.new([:uint32, :string, :string])

data User { id: u32, name: Text, shell: Text = "/bin/sh" }
data Users { by_id: List<User> }

Users is Source {
  fn entries_from(self, first_key: u64, offer: fn(u64, [Value]) -> Bool) {
    for user in @by_id[@by_id.partition_point(user => user.id < first_key)..] {
      if not offer(user.id, [:uint32(user.id), :string(user.name), :string(user.shell)]) { return }
    }
  }
}

fn main() {
  users = Users { by_id: [User { id: 7, name: "ann" }, User { id: 12, name: "bo" }] }
  var buffer = List.filled(4096, u8(0)), token = listing.start
  loop {
    reply = listing.fill(user_layout, users, token, edit buffer)
      catch :wrong_fields(key) | :too_large(key) {
        Log.line("user {key} can't be listed")
        token = Token(key.checked_add(1) else break)
        continue
      }

    reader = Reader.new(user_layout, buffer, reply.count)
    for entry in 0..reply.count {
      if reader.string(entry, 1) is some(name) { Console.print(name.utf8_lossy()) }
    }

    next = reply.next else break
    token = next.token
    if buffer.size < next.size_needed { buffer.grow_to(next.size_needed, 0) }
  }
}
```

- **A source** offers its entries by rising key, and an entry keeps its key for as long as it's in
  the list. Then an entry that's there throughout a listing comes exactly once. One that's added or
  removed meanwhile may or may not come.
- **A position is a 64-bit key,** and never a name. A list that has only names needs a serial number
  for each.
- **A call checks the order only of the keys that it's offered.** If a source seeks but isn't in
  order, `fill` may never see that, and entries can be left out with no error.
- **`size_needed`** is the smallest buffer that holds the next entry alone, so it's only a minimum.
  Offer room for many entries, above all if the source can't seek, since each call then walks past
  all that came before.
- **An entry is refused** if its values don't match the layout, or if it needs 4 GiB or more. A
  reply ends before it, with its key as the token and a record's size as `size_needed`. The call
  that starts with it fails with `:wrong_fields(key)` or `:too_large(key)`, whatever the buffer's
  size. To go on, use `Token(key + 1)`, as the example does. If the key is 2^64 - 1, the listing is
  complete.
- **`fill` also fails** if the source does, or if the keys that it sees don't rise, and no later
  token is then safe. The buffer holds no reply, though the entries that were already packed are
  still in it.
- **If strangers choose the strings,** pass `fill` a random `hash_seed`, which makes it hard for
  them to slow it down with collisions. It's optional, but with the default seed, chosen strings can
  make a 1 MB reply take seconds.

demo/main.stet lists printers while they come and go. Build it with
`stet build demo/main.stet -o tmp/demo`, and run `tmp/demo`.

## The bytes

The records are an array of C structs, with a 64-bit compiler's padding, which is zeroed. Numbers
are little-endian: `:uint8`, `:uint16`, `:uint32` and `:uint64`. A `:string` field is
`struct { uint32_t offset, size; }`, and its offset is from the start of the buffer, so a reply can
be copied anywhere. A string is any bytes. It isn't aligned, and is followed by a zero that its size
leaves out. The value `:absent` has offset 0, as a null pointer would, and an empty string doesn't.
Only the first 2^32 - 1 bytes of a buffer are used.

## Speed

Repeats are found by a hash table that takes no room from the entries. Its links are kept in the
records until the reply is finished, and its buckets in 8 KB of stack or the buffer's unused middle.
In bench/main.stet, an entry with three strings takes about 35 ns through a 4 KB buffer, 85 ns
through 1 MB, and 500 ns when a million of them fill 56 MB to the brim. Millions of tiny strings
that fill a buffer take about 1.5 µs each. An entry can take time by the square of its number of
fields, which is about 1 ms for a thousand strings.

## What's proved, and what's tested

proved.stet proves these of real calls of `fill`, for any layout, buffer, token and seed, and any
list whose keys rise:
- **A call fails exactly when the first entry from its token on is refused,** and the error gives
  that entry's key and what's wrong with it.
- **No entry comes in part.** A reply has the entries from the token on, in order, and a `Reader`
  gives back each of their fields just as the source gave it.
- **A retry makes progress.** If the list is unchanged, it gets the next entry exactly when its
  buffer has at least the size that was reported. If that entry is refused, it gets the error.
- **A key that stays comes exactly once** in a listing that goes on past each refused key and is
  completed, however the list changes between calls. It comes in a reply if its entry stays good,
  and in an error if it stays refused. No key ever comes twice.
- **No room is wasted.** The strings take the room of one copy of each, and a reply stops only at an
  entry that can't fit or is refused.

These are proved even if the keys don't rise, or the source fails partway:
- The buffer is left with the first few of the entries that were offered from the token on, each
  whole, and as many as the count if the call succeeds. Outside their records and strings, each byte
  is as it was, or may be zero if the buffer is over 128 KiB.
- The call doesn't panic.

Also proved:
- Reading never panics, whatever the buffer holds. test/reading.stet proves that of all of
  reader.stet, so a function that's added there is covered too.
- Reading never allocates.
- Filling doesn't allocate. That's checked for this project's own sources.
- A call whose source doesn't fail comes to an end, and makes its hasher from the whole seed.
- A layout's fields are aligned, lie inside the record and don't overlap.

**Where the proofs stop.** Their source loops over a table, and may or may not seek, or stop when
it's told to. Nothing here proves that your own source offers its whole list, or keeps its keys
stable. To use `fill`'s claims about the entries in a proof of your own, give your source the spec
function `offers`. A proof can't follow `fill` through a recursive source, though one works just as
well. The demo's and the benchmark's sources have no `offers`, so `stet prove` notes that the claim
about the reply is empty for them.

The proof that a call doesn't panic doesn't carry over to your program. A module that says
`must not panic` can use a `Reader`, but a release rejects its call of `fill`.
`must only panic explicitly` accepts both.

Only tested:
- That the padding is zero, and is where a C compiler would put it, and that the seed makes no
  difference to the bytes. Buffers are compared byte for byte with a plain version's, after
  failures too.
- That a key that doesn't rise gets `:out_of_order`, and that the source is told where to resume and
  when to stop.
- What keeps a call fast: the hash spreads its strings, no seed makes it ignore a byte, it uses
  every bit of the seed, and the buckets grow.
- That the built code handles buffers of 4 GiB and more. test/huge_buffer.stet puts a few entries
  in one, and slow/largest.stet, which the gate doesn't run, fills one.
- That a program with a recursive source can import the package, by test/importer.sh, and that the
  example above works, by test/readme.sh. Neither gets a warning about the package's code.
- That no public reading function gets around its proof, by having a `require` or by being in
  listing.stet with no claim. test/reading_scope.sh looks for those in the text.
