# listing

A Stet package that answers listing calls, such as "list the printers", in a buffer that the caller
supplies, without allocating. Fixed records go up from the front, their strings go down from the
back, and a string that repeats is stored once. The caller gets a count, a token to continue with,
and the size that the next entry needs.

    | record 0 | record 1 | record 2 | ...unused... | "bo" | "/bin/sh" | "ann" |

## Using it

Add it with `stet add DIR local/listing`, where DIR is this folder.

```stet
import local/listing { Layout, Reader, Source, Token, Value }

const user_layout = Layout.new([:uint32, :string, :string])

data User { id: u32, name: Text, shell: Text = "/bin/sh" }
data Users { by_id: List<User> }

Users is Source {
  fn entries_from(self, first_key: u64, offer: fn(u64, [Value]) -> Bool) {
    for user in @by_id[@by_id.partition_point(user => user.id < first_key)..] {
      if not offer(user.id, [:uint32(user.id), :string(user.name), :string(user.shell)]) { return }
    }
  }
}

fn main() {
  users = Users { by_id: [User { id: 7, name: "ann" }, User { id: 12, name: "bo" }] }
  hash_seed = u64(Random.below(Int.max_value()))
  var buffer = List.filled(4096, u8(0)), token = listing.start
  loop {
    reply = listing.fill(user_layout, users, token, edit buffer, hash_seed)
      catch :wrong_fields(key) | :too_large(key) {
        Log.line("user {key} can't be listed")
        token = Token(key.checked_add(1) else break)
        continue
      }

    reader = Reader.new(user_layout, buffer, reply.count)
    for entry in 0..reply.count {
      if reader.string(entry, 1) is some(name) { Console.print(name.utf8_lossy()) }
    }

    next = reply.next else break
    token = next.token
    if buffer.size < next.size_needed { buffer.grow_to(next.size_needed, 0) }
  }
}
```

- **A source** offers its entries by rising key, and an entry keeps its key for as long as it's in
  the list. Then an entry that's there throughout a listing comes exactly once. One that's added or
  removed meanwhile may or may not come.
- **A position is a 64-bit key,** and never a name. A list that has only names needs a serial number
  for each.
- **A call checks the order only of the keys that it's offered.** If a source seeks but isn't in
  order, `fill` may never see that, and entries can be left out with no error.
- **`size_needed`** is the smallest buffer that holds the next entry alone, so it's only a minimum.
  Offer room for many entries, above all if the source can't seek, since each call then walks past
  all that came before.
- **An entry is refused** if its values don't match the layout, or if it needs 4 GiB or more. A
  reply ends before it, with its key as the token and a record's size as `size_needed`. The call
  that starts with it fails with `:wrong_fields(key)` or `:too_large(key)`, whatever the buffer's
  size. To go on, use `Token(key + 1)`, as the example does. If the key is 2^64 - 1, the listing is
  complete.
- **`fill` also fails** if the source does, or if the keys that it sees don't rise, and no later
  token is then safe. The buffer holds no reply, though the entries that were already packed are
  still in it.
- **A source's failure comes through as it is,** and may be of any type but `FillError`, which is
  always the call's own. A program that lists a source which can fail with that doesn't build. So
  if your source makes listing calls itself, declare `data Upstream { error: listing.FillError }`,
  and follow each of them with `catch error { fail Upstream { error } }`. If a type of yours has a
  case such as `too_large` too, the compiler has your `catch` say whose it means.
- **Pass a random `hash_seed`,** as the examples do, so that nobody can choose strings whose hashes
  collide. It changes no byte of a reply. It's optional, since a call can't draw one itself, but
  leaving it out is costly if strangers choose the strings. A group of 100,000 chosen names then
  took 17 s to turn away from 4,096 bytes and 19 s to pack, against 0.04 s each with a random seed.
  A 1 MB reply of users with those names took 1.1 s, against 3 ms.

demo/main.stet lists printers while they come and go. Build it with
`stet build demo/main.stet -o tmp/demo`, and run `tmp/demo`.

## String lists

A `:string_list` field holds any number of strings, such as a group's members. Its items may be
empty or repeat, but are never absent. Each is shared with any equal item or string in the reply.

```stet
import local/listing { Layout, Reader, Source, Token, Value }

const group_layout = Layout.new([:uint32, :string, :string_list])

data Group { id: u32, name: Text, members: List<Text> = [] }
data Groups { by_id: List<Group> }

Groups is Source {
  fn entries_from(self, first_key: u64, offer: fn(u64, [Value]) -> Bool) {
    for group in @by_id[@by_id.partition_point(group => group.id < first_key)..] {
      members = Value.string_list(:texts(group.members))
      if not offer(group.id, [:uint32(group.id), :string(group.name), members]) { return }
    }
  }
}

fn main() {
  groups = Groups {
    by_id: [
      Group { id: 1, name: "wheel", members: ["ann", "bo"] },
      Group { id: 2, name: "staff", members: ["ann", "cy"] },
      Group { id: 3, name: "none" },
    ],
  }

  hash_seed = u64(Random.below(Int.max_value()))
  var buffer = List.filled(4096, u8(0)), token = listing.start
  loop {
    reply = listing.fill(group_layout, groups, token, edit buffer, hash_seed)
      catch :wrong_fields(key) | :too_large(key) {
        Log.line("group {key} can't be listed")
        token = Token(key.checked_add(1) else break)
        continue
      }

    reader = Reader.new(group_layout, buffer, reply.count)
    for entry in 0..reply.count {
      if reader.string(entry, 1) is some(name) { Console.print(name.utf8_lossy()) }
      for item in 0..reader.item_count(entry, 2) {
        Console.print("- {reader.item(entry, 2, item).utf8_lossy()}")
      }
    }

    next = reply.next else break
    token = next.token
    if buffer.size < next.size_needed { buffer.grow_to(next.size_needed, 0) }
  }
}
```

It prints:

```text
wheel
- ann
- bo
staff
- ann
- cy
none
```

- **Offer the items as you hold them,** which allocates nothing: `:texts` for a `[Text]`, `:strs`
  for a `[Str]`, `:byte_lists` for a `[List<u8>]`, or `:byte_slices` for a `[[u8]]`.
- **`item_count` and `item`** take no longer for a longer list. Both fail with `:damaged_list` if
  the field is neither two zeros nor an aligned array of one item or more, wholly between the
  records and the buffer's end. `item` fails with `:no_such_item` for a number outside the count,
  and with `:damaged_string` if that item is damaged or is two zeros.
- **`Reader.new` fails with `:damaged_list`** if the arrays that those would accept, at 8 bytes an
  item and once for each field that points at them, take more than all the bytes after the records.
  So it takes time by the number of records, but only if the layout has a string list.
- **`:wrong_kind`** is what those two give on any other field, and what `value`, `number` and
  `string` give on a string list.

## Closing up a reply, to send it

`fill_closed` takes the same arguments as `fill`, and packs the same entries. Then it moves all
that's at the back down to the records, and gives you the reply's `length` too.

    | record 0 | record 1 | "bo" | "/bin/sh" | "ann" | ...not sent... |

This `main` goes with the users of the first example:

```stet
fn main() {
  users = Users { by_id: [User { id: 7, name: "ann" }, User { id: 12, name: "bo" }] }
  hash_seed = u64(Random.below(Int.max_value()))
  var buffer = List.filled(65_536, u8(0)), token = listing.start
  loop {
    reply = listing.fill_closed(user_layout, users, token, edit buffer, hash_seed)
      catch :wrong_fields(key) | :too_large(key) {
        Log.line("user {key} can't be listed")
        token = Token(key.checked_add(1) else break)
        continue
      }

    receive(buffer[..reply.length], reply.count)

    next = reply.next else break
    token = next.token
    if buffer.size < next.size_needed { buffer.grow_to(next.size_needed, 0) }
  }
}

// This could be in another process. It needs only the layout, the bytes and the count.
fn receive(bytes: [u8], count: Int) {
  reader = Reader.new(user_layout, bytes, count)
  Console.print("{count} users in {bytes.size} bytes")
  for entry in 0..count {
    if reader.string(entry, 1) is some(name) { Console.print(name.utf8_lossy()) }
  }
}
```

It prints:

```text
2 users in 55 bytes
ann
bo
```

- **Send only the first `length` bytes.** They hold nothing from the buffer's earlier use. The rest
  is as `fill` leaves it, and so is the whole buffer if the call fails. The count isn't in the
  bytes, so send that too. `Reader.new` takes any Int for it, and fails with `:too_short` if it's
  negative or too high.
- **Shared strings can add up to far more than a reply's size,** whether it's real or forged. In
  1 MiB, 65,000 items can each be the same string of 500 KB, which is 32 GB in all. If you copy or
  print what a stranger sent, keep a total of the sizes, and stop at a limit of your own.
- **The length** is the records' size plus that of the block that moved, and 0 if the count is 0.
  If the reply has a string list that isn't empty, up to 3 zeros come between the two and count
  toward the length, since an array has to stay at a multiple of 4.
- **It needs no second buffer,** allocates nothing, and takes time by the reply's length.

## The bytes

The records are an array of C structs, with a 64-bit compiler's padding, which is zeroed. Numbers
are little-endian: `:uint8`, `:uint16`, `:uint32` and `:uint64`. A `:string` field is
`struct { uint32_t offset, size; }`, and its offset is from the start of the buffer, so a reply can
be copied anywhere. A string is any bytes. It isn't aligned, and is followed by a zero that its size
leaves out. The value `:absent` has offset 0, as a null pointer would, and an empty string doesn't.
Only the first 2^32 - 1 bytes of a buffer are used.

A `:string_list` field is `struct { uint32_t offset, count; }`. Its offset is that of an array,
which has a string's offset and size for each item. An empty list is two zeros, and has no array.
Fields take room at the back in their order. An array goes at the highest multiple of 4 that keeps
it below all that's there, the bytes that this skips are zeroed, and its items' new strings go below
it. Arrays are never shared.

## Speed

Repeats are found by a hash table that takes no room from the entries. Its links are kept in the
records and arrays until the reply is finished, and its buckets on the stack or in the buffer's
unused middle. The table is from bench/main.stet, on a shared machine where times vary by a third.

| Listing | Time |
|-|-|
| Users with three strings, through 4 KB | 110 ns each |
| The same, through 1 MB | 220 ns each |
| The same, closed up | up to 10% more |
| A million of them, filling 56 MB to the brim | 720 ns each |
| 200 groups of 500, drawn from 2,000 addresses, in 1 MB | 3 ms, or 30 ns an item |
| Sizing a group of 100,000, with no buffer | 60 ms |

**Sizing an entry takes time by the square of its number of strings.** They're taken 2,048 different
ones at a time, and each batch is checked against all before it. So 100,000 short items take 60 ms,
300,000 take 0.6 s and a million take 6 s. Turning an entry away takes up to twice as long. Packing
takes as long if it's a tight fit. But if the free room is twice what a list's entry would need with
no sharing, it isn't sized, and the time grows with its length: 0.1 s for a million items.

**Long strings may begin alike.** Sizing hashes up to 64 KiB of a string, and goes further only to
tell it from another of its size. So strings that differ late cost a few passes over their bytes,
and huge ones that differ early are refused without being read. A group of 2,000 items of 65,540
bytes is sized in 0.08 s if they differ first, and 0.12 s if they differ last. For 200 items of 1
MB, that's 0.01 s and 0.1 s.

**Filling a huge reply to the brim is slow,** since the buckets lose their room. Millions of tiny
strings then take a microsecond or so each. A group of 100,000 that takes the last of the room adds
about 0.6 s for each million different strings that the reply already has, and one that just fails
to fit adds 0.1 to 0.3 s for each.

**A call takes about 9 KB of stack,** or 130 KB if the layout has a string list and the buffer is
over 1 MiB. Sizing an entry with over 64 items or 1,024 fields takes 50 KB more, and sizing a
smaller one whose strings add up to over 64 KiB may take 3 KB more.

## What's proved, and what's tested

The proofs in proved.stet make real calls, with any layout, buffer, token and seed. Their source
walks through a table of any entries, and may or may not seek, or stop when it's told to.

Proved of `fill`, if the keys rise and the source doesn't fail:
- **A call fails exactly when the first entry from its token on is refused,** and the error gives
  that entry's key and what's wrong with it.
- **No entry comes in part.** A reply has the entries from the token on, in order, and a `Reader`
  gives back each of their fields just as the source gave it. For a string list, that's its count
  and each item, in order and with its repeats.
- **An array is aligned, and overlaps nothing:** no record, no other array, and no string or its
  zero.
- **A retry makes progress.** If the list is unchanged, it gets the next entry exactly when its
  buffer has at least the size that was reported. If that entry is refused, it gets the error.
- **A key that stays comes exactly once,** however the list changes between calls, if you go on past
  each refused key and finish the listing. It comes in a reply if its entry stays good, and in an
  error if it stays refused. No key ever comes twice.
- **No room is wasted.** The back takes the room of the aligned arrays and one copy of each string
  or item, and a reply stops only at an entry that can't fit or is refused.

Proved of `fill` even if the keys don't rise, or the source fails partway:
- The buffer is left with only whole entries, which are the first that were offered from the token
  on. If the call succeeds, the count says how many.
- The rest of the buffer is as it was, except that some may be zeroed if it's over 128 KiB.
- The call doesn't panic.

Proved of `fill_closed`:
- **Closing up changes no count, token, size needed or error,** and no byte past the length. If the
  call fails, the whole buffer is as `fill` leaves it. That's for any list, even if its keys don't
  rise. If the source itself fails, it's proved that the call gives that failure, and the buffer's
  bytes are only tested.
- **The bytes up to the length are enough.** If the keys rise, a `Reader` of just those gives back
  each field as the source gave it, and each array is aligned and overlaps nothing. The length is as
  given above, and any bytes between the records and the block are zero.
- The call doesn't panic, whatever its keys, and even if the source fails.

Also proved:
- Reading never panics, whatever the bytes and the count. test/reader_proof.stet proves that of all of
  reader.stet, so a function that's added there is covered too. But a `Reader` doesn't notice all
  damage: a changed byte, or an offset that now points at another string, can give a wrong value.
- **No reply has more items than its bytes could hold.** If it opens, its lists' counts add up to no
  more than an eighth of the bytes after the records, and no item past a count can be read. Opening
  fails just as described above, and never for a real reply whose keys rise, ordinary or closed up.
- Reading, filling and closing up don't allocate.
- A call whose source doesn't fail comes to an end.
- The hash function is given your whole `hash_seed`. That it uses it well is only tested.
- A layout's fields are aligned, lie inside the record and don't overlap.

**Where the proofs stop:**
- **Your own source isn't checked.** It's up to you that it offers its whole list, keeps each
  entry's key, comes to an end, and doesn't allocate or panic.
- **Your program can't use the proof that a call doesn't panic.** A module that says
  `must not panic` can use a `Reader`, but a release rejects its call of `fill` or `fill_closed`.
  `must only panic explicitly` accepts them all.
- **To use `fill`'s claims about the entries in a proof of your own,** give your source the spec
  function `offers`. The demo's and the benchmark's sources have none, so `stet prove` notes that
  those claims are empty for them. A proof can't follow `fill` through a recursive source, though
  one works just as well.

Only tested:
- **That a source's failure can't be taken for the call's own error,** by test/source_failures.sh.
  The check that refuses such a source uses features of Stet that are marked experimental.
- That the padding is zero, and is where a C compiler would put it, and that the seed makes no
  difference to the bytes. Buffers are compared byte for byte with those of a slow, simple
  version, after failures too.
- That the bytes skipped above an array are zero, and that arrays and strings are stored in the
  order given above. The same comparison covers those.
- **That the bytes you send hold nothing from the buffer's earlier use.** Closed-up replies are
  compared in the same way, and another test makes each call twice, over different old bytes.
- That closing up keeps the arrays and strings in their order.
- That closing up takes no longer in a larger buffer, and that opening a reply with no string list
  takes no longer for more records, by test/huge_buffer.stet.
- That each of the four ways to offer items hands them all over, in order. The proofs about string
  lists start from there.
- Which error a damaged field gives, and that `item_count`, `item`, `number` and `string` refuse to
  mix string lists up with other kinds.
- That a group of 100,000 takes under a second, by test/many_items_time.stet, and that it does in the
  example above even if its names collide under the default seed, by test/chosen_names.sh.
- That long strings are sized quickly wherever they differ, and that an entry that's too large is
  refused quickly, by test/long_strings_time.stet.
- That every example draws a random seed, by test/example_seeds.sh.
- That a key that doesn't rise gets `:out_of_order`, and that the source is told where to resume and
  when to stop.
- What keeps a call fast: the hash spreads its strings, no seed makes it ignore a byte, it uses
  every bit of the seed, and the buckets grow.
- That the built code handles buffers of 4 GiB and more. test/huge_buffer.stet puts a few entries
  in one, and the two programs in slow/, which the gate doesn't run, fill one.
- That a program with a recursive source can import the package, by test/importer.sh, and that the
  examples above work, by test/readme.sh. None gets a warning about the package's code.
- That no public reading function gets around its proof, by having a `require` or a parameter
  of a narrow type, or by being in listing.stet with no claim. test/reader_signatures.sh looks for those
  in the text.
