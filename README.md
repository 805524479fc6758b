# listing

This Stet package answers calls such as "list the users" in a buffer that the caller supplies,
without allocating. Fixed records go up from the front, their strings go down from the back, and a
string that repeats is stored once. When the buffer is full, the caller gets a token to go on with,
and the size that the next entry needs.

    | record 0 | record 1 | record 2 | ...unused... | "bo" | "/bin/sh" | "ann" |

## Running a listing

If this package is in a folder named listing, make a program beside it:

```sh
stet new example tool empty
cd example
stet add ../listing local/listing
```

Put this in src/main.stet. The `Layout` describes a record, the `Source` offers the entries, each
call of `fill` packs one reply, and a `Reader` takes that apart.

```stet
import local/listing { Layout, Reader, Source, Token, Value }

const user_layout = Layout.new([:uint32, :string, :string])

data User { id: u32, name: Text, shell: Text = "/bin/sh" }
data Users { by_id: List<User> }

Users is Source {
  fn entries_from(self, first_key: u64, offer: fn(u64, [Value]) -> Bool) {
    for user in @by_id[@by_id.partition_point(user => user.id < first_key)..] {
      if not offer(user.id, [:uint32(user.id), :string(user.name), :string(user.shell)]) { return }
    }
  }
}

fn main() {
  users = Users { by_id: [User { id: 7, name: "ann" }, User { id: 12, name: "bo" }] }
  hash_seed = u64(Random.below(Int.max_value()))
  var buffer = List.filled(4096, u8(0)), token = listing.start
  loop {
    reply = listing.fill(user_layout, users, token, edit buffer, hash_seed)
      catch :wrong_fields(key) | :too_large(key) {
        Log.line("user {key} can't be listed")
        token = Token(key.checked_add(1) else break)
        continue
      }

    reader = Reader.new(user_layout, buffer, reply.count)
    for entry in 0..reply.count {
      if reader.string(entry, 1) is some(name) { Console.print(name.utf8_lossy()) }
    }

    next = reply.next else break
    token = next.token
    if buffer.size < next.size_needed { buffer.grow_to(next.size_needed, 0) }
  }
}
```

Then run it:

```sh
stet run
```

It prints:

```text
ann
bo
```

For a list that changes between calls, run `stet run demo/main.stet` in this package's folder.

### Writing a source

A source offers its whole list by rising key, and an entry keeps its key for as long as it's in the
list. A key has 64 bits, so a list that has only names needs a serial number for each. An entry
that's added or removed during a listing may or may not come. A call checks the order only of the
keys that it's offered, so a source that seeks but isn't in order can lose entries with no error.

A source may fail with any type but `FillError`, which is always the call's own. A program that
lists a source which can fail with that doesn't build. So if your source makes listing calls itself,
declare `data Upstream { error: listing.FillError }`, and follow each of them with
`catch error { fail Upstream { error } }`. If a type of yours also has a case such as `too_large`,
the compiler has your `catch` say whose it means.

### Making the calls

`size_needed` is the smallest buffer that holds the next entry alone. Offer room for many entries,
above all if the source can't seek, since each call then walks past all that came before.

An entry is *refused* if its values don't match the layout, or if it needs 4 GiB or more. A reply
ends before it, with its key as the token and a record's size as `size_needed`. The call that starts
with it fails with `:wrong_fields(key)` or `:too_large(key)`, whatever the buffer's size. Go on from
`Token(key + 1)`, unless the key is 2^64 - 1, which completes the listing.

A call also fails with `:out_of_order(key)` if a key doesn't rise, and it passes on a source's own
failure as it is. No later token is then safe, and the buffer holds no reply.

Pass a random `hash_seed`, so that nobody can choose strings whose hashes collide. It changes no
byte of a reply, and it's optional only because a call can't draw one itself. But a source that
panics can leave hash bits in the buffer, which a C host that survives the panic can see.

## String lists

A `:string_list` field holds any number of strings, such as a group's members. Its items may be
empty or repeat, but are never absent. Offer them as you hold them, which allocates nothing:
`:texts` for a `[Text]`, `:strs` for a `[Str]`, `:byte_lists` for a `[List<u8>]`, or `:byte_slices`
for a `[[u8]]`.

```stet
import local/listing { Layout, Reader, Source, Token, Value }

const group_layout = Layout.new([:uint32, :string, :string_list])

data Group { id: u32, name: Text, members: List<Text> = [] }
data Groups { by_id: List<Group> }

Groups is Source {
  fn entries_from(self, first_key: u64, offer: fn(u64, [Value]) -> Bool) {
    for group in @by_id[@by_id.partition_point(group => group.id < first_key)..] {
      members = Value.string_list(:texts(group.members))
      if not offer(group.id, [:uint32(group.id), :string(group.name), members]) { return }
    }
  }
}

fn main() {
  groups = Groups {
    by_id: [
      Group { id: 1, name: "wheel", members: ["ann", "bo"] },
      Group { id: 2, name: "staff", members: ["ann", "cy"] },
      Group { id: 3, name: "none" },
    ],
  }

  hash_seed = u64(Random.below(Int.max_value()))
  var buffer = List.filled(4096, u8(0)), token = listing.start
  loop {
    reply = listing.fill(group_layout, groups, token, edit buffer, hash_seed)
      catch :wrong_fields(key) | :too_large(key) {
        Log.line("group {key} can't be listed")
        token = Token(key.checked_add(1) else break)
        continue
      }

    reader = Reader.new(group_layout, buffer, reply.count)
    for entry in 0..reply.count {
      if reader.string(entry, 1) is some(name) { Console.print(name.utf8_lossy()) }
      for item in 0..reader.item_count(entry, 2) {
        Console.print("- {reader.item(entry, 2, item).utf8_lossy()}")
      }
    }

    next = reply.next else break
    token = next.token
    if buffer.size < next.size_needed { buffer.grow_to(next.size_needed, 0) }
  }
}
```

It prints:

```text
wheel
- ann
- bo
staff
- ann
- cy
none
```

## Closing up a reply, to send it

`fill_closed` takes the same arguments as `fill`. It then moves all that's at the back down to the
records, in the same buffer, and gives you the reply's `length` too.

    | record 0 | record 1 | "bo" | "/bin/sh" | "ann" | ...not sent... |

This `main` goes with the users of the first example:

```stet
fn main() {
  users = Users { by_id: [User { id: 7, name: "ann" }, User { id: 12, name: "bo" }] }
  hash_seed = u64(Random.below(Int.max_value()))
  var buffer = List.filled(65_536, u8(0)), token = listing.start
  loop {
    reply = listing.fill_closed(user_layout, users, token, edit buffer, hash_seed)
      catch :wrong_fields(key) | :too_large(key) {
        Log.line("user {key} can't be listed")
        token = Token(key.checked_add(1) else break)
        continue
      }

    receive(buffer[..reply.length], reply.count)

    next = reply.next else break
    token = next.token
    if buffer.size < next.size_needed { buffer.grow_to(next.size_needed, 0) }
  }
}

// This could be in another process. It needs only the layout, the bytes and the count.
fn receive(bytes: [u8], count: Int) {
  reader = Reader.new(user_layout, bytes, count)
  Console.print("{count} users in {bytes.size} bytes")
  for entry in 0..count {
    if reader.string(entry, 1) is some(name) { Console.print(name.utf8_lossy()) }
  }
}
```

It prints:

```text
2 users in 55 bytes
ann
bo
```

Send the first `length` bytes, and the count, which isn't in them. The length is the records' size
plus that of the block that moved, and is 0 if the count is. If the reply has a string list that
isn't empty, the length also counts up to 3 zeros between the two, which keep the arrays aligned.

## Reading a reply

A `Reader` fails with these errors, among others:

| Error | When |
|-|-|
| `:too_short` | The count for `Reader.new`, which may be any Int, is negative or too high. |
| `:wrong_kind` | `item_count` or `item` reads a field that isn't a list, or `value`, `number` or `string` reads one that is. |
| `:no_such_item` | An item's number is outside the list's count. |
| `:damaged_string` | The string or item is damaged, or an item is two zeros. |
| `:damaged_list`, on a read | The field is neither two zeros nor an aligned array of one item or more, wholly between the records and the buffer's end. |
| `:damaged_list`, on opening | The arrays that a read would accept take more than all the bytes after the records, at 8 bytes an item and once for each field that points at them. |

It doesn't notice all damage: a changed byte, or an offset that now points at another string, can
give a wrong value.

Shared strings can add up to far more than a reply's size, whether it's real or forged. In 1 MiB,
65,000 items can each be the same string of 500 KB, which is 32 GB in all. If you copy or print what
a stranger sent, keep a total of the sizes, and stop at a limit of your own.

## The bytes

The records are an array of C structs, with a 64-bit compiler's padding, which is zeroed. Numbers
are little-endian: `:uint8`, `:uint16`, `:uint32` and `:uint64`. Only the first 2^32 - 1 bytes of a
buffer are used.

A `:string` field is `struct { uint32_t offset, size; }`, and its offset is from the start of the
buffer, so a reply can be copied anywhere. A string is any bytes. It isn't aligned, and is followed
by a zero that its size leaves out. The value `:absent` has offset 0, and an empty string doesn't.

A `:string_list` field is `struct { uint32_t offset, count; }`. Its offset is that of an array,
which has a string's offset and size for each item. An empty list is two zeros, and has no array.
Fields take room at the back in their order. An array goes at the highest multiple of 4 that keeps
it below all that's there, the bytes that this skips are zeroed, and its items' new strings go below
it. Arrays are never shared.

## Time and stack

These times are from bench/main.stet, on a shared machine where they vary by a third.

| Listing | Time |
|-|-|
| Users with three strings, through 4 KB | 110 ns each |
| The same, through 1 MB | 220 ns each |
| The same, closed up | up to 10% more |
| A million of them, filling 56 MB to the brim | 720 ns each |
| 200 groups of 500, drawn from 2,000 addresses, in 1 MB | 3 ms, or 30 ns an item |
| Sizing a group of 100,000, with no buffer | 60 ms |

Closing up takes time by the reply's length. Opening a reply takes time by its number of records,
but only if the layout has a string list. `item_count` and `item` take no longer for a longer list.

These cases are slow:
- **Strangers can choose names that collide, if you leave the seed out.** A group of 100,000 then
  took 17 s to turn away from 4,096 bytes and 19 s to pack, against 0.04 s each with a random seed.
  A 1 MB reply of users with those names took 1.1 s, against 3 ms.
- **A source that can't seek walks from its start twice for each refused entry,** however large the
  buffer. With 300,000 entries and every hundredth refused, that took 4 s, against 0.02 s for one
  that seeks.
- **A shared string costs its full size in time at each use.** It took 20 s for 100,000 uses of one
  string of 1 MB.
- **Sizing an entry takes time by the square of its number of strings.** It takes 0.6 s for 300,000
  short items, and 6 s for a million. Turning an entry away takes up to twice as long, and packing
  takes as long if it's a tight fit. But if the free room is twice what a list's entry would need
  with no sharing, it isn't sized, and the time grows with its length: 0.1 s for a million items.
- **Long strings that differ late cost a few passes over their bytes,** while huge ones that differ
  early are refused without being read. Sizing 2,000 items of 65,540 bytes takes 0.08 s if they
  differ first, and 0.12 s if they differ last. For 200 items of 1 MB, that's 0.01 s and 0.1 s.
- **Filling a huge reply to the brim leaves no room for the hash table that finds repeats.**
  Millions of tiny strings then take a microsecond or so each. A group of 100,000 that takes the
  last of the room adds about 0.6 s for each million different strings that the reply already has,
  and one that just fails to fit adds 0.1 to 0.3 s for each.

A call takes about 9 KB of stack, or 130 KB if the layout has a string list and the buffer is over
1 MiB. Sizing an entry with over 64 items or 1,024 fields takes 50 KB more, and sizing a smaller one
whose strings add up to over 64 KiB may take 3 KB more.

## What's proved

The proofs in proved.stet make real calls, with any layout, buffer, token and seed. Their source
walks through a table of any entries, and may or may not seek, or stop when it's told to.

If the keys rise and the source doesn't fail:
- **A call fails exactly when the first entry from its token on is refused,** and the error gives
  that entry's key and what's wrong with it.
- **No entry comes in part.** A reply has the entries from the token on, in order. It opens, and a
  `Reader` gives back each field just as the source gave it, with a list's items in order and with
  their repeats. For a closed-up reply, the bytes up to the length are enough, and that length and
  the zeros before the block are as given above.
- **An array is aligned, and overlaps nothing:** no record, no other array, and no string or its
  zero.
- **A retry makes progress.** If the list is unchanged, it gets the next entry exactly when its
  buffer has at least the size that was reported. If that entry is refused, it gets the error.
- **A key that stays comes exactly once,** however the list changes between calls, if you go on past
  each refused key and finish the listing. It comes in a reply if its entry stays good, and in an
  error if it stays refused. No key ever comes twice.
- **No room is wasted.** The back takes the room of the aligned arrays and one copy of each string,
  whether it's a field or an item. A reply stops only at an entry that can't fit or is refused.

Even if the keys don't rise, or the source fails partway:
- **A call doesn't panic or allocate,** and it comes to an end if its source doesn't fail.
- **`fill` leaves only whole entries,** which are the first that were offered from the token on. If
  it succeeds, the count says how many. The rest of the buffer is as it was, except that some may be
  zeroed if it's over 128 KiB.
- **Closing up changes no count, token, size needed or error,** and no byte past the length. If the
  call fails, the whole buffer is as `fill` leaves it, though after a source's own failure those
  bytes are only tested.

Whatever bytes and count it's given:
- **Reading never panics or allocates.** test/reader_proof.stet rules out panics in all of
  reader.stet, so a function that's added there is covered too.
- **No reply has more items than its bytes could hold.** Opening fails just as described above. If
  it succeeds, the lists' counts add up to no more than an eighth of the bytes after the records,
  and no item past a count can be read.

It's also proved that a layout's fields are aligned, lie inside the record and don't overlap, and
that the hash function is given your whole `hash_seed`.

The proofs stop at your own code:
- It's up to you that your source keeps the rules above, comes to an end, and doesn't allocate or
  panic.
- A module that says `must not panic` can use a `Reader`, but a release rejects its call of `fill`
  or `fill_closed`. `must only panic explicitly` accepts them all.
- To use `fill`'s claims about the entries in a proof of your own, give your source the spec
  function `offers`. Without it, as in the demo and the benchmark, `stet prove` notes that they're
  empty. A proof can't follow `fill` through a recursive source, though one works just as well.

## What's only tested

`stet test` compares buffers byte for byte with those of a slow, plain version, after failures too.
That shows that the padding is zero and is where a C compiler would put it, that the bytes skipped
above an array are zero, and that the seed changes no byte. It also shows that arrays and strings
are stored in the order given above, and that closing up keeps that order. Other tests show that:
- **The bytes that you send hold nothing from the buffer's earlier use.**
- Each of the four ways to offer items hands them all over, in order. The proofs about string lists
  start from there.
- A damaged field, a read of the wrong kind and a key that doesn't rise give the errors above.
- The source is told where to resume and when to stop.
- The hash spreads its strings, uses every bit of the seed and ignores no byte, and its table grows.

`stet test --scripts` also runs these, in test/:

| Script | What it shows |
|-|-|
| source_failures.sh | A source's failure can't be taken for the call's own error. The check for that uses features of Stet that are marked experimental. |
| readme.sh, importer.sh | The examples above and a recursive source work, with no warning about the package's code. |
| example_seeds.sh | Every example draws a random seed. |
| many_items_time.stet, chosen_names.sh | A group of 100,000 takes under a second. In the example above, it does even if its names collide under the default seed. |
| long_strings_time.stet | Long strings are sized quickly wherever they differ, and an entry that's too large is refused quickly. |
| huge_buffer.stet | A few entries pack in a buffer of 4 GiB or more. Closing up takes no longer there, nor does opening more records that have no list. |
| reader_planted_panics.sh, reader_signatures.sh | No public reading function gets around its proof, by a `require`, a narrow parameter or being outside reader.stet with no claim. |

The two programs in slow/, which the gate doesn't run, fill a 4 GiB buffer to the brim.
