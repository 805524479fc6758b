# Reviews

## 2027-01-08, of fee3480

### Bug: a listing that passes another one on loses good entries

**Input.** The inner list has ann (key 7), bo (12), an entry that lacks its strings (15) and dy
(20). `Relay` is a source that reads it by `fill`, and offers each entry again:

```stet
Relay is Source {
  fn entries_from(self, first_key: u64, offer: fn(u64, [Value]) -> Bool)
      fails listing.FillError | listing.ReadError {
    var page = [u8(0); 256], token = Token(first_key)
    loop {
      reply = listing.fill(user_layout, @inner, token, edit page)
      reader = Reader.new(user_layout, page, reply.count)
      for e in 0..reply.count {
        values = [reader.value(e, 0), reader.value(e, 1), reader.value(e, 2)]
        if not offer(reader.number(e, 0), values) { return }
      }

      token = reply.next?.token else return
    }
  }
}
```

List `Relay` with the loop of README.md's first example.

**Right answer.** ann, bo, "user 15 can't be listed" and dy, as the inner list gives directly. Or
else a failure that the loop doesn't take for a refusal. SPEC.md and rule 3 of NOTES.md say that an
entry which stays comes exactly once, and README.md says that `wrong_fields(key)` comes from the
call that starts with that key, so that it's safe to go on.

**What it did.** The call from the start failed with `wrong_fields(15)`. The loop logged user 15,
printed dy and exited with 0. ann and bo never came, and nothing said so. `fill_closed` does the
same. With a 32-byte buffer, ann comes and bo is lost.

README.md does say that no later token is safe after a source's own failure, but here the caller
can't tell that from a refusal. It takes a source that fails with `FillError`. One whose own failure
type has a case `too_large` is stopped by the compiler.

### Known gaps, for the owner to decide

README.md or NOTES.md names each of these. I tried them, and each could hurt a user.
- **A source that seeks but isn't in order loses entries.** README.md's first example, with the
  keys 7, 12, 3 and 20 and a 32-byte buffer, lists 7 and 20, and ends with no error.
- **The default seed can be attacked.** 58,000 chosen strings of 8 bytes took 4.8 s to fill 1 MB,
  and 4 ms with another seed. All three of README.md's examples use the default.
- **Sizing can be very slow.** An entry of 2,000 items with the same size and the same first 64 KiB
  took 23 s. A group of a million short items took 5 s to size, and 5 s more to pack at that size.
- **A closed-up reply can have zeros before its block,** which the ticket doesn't allow for. That's
  NOTES.md's open question. Group "wheel" (ann, bo) has the lengths 52, 53, 50 and 51 in buffers of
  4,096 to 4,099 bytes. Such replies read back correctly.

### What else I tried, and found no fault in

- 102,400 calls of `fill` and `fill_closed` from an importing program, compared byte for byte with
  a separate model in Python, and read back. They had random layouts of up to 1,100 fields, buffers
  within 4 bytes of a fit and around 128 KiB and 1 MiB, unaligned buffers, strings of zeros and of
  64 KiB, keys up to 2^64 - 1, refused entries, keys that repeat or fall, several seeds, and sources
  that fail, don't seek or don't stop.
- Two million reads of damaged or cut-short replies. None panicked, and no cut reply gave a wrong
  item. Damage that stays in bounds can read as a wrong value, which README.md didn't say.
- Groups of 100,000 (all different, all equal, in a cycle of 2,049, and last after 890,000 other
  strings), in buffers from empty to roomy. No call took over 0.4 s.
- Releasing an importer whose source allocates, and importers under each `must` line, and the stack
  frames' sizes. All were as README.md says.

I didn't try buffers of 4 GiB, or run the programs in slow/.

## 2027-01-08, a second review, of d17301a

I found no new bug. The code hasn't changed since the review above, so its bug is still open.

### Gaps, for the owner to decide

I saw each of these, and each could hurt a user. I don't call them bugs, since each follows from a
choice that was made on purpose, or that an owner could fairly make.
- **Refused entries make a source that can't seek very slow, whatever the buffer.** A million
  entries, with every hundredth refused, took 20,001 calls and 74 s through 40 MB. With none refused
  they took 0.3 s, and with a source that seeks, 0.07 s. README.md's advice for such a source, to
  offer more room, doesn't help here.
- **With the default seed, a small buffer is no defense against chosen names.** One group had
  100,000 names of 8 lowercase letters, chosen to collide while it's sized. Finding them took 20 s.
  A call with 4,096 bytes then took 20 s to give a count of 0, and README.md's loop took 44 s in
  all. With another seed, the loop took 0.13 s. The limit for such a group is one second, and
  README.md warns only of "seconds" for a 1 MB reply.
- **A shared string costs its full size in time for each use.** 100,000 entries that all offer the
  same 1 MB slice took 28 s, for 2.2 MB of reply. With a slice of 64 KiB they took 1.7 s. README.md
  doesn't mention it.
- **A damaged count can crash the receiver.** README.md says to send the count beside the bytes. A
  receiver that parses it as an Int and passes it to `Reader.new` panics on -1 or 2^56 + 1, where a
  count that's merely too high gives `too_short`. The panic is in the receiver's own conversion to
  `Size`. `stet check` doesn't warn of it, though `must only panic explicitly` catches it.
- **A forged reply can have far more items than bytes.** In 1 MiB, I pointed 26,214 records at one
  array of 65,536 items. A `Reader` gave all 1.7 billion with no error. No real reply shares an
  array, and a receiver that prints or keeps each item, as in README.md, has no bound of its own.
- **A source that panics leaves hash bits in the buffer.** A C host that survived the panic found 4
  bytes that differed between two seeds, after three entries. NOTES.md rules that out only for a
  call that fails.

### What else I tried, and found no fault in

- Both programs in slow/, which passed in 75 s and 90 s.
- 36 calls at the 4 GiB limit, ordinary and closed up, with one string of 2 GiB or nearly 4 GiB as
  a field, as an item and repeated. Counts, sizes needed and `too_large` were right on both sides of
  each edge, and what was packed read back.
- An importer built as a C library: 2,298 calls from four threads at once, in buffers of up to 4 MiB
  that touched a guard page, read through gcc's own structs. Each entry came once and whole, nothing
  called `malloc`, and closed-up replies were the same over other old bytes and seeds.
- The same importer as JavaScript and as Wasm. In 71 calls they gave the same bytes, which read
  back, and they agreed on replies with damaged offsets and counts.
- A source that reads a file and sleeps between entries, listed by six tasks at once, and with its
  file missing.
- Changing a `Layout` or a `Reader` from outside, filling a buffer from itself, and calling `offer`
  from several tasks. The compiler refuses each.
- Other slow shapes. Sizing a million items drawn from 10,000 names took 7.5 s, and 100,000 items of
  4,000 bytes took 3.5 s. Filling to the brim with 60 million tiny strings took 1.8 microseconds
  each. Those are near what README.md leads one to expect. Through a buffer that holds one entry,
  1,024 string fields take 1.8 ms an entry, which is 26 times as long as 1,025 do.
