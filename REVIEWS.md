# Reviews

## 2027-01-08, of fee3480

### Bug: a listing that passes another one on loses good entries

**Input.** The inner list has ann (key 7), bo (12), an entry that lacks its strings (15) and dy
(20). `Relay` is a source that reads it by `fill`, and offers each entry again:

```stet
Relay is Source {
  fn entries_from(self, first_key: u64, offer: fn(u64, [Value]) -> Bool)
      fails listing.FillError | listing.ReadError {
    var page = [u8(0); 256], token = Token(first_key)
    loop {
      reply = listing.fill(user_layout, @inner, token, edit page)
      reader = Reader.new(user_layout, page, reply.count)
      for e in 0..reply.count {
        values = [reader.value(e, 0), reader.value(e, 1), reader.value(e, 2)]
        if not offer(reader.number(e, 0), values) { return }
      }

      token = reply.next?.token else return
    }
  }
}
```

List `Relay` with the loop of README.md's first example.

**Right answer.** ann, bo, "user 15 can't be listed" and dy, as the inner list gives directly. Or
else a failure that the loop doesn't take for a refusal. SPEC.md and rule 3 of NOTES.md say that an
entry which stays comes exactly once, and README.md says that `wrong_fields(key)` comes from the
call that starts with that key, so that it's safe to go on.

**What it did.** The call from the start failed with `wrong_fields(15)`. The loop logged user 15,
printed dy and exited with 0. ann and bo never came, and nothing said so. `fill_closed` does the
same. With a 32-byte buffer, ann comes and bo is lost.

README.md does say that no later token is safe after a source's own failure, but here the caller
can't tell that from a refusal. It takes a source that fails with `FillError`. One whose own failure
type has a case `too_large` is stopped by the compiler.

### Known gaps, for the owner to decide

README.md or NOTES.md names each of these. I tried them, and each could hurt a user.
- **A source that seeks but isn't in order loses entries.** README.md's first example, with the
  keys 7, 12, 3 and 20 and a 32-byte buffer, lists 7 and 20, and ends with no error.
- **The default seed can be attacked.** 58,000 chosen strings of 8 bytes took 4.8 s to fill 1 MB,
  and 4 ms with another seed. All three of README.md's examples use the default.
- **Sizing can be very slow.** An entry of 2,000 items with the same size and the same first 64 KiB
  took 23 s. A group of a million short items took 5 s to size, and 5 s more to pack at that size.
- **A closed-up reply can have zeros before its block,** which the ticket doesn't allow for. That's
  NOTES.md's open question. Group "wheel" (ann, bo) has the lengths 52, 53, 50 and 51 in buffers of
  4,096 to 4,099 bytes. Such replies read back correctly.

### What else I tried, and found no fault in

- 102,400 calls of `fill` and `fill_closed` from an importing program, compared byte for byte with
  a separate model in Python, and read back. They had random layouts of up to 1,100 fields, buffers
  within 4 bytes of a fit and around 128 KiB and 1 MiB, unaligned buffers, strings of zeros and of
  64 KiB, keys up to 2^64 - 1, refused entries, keys that repeat or fall, several seeds, and sources
  that fail, don't seek or don't stop.
- Two million reads of damaged or cut-short replies. None panicked, and no cut reply gave a wrong
  item. Damage that stays in bounds can read as a wrong value, which README.md didn't say.
- Groups of 100,000 (all different, all equal, in a cycle of 2,049, and last after 890,000 other
  strings), in buffers from empty to roomy. No call took over 0.4 s.
- Releasing an importer whose source allocates, and importers under each `must` line, and the stack
  frames' sizes. All were as README.md says.

I didn't try buffers of 4 GiB, or run the programs in slow/.
