# Notes

## Rules that must always hold
1. I never get part of an entry: each one that's counted reads back just as the source gave it.
2. If I retry with the size that I was told, and the list hasn't changed, I get the next entry, or
   an error that names that very entry. That's if the keys rise and the source doesn't fail.
3. If I go on past each refused key, a good entry that's there throughout my listing comes exactly
   once, and I'm told of each refused one that's there throughout, whatever else comes or goes and
   whatever my buffers' sizes.
4. My buffer isn't wasted: a reply holds each string once, whether it's a field or an item, and ends
   only at an entry that can't fit or is refused.
5. Filling, closing up or reading a buffer allocates no memory.
6. No bytes or count can crash a receiver, or give it more items than the bytes could hold.
7. A string list reads back whole: the same items, in the same order, with their repeats. Its array
   is aligned, and overlaps nothing else.
8. If the next entry is good and unchanged, any buffer of at least the size that I was told gets it,
   and no smaller one does.
9. Closing up changes no count, token, size needed or error.
10. The bytes of a closed-up reply, up to its length, hold nothing from the buffer's earlier use.
11. If I go on past each refusal and my listing ends without a failure, I've had every good entry
    that was there throughout, whatever my source can fail with.
12. A call like those in README.md's examples takes under a second for 100,000 short names, even if
    someone who has read all the code chose them.
13. With an unpredictable seed, a long list can't stall my call by having items that begin alike.

## Other rules
- A token is the key of the entry that didn't fit or was refused, so an entry that's added just
  before that one isn't listed, and can't spoil a retry. Any token is accepted, and keys aren't
  hidden from callers.
- Once a source is told to stop, whatever else it offers is ignored, even a key that doesn't rise.
  If it then fails, the call gives that failure and no reply.
- The unused middle of a buffer is left as it was if the buffer is 128 KiB or less. In a larger one,
  some of it may be zeroed.
- A call that fails leaves the buffer as if the list had ended before the failure. So the entries
  that were packed are still there, and no byte depends on `hash_seed`.
- Opening a reply gives `too_short` before `damaged_list`.
- A read of a string list gives the first error that applies, in this order: `no_such_entry`,
  `no_such_field`, `wrong_kind`, `damaged_list`, `no_such_item`, `damaged_string`.
- The block that's closed up includes the zeros that align its arrays, even those at the buffer's
  very end. So with string lists, the same entries' length can vary with the buffer's size.
