# Notes

## Rules that must always hold
1. I never get part of an entry: each one that's counted reads back just as the source gave it. A
   string list has the same items, in the same order, with their repeats, and its array is aligned
   and overlaps nothing else.
2. If I retry and the list hasn't changed, any buffer of at least the size that I was told gets the
   next entry, and no smaller one does. If that entry is refused, I get an error that names it.
   That's if the keys rise and the source doesn't fail.
3. If I go on past each refused key and my listing ends without a failure, each good entry that was
   there throughout has come exactly once, and I've been told of each refused one that was. That's
   whatever else comes or goes, whatever my buffers' sizes, and whatever my source can fail with.
4. My buffer isn't wasted: a reply holds each string once, whether it's a field or an item, and ends
   only at an entry that can't fit or is refused.
5. Filling, closing up or reading a buffer allocates no memory.
6. No bytes or count can crash a receiver, or give it more items than the bytes could hold.
7. Closing up changes no count, token, size needed or error.
8. The bytes of a closed-up reply, up to its length, hold nothing from the buffer's earlier use.
9. With an unpredictable seed, as in README.md's examples, a call takes under a second for 100,000
   short names, even if someone who has read all the code chose them. Nor can a long list stall it
   by having items that begin alike.

## Other rules
- A token is the key of the entry that didn't fit or was refused, so an entry that's added just
  before that one isn't listed, and can't spoil a retry. Any token is accepted, and keys aren't
  hidden from callers.
- Once a source is told to stop, whatever else it offers is ignored, even a key that doesn't rise.
  If it then fails, the call gives that failure and no reply.
- A call that fails leaves the buffer as if the list had ended before the failure, so no byte of it
  depends on `hash_seed`.
- Opening a reply gives `too_short` before `damaged_list`.
- A read of a string list gives the first error that applies, in this order: `no_such_entry`,
  `no_such_field`, `wrong_kind`, `damaged_list`, `no_such_item`, `damaged_string`.
- The block that's closed up includes the zeros that align its arrays, even those at the buffer's
  very end. So with string lists, the same entries' length can vary with the buffer's size.
