// Answers listing calls in a buffer that the caller supplies, without allocating.
//
// Describe an entry with a `Layout`, make your list a `Source`, and call `fill` for each reply. A
// `Reader` takes a reply apart. To send a reply elsewhere, call `fill_closed` instead.
//
// The words that the claims use are defined in promises.stet, and call.stet does the work.

pub module

part promises

import ./call { Packed, choose_buckets_and_pack, usable_size }
import ./closing { close_up, is_closed }
import ./layout
import ./packer { is_packed, spares_the_rest }
import ./pieces { reply_size }
import ./reader

pub type Kind = layout.Kind
pub type Field = layout.Field
pub type Layout = layout.Layout
pub type Value = layout.Value
pub type Items = layout.Items
pub type Reader = reader.Reader
pub type ReadError = reader.ReadError

// Offsets have 32 bits, so a reply uses no more of a buffer than this.
pub const max_reply_size: u32 = 0xffff_ffff

// A list to answer from. Each entry has a key of its own, which must stay the same for as long as
// the entry is in the list. An id or a serial number will do, but a position that shifts won't.
pub trait Source {
  // Any types but FillError, which only a call itself fails with. A program that lists a source
  // which can fail with that doesn't build.
  type Failure

  // Calls `offer` with each entry's key and values, by rising key, until it returns false. Keys
  // below `first_key` are ignored, so a source that can't seek may start from its beginning.
  entries_from(self, first_key: u64, offer: fn(u64, [Value]) -> Bool) fails Self.Failure

  // What `entries_from` offers if it's never stopped. A source only needs this if a proof about it
  // is to use `fill`'s claim about the reply.
  spec offers(self, _first_key: u64) -> [Entry]? { none }
}

// Where a listing continues. It's the lowest key that's still to come, so it stays good whatever
// is added or removed, and the source needn't remember its callers.
pub type Token = distinct u64

// The token for a listing's first call.
pub const start: Token = Token(0)

// `next` is none once the listing is complete.
pub data Reply { count: Size, next: Next? }

// The whole of a closed-up reply is in the buffer's first `length` bytes.
pub data ClosedReply { count: Size, next: Next?, length: Size }

// `size_needed` is the size of the smallest buffer that holds the next entry. If that entry is
// refused, it's the size of a record.
pub data Next { token: Token, size_needed: Size }

// A call's own errors, about what its source offered. Each holds the key of the entry at fault.
pub type FillError = out_of_order(u64) | wrong_fields(u64) | too_large(u64)

FillError is Shown {
  fn text(self) -> LogLine {
    match self {
      :out_of_order(key) => "key {key} isn't above the key before it"
      :wrong_fields(key) => "the entry with key {key} doesn't match the layout"
      :too_large(key) => "the entry with key {key} is too large for 32-bit offsets"
    }
  }
}

// Packs the entries from `token` on, and stops before the first that can't fit. A buffer that's too
// small for any, even an empty one, gets a count of 0 and the size to retry with.
//
// An entry is refused if it doesn't match the layout, or is too large for any reply. A reply ends
// before such an entry, and the call that starts with it fails. To go on, use its key plus one as
// the token. If it has the highest possible key, the listing is complete.
//
// After a failure the buffer holds no reply, and the same token can be used again. The entries that
// were packed by then are left in it.
//
// If strangers choose the strings, pass a random `hash_seed`, or they could slow a call down with
// strings whose hashes collide. The seed makes no difference to what's left in the buffer.
pub fn fill<S: Source>(
  entry_layout: Layout,
  source: S,
  token: Token,
  edit buffer: [u8],
  hash_seed: u64 = 0,
) -> Reply fails FillError | S.Failure {
  spec owed = entries_owed(source.offers(u64(token)), token)

  claim if fails FillError(error) { is_right_error(error, entry_layout, owed) }
  claim if succeeds and owed is some(entries) { is_answer(result, buffer, entry_layout, entries) }

  // However the call ends, it leaves the first of the source's entries, whole, and nothing else.
  claim any packed: List<List<Value>> {
    has_only(buffer, old buffer, entry_layout, packed)
      and (if succeeds { packed.size == result.count })
      and if source.offers(u64(token)) is some(entries) { come_first(packed, entries, u64(token)) }
  }

  claim never allocates

  choose_buckets_and_pack(entry_layout, source, token, edit buffer, hash_seed).reply
}

// Does what `fill` does, and then closes the reply up: all that's at the back moves down to where
// the records end, and the offsets follow it. If there's an array, up to 3 zeros come between the
// two, to keep it aligned.
//
// The bytes up to `length` hold nothing from the buffer's earlier use. The rest are as `fill`
// leaves them, and so is the whole buffer after a failure.
pub fn fill_closed<S: Source>(
  entry_layout: Layout,
  source: S,
  token: Token,
  edit buffer: [u8],
  hash_seed: u64 = 0,
) -> ClosedReply fails FillError | S.Failure {
  spec owed = entries_owed(source.offers(u64(token)), token)

  claim if fails FillError(error) { is_right_error(error, entry_layout, owed) }
  claim if succeeds and owed is some(entries) {
    is_closed_answer(result, buffer, entry_layout, entries)
  }

  claim if succeeds { result.length <= buffer.size }
  claim never allocates

  Packed { reply, back, entries } =
    choose_buckets_and_pack(entry_layout, source, token, edit buffer, hash_seed)
  end = usable_size(buffer.size)
  length = close_up(entry_layout, edit buffer, reply.count, back, end, entries)
  ClosedReply { count: reply.count, next: reply.next, length }
}
