// Answers listing calls in a buffer that the caller supplies, without allocating.
//
// Describe an entry with a `Layout`, make your list a `Source`, and call `fill` for each reply. A
// `Reader` takes a reply apart. To send a reply elsewhere, call `fill_closed` instead.

pub module

part proofs/listing

import ./buckets { few_buckets, many_buckets }
import ./closing { close_up, is_closed }
import ./failures { refuse_fill_errors }
import ./layout
import ./packer { Packer, is_packed, spares_the_rest }
import ./pieces { all_pieces, back_of, reply_size }
import ./reader
import ./string_pool { corrupt }

pub type Kind = layout.Kind
pub type Field = layout.Field
pub type Layout = layout.Layout
pub type Value = layout.Value
pub type Items = layout.Items
pub type Reader = reader.Reader
pub type ReadError = reader.ReadError

// Offsets have 32 bits, so a reply uses no more of a buffer than this.
pub const max_reply_size: u32 = 0xffff_ffff

// A list to answer from. Each entry has a key of its own, which must stay the same for as long as
// the entry is in the list. An id or a serial number will do, but a position that shifts won't.
pub trait Source {
  // Any types but FillError, which only a call itself fails with. A program that lists a source
  // which can fail with that doesn't build.
  type Failure

  // Calls `offer` with each entry's key and values, by rising key, until it returns false. Keys
  // below `first_key` are ignored, so a source that can't seek may start from its beginning.
  entries_from(self, first_key: u64, offer: fn(u64, [Value]) -> Bool) fails Self.Failure

  // What `entries_from` offers if it's never stopped. A source only needs this if a proof about it
  // is to use `fill`'s claim about the reply.
  spec offers(self, _first_key: u64) -> [Entry]? { none }
}

pub spec data Entry { key: u64, values: List<Value> }

// Where a listing continues. It's the lowest key that's still to come, so it stays good whatever
// is added or removed, and the source needn't remember its callers.
pub type Token = distinct u64

// The token for a listing's first call.
pub const start: Token = Token(0)

// `next` is none once the listing is complete.
pub data Reply { count: Size, next: Next? }

// The whole of a closed-up reply is in the buffer's first `length` bytes.
pub data ClosedReply { count: Size, next: Next?, length: Size }

// `size_needed` is the size of the smallest buffer that holds the next entry. If that entry is
// refused, it's the size of a record.
pub data Next { token: Token, size_needed: Size }

// A call's own errors, about what its source offered. Each holds the key of the entry at fault.
pub type FillError = out_of_order(u64) | wrong_fields(u64) | too_large(u64)

FillError is Shown {
  fn text(self) -> LogLine {
    match self {
      :out_of_order(key) => "key {key} isn't above the key before it"
      :wrong_fields(key) => "the entry with key {key} doesn't match the layout"
      :too_large(key) => "the entry with key {key} is too large for 32-bit offsets"
    }
  }
}

// Packs the entries from `token` on, and stops before the first that can't fit. A buffer that's too
// small for any, even an empty one, gets a count of 0 and the size to retry with.
//
// An entry is refused if it doesn't match the layout, or is too large for any reply. A reply ends
// before such an entry, and the call that starts with it fails. To go on, use its key plus one as
// the token. If it has the highest possible key, the listing is complete.
//
// After a failure the buffer holds no reply, and the same token can be used again. The entries that
// were packed by then are left in it.
//
// If strangers choose the strings, pass a random `hash_seed`, or they could slow a call down with
// strings whose hashes collide. The seed makes no difference to what's left in the buffer.
pub fn fill<S: Source>(
  entry_layout: Layout,
  source: S,
  token: Token,
  edit buffer: [u8],
  hash_seed: u64 = 0,
) -> Reply fails FillError | S.Failure {
  claim if source.offers(u64(token)) is some(entries) and keys_rise(entries) {
    rest = due(entries, u64(token))
    (if fails FillError(error) { first_refusal(entry_layout, rest) == error })
      and if succeeds { is_answer(result, buffer, entry_layout, rest) }
  }

  // However the call ends, it leaves the first of the source's entries, whole, and nothing else.
  claim any packed: List<List<Value>> {
    has_only(buffer, old buffer, entry_layout, packed)
      and (if succeeds { packed.size == result.count })
      and if source.offers(u64(token)) is some(entries) { come_first(packed, entries, u64(token)) }
  }

  claim never allocates

  pack(entry_layout, source, token, edit buffer, hash_seed).reply
}

// Does what `fill` does, and then closes the reply up: all that's at the back moves down to where
// the records end, and the offsets follow it. If there's an array, up to 3 zeros come between the
// two, to keep it aligned.
//
// The bytes up to `length` hold nothing from the buffer's earlier use. The rest are as `fill`
// leaves them, and so is the whole buffer after a failure.
pub fn fill_closed<S: Source>(
  entry_layout: Layout,
  source: S,
  token: Token,
  edit buffer: [u8],
  hash_seed: u64 = 0,
) -> ClosedReply fails FillError | S.Failure {
  claim if source.offers(u64(token)) is some(entries) and keys_rise(entries) {
    rest = due(entries, u64(token))
    (if fails FillError(error) { first_refusal(entry_layout, rest) == error })
      and if succeeds { is_closed_answer(result, buffer, entry_layout, rest) }
  }

  claim if succeeds { result.length <= buffer.size }
  claim never allocates

  Packed { reply, back, entries } = pack(entry_layout, source, token, edit buffer, hash_seed)
  end = usable_size(buffer.size)
  length = close_up(entry_layout, edit buffer, reply.count, back, end, entries)
  ClosedReply { count: reply.count, next: reply.next, length }
}

// `back` is where the reply's strings and arrays begin.
data Packed { reply: Reply, back: u32, entries: ProofOnly<List<List<Value>>> }

inline fn pack<S: Source>(
  entry_layout: Layout,
  source: S,
  token: Token,
  edit buffer: [u8],
  hash_seed: u64,
) -> Packed fails FillError | S.Failure {
  refuse_fill_errors<S>()
  if entry_layout.has_lists and buffer.size > 1 << 20 {
    fill_with<S, many_buckets>(entry_layout, source, token, edit buffer, hash_seed)
  } else {
    fill_with<S, few_buckets>(entry_layout, source, token, edit buffer, hash_seed)
  }
}

// Does `fill`'s work, with `n` hash buckets on the stack.
fn fill_with<S: Source, n>(
  entry_layout: Layout,
  source: S,
  token: Token,
  edit buffer: [u8],
  hash_seed: u64,
) -> Packed fails FillError | S.Failure {
  claim if source.offers(u64(token)) is some(entries) and keys_rise(entries) {
    rest = due(entries, u64(token))
    (if fails FillError(error) { first_refusal(entry_layout, rest) == error })
      and if succeeds {
        is_answer(result.reply, buffer, entry_layout, rest)
          and result.entries == values_of(rest[..result.reply.count])
      }
  }

  claim if succeeds {
    size = usable_size(buffer.size)
    is_packed(buffer, entry_layout, result.entries, size)
      and result.reply.count == result.entries.size
      and result.back == back_of(all_pieces(result.entries), size)
  }

  claim any packed: List<List<Value>> {
    has_only(buffer, old buffer, entry_layout, packed)
      and (if succeeds { packed.size == result.reply.count })
      and if source.offers(u64(token)) is some(entries) { come_first(packed, entries, u64(token)) }
  }

  var call = Call<n> {
    first_key: u64(token),
    packer: Packer.new(entry_layout, usable_size(buffer.size), hash_seed),
  }

  spec original = buffer
  spec all = source.offers(u64(token))

  // Only proofs read this. As a `spec var`, it takes a long search to tie it to a source's loop.
  var offer_count = 0
  source.entries_from(u64(token), (key, values) => {
    invariant call.packer.goes_with(entry_layout, buffer)
    invariant call.is_sound(entry_layout, buffer) and call.packer.is_tidy(buffer, original)
    invariant if all is some(entries) { call.has_heard(entries, offer_count) }

    prove if all is some(entries) { entries.get(offer_count) == Entry { key, values } }
    offer_count += 1

    // The first invariant rules this out. But `stet check` can't use that in a closure, and without
    // this test it would warn each importer about `offer`'s `require`.
    if not call.packer.goes_with(entry_layout, buffer) { corrupt() }
    call.offer(entry_layout, edit buffer, key, values)
  }) catch failure {
    // Until it's finished, the buffer holds the hash table, which could give the seed away.
    _ = call.packer.finish(entry_layout, edit buffer)
    prove has_only(buffer, original, entry_layout, call.packer.entries)
    proof if all is some(entries) {
      still_come_first(call.packer.entries, call.offered, entries, u64(token))
    }

    fail failure
  }

  proof if all is some(entries) and keys_rise(entries) {
    call.stands_for_all(entry_layout, buffer, entries)
  }

  proof if all is some(entries) {
    still_come_first(call.packer.entries, call.offered, entries, u64(token))
  }

  reply = call.finish(entry_layout, edit buffer)
  Packed { reply, back: call.packer.back(), entries: call.packer.entries }
}

// What a source owes: rising keys, values that match the layout, and no entry that's too large.
pub spec fn can_list(entry_layout: Layout, entries: [Entry]) -> Bool {
  keys_rise(entries) and are_good(entry_layout, entries)
}

pub spec fn are_good(entry_layout: Layout, entries: [Entry]) -> Bool {
  every entry in entries { refusal(entry_layout, entry) is none }
}

// Why no reply can hold this entry, or none if it's good.
pub spec fn refusal(entry_layout: Layout, entry: Entry) -> FillError? {
  if not entry_layout.matches(entry.values) { return :wrong_fields(entry.key) }
  if reply_size(entry_layout, [entry.values]) >= 1 << 32 { :too_large(entry.key) } else { none }
}

pub spec fn first_refusal(entry_layout: Layout, entries: [Entry]) -> FillError? {
  refusal(entry_layout, try entries.first())
}

pub spec fn keys_rise(entries: [Entry]) -> Bool {
  every later in 0..entries.size {
    every earlier in 0..later { entries[earlier].key < entries[later].key }
  }
}

// The entries that a listing has yet to return.
pub spec fn due(entries: [Entry], first_key: u64) -> [Entry] {
  entries.filter(entry => entry.key >= first_key)
}

// What's packed is the first few of the entries that are due, in order.
pub spec fn come_first(packed: [[Value]], entries: [Entry], first_key: u64) -> Bool {
  packed.is_prefix_of(values_of(due(entries, first_key)))
}

// The buffer has the first of these entries, each whole, and the reply says where they stop.
pub spec fn is_answer(reply: Reply, buffer: [u8], entry_layout: Layout, entries: [Entry]) -> Bool {
  size = min(buffer.size, (1 << 32) - 1)
  stops_at(reply.count, reply.next, entry_layout, entries, size)
    and is_packed(buffer, entry_layout, values_of(entries[..reply.count]), size)
}

// The same, of a closed-up reply. Its entries are in the first `length` bytes.
pub spec fn is_closed_answer(
  reply: ClosedReply,
  buffer: [u8],
  entry_layout: Layout,
  entries: [Entry],
) -> Bool {
  size = min(buffer.size, (1 << 32) - 1)
  stops_at(reply.count, reply.next, entry_layout, entries, size)
    and reply.length <= buffer.size
    and is_closed(buffer[..reply.length], entry_layout, values_of(entries[..reply.count]), size)
}

// A reply has only good entries. It ends with the list, or else it reports the key of the next one,
// which either can't fit, or is refused and isn't the first.
pub spec fn stops_at(
  count: Size,
  next: Next?,
  entry_layout: Layout,
  entries: [Entry],
  size: Int,
) -> Bool {
  if count > entries.size or not are_good(entry_layout, entries[..count]) { return false }
  Next { token, size_needed } = next else return count == entries.size
  entry = entries.get(count) else return false
  u64(token) == entry.key
    and if refusal(entry_layout, entry) is none {
      reply_size(entry_layout, values_of(entries[..count]) + [entry.values]) > size
        and size_needed == reply_size(entry_layout, [entry.values])
    } else {
      count > 0 and size_needed == entry_layout.record_size
    }
}

// The buffer has these entries, and the rest of it is as it was, or zeroed where that's allowed.
pub spec fn has_only(
  buffer: [u8],
  original: [u8],
  entry_layout: Layout,
  entries: [[Value]],
) -> Bool {
  size = min(buffer.size, (1 << 32) - 1)
  is_packed(buffer, entry_layout, entries, size)
    and spares_the_rest(buffer, original, entry_layout, entries, size)
}

pub spec fn values_of(entries: [Entry]) -> [[Value]] { entries.map(entry => entry.values) }

fn usable_size(buffer_size: Size) -> u32 { u32(min(buffer_size, max_reply_size)) }

type State = open | stopped(Next) | failed(FillError)

type Call<n> {
  first_key: u64,
  packer: Packer<n>,
  last_key: u64? = none,
  state: State = :open,
  offered: ProofOnly<List<Entry>> = proof_only([]),
}
  claim @is_on_track()

// Returns whether the call wants another entry.
fn Call.offer(
  edit self,
  entry_layout: Layout,
  edit buffer: [u8],
  key: u64,
  values: [Value],
) -> Bool {
  spec count = old @packer.count
  spec was_due = old @state is :open and key >= old @first_key
  spec was_sound = (old self).is_sound(entry_layout, old buffer)

  require @packer.goes_with(entry_layout, buffer)
  claim never panics except [corrupt]
  claim if was_sound { corrupt never called }
  claim if was_sound { @is_sound(entry_layout, buffer) }
  claim every original: List<u8> {
    if was_sound and (old @packer).is_tidy(old buffer, original) {
      @packer.is_tidy(buffer, original)
    }
  }

  claim if old @state is :open { @offered == old @offered + [Entry { key, values }] }
  claim result == (@state is :open) and @first_key == old @first_key
  claim if old @state is not :open { identical(self, old self) }
  claim if @packer.count == count { identical(@packer, old @packer) and buffer == old buffer }

  // No entry is skipped: it's packed, or the next call starts with it, or this call fails.
  claim if was_due {
    match @state {
      :open => @packer.count == count + 1
      :stopped(next) => @packer.count == count and u64(next.token) == key
      :failed(_) => @packer.count == count
    }
  }

  // No entry is repeated: keys rise from this call's token, through its entries, to the next token.
  claim if @packer.count != count { was_due }
  claim if old @state is :open and @state is not :failed(_) {
    @last_key == key and (if old @last_key is some(last_key) { last_key < key })
  }

  // A retry makes progress: the size that's reported is one at which a first entry is packed. A
  // refused entry has no such size, and is put off only if it isn't the first.
  claim if old @state is :open and @state is :stopped(next) {
    was_due
      and if refusal(entry_layout, Entry { key, values }) is none {
        next.size_needed == reply_size(entry_layout, [values])
          and next.size_needed <= max_reply_size
          and (if count == 0 { next.size_needed > @packer.capacity() })
      } else {
        count > 0
      }
  }

  // A source may carry on after it's told to stop. If a later, smaller entry were packed now, it
  // would come again in the next reply.
  if @state is not :open { return false }

  proof one_more_offer(entry_layout, @offered, Entry { key, values }, @first_key)
  @offered = proof_only(@offered + [Entry { key, values }])
  if @last_key is some(last_key) and key <= last_key {
    return @state.stop(:failed(:out_of_order(key)))
  }

  @last_key = key
  if key < @first_key { return true }

  if not entry_layout.accepts(values) {
    return @state.stop(@state_on_refusal(entry_layout, key, :wrong_fields(key)))
  }

  proof pieces.fits_alone(entry_layout, @packer.entries, values)
  if @packer.add(entry_layout, edit buffer, values) { return true }

  size_needed = @packer.size_alone(entry_layout, values)
    else return @state.stop(@state_on_refusal(entry_layout, key, :too_large(key)))

  @state.stop(:stopped(Next { token: Token(key), size_needed }))
}

// A failure would cost the caller the entries that are packed. So if there are any, the reply ends
// here, and it's the next call that fails.
fn Call.state_on_refusal(self, entry_layout: Layout, key: u64, error: FillError) -> State {
  if @packer.count == 0 { return :failed(error) }
  :stopped(Next { token: Token(key), size_needed: entry_layout.record_size })
}

// Returns false, for the source to see.
fn State.stop(edit self, reason: State) -> Bool {
  self = reason
  false
}

fn Call.finish(self, entry_layout: Layout, edit buffer: [u8]) -> Reply fails FillError {
  require @packer.goes_with(entry_layout, buffer)
  claim never panics except [corrupt]
  claim if @is_sound(entry_layout, old buffer) {
    is_packed(buffer, entry_layout, @packer.entries, @packer.capacity())
  }

  claim every original: List<u8> {
    if @is_sound(entry_layout, old buffer) and @packer.is_tidy(old buffer, original) {
      spares_the_rest(buffer, original, entry_layout, @packer.entries, @packer.capacity())
    }
  }

  claim fails == (@state is :failed(_))
  claim if @state is :failed(error) { fails error }
  claim if succeeds {
    result.count == @packer.count and (result.next is none) == (@state is :open)
  }

  claim if succeeds and result.next is some(next) {
    @state == :stopped(next) and @moves_on_to(next)
  }

  count = @packer.finish(entry_layout, edit buffer)
  match @state {
    :open => Reply { count, next: none }
    :stopped(next) => Reply { count, next }
    :failed(error) => fail error
  }
}

// A caller is never told to repeat a call or to go back. It gets entries and a later token, or else
// a size that's larger than its buffer and that a reply can use.
spec fn Call.moves_on_to(self, next: Next) -> Bool {
  u64(next.token) >= @first_key + @packer.count
    and next.size_needed <= max_reply_size
    and (@packer.count > 0 or next.size_needed > @packer.capacity())
}

spec fn Call.is_on_track(self) -> Bool {
  match @state {
    :open =>
      @packer.count == 0 or (@last_key is some(key) and key + 1 >= @first_key + @packer.count)
    :stopped(next) => @moves_on_to(next)
    :failed(_) => true
  }
}
