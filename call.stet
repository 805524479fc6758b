// The workings of one call. It takes each entry that its source offers, checks the key and the
// values, and hands them to a packer until it has to stop.

part proofs/call

import ./buckets { few_buckets, many_buckets, max_size_for_few_buckets }
import ./corruption { corrupt }
import ./failures { refuse_fill_errors }
import ./layout { Layout, Value }
import ./listing {
  Entry, FillError, Next, Reply, Source, Token, come_first, due, entries_owed, first_refusal,
  has_only, is_answer, is_right_error, keys_rise, max_reply_size, refusal, stops_at, values_of,
}
import ./packer { Packer, is_packed, spares_the_rest }
import ./pieces { all_pieces, back_of, reply_size }

// `back` is where the reply's strings and arrays begin.
internal data Packed { reply: Reply, back: u32, entries: ProofOnly<List<List<Value>>> }

// Gives the call as much stack as its hash table needs, which is seldom much.
internal inline fn choose_buckets_and_pack<S: Source>(
  entry_layout: Layout,
  source: S,
  token: Token,
  edit buffer: [u8],
  hash_seed: u64,
) -> Packed fails FillError | S.Failure {
  if entry_layout.has_lists and buffer.size > max_size_for_few_buckets {
    pack_from_source<S, many_buckets>(entry_layout, source, token, edit buffer, hash_seed)
  } else {
    pack_from_source<S, few_buckets>(entry_layout, source, token, edit buffer, hash_seed)
  }
}

// Runs the source, packs what it offers, and finishes the buffer however that ends. This is all of
// `fill`, and the first half of `fill_closed`. It keeps `n` hash buckets on the stack.
fn pack_from_source<S: Source, n>(
  entry_layout: Layout,
  source: S,
  token: Token,
  edit buffer: [u8],
  hash_seed: u64,
) -> Packed fails FillError | S.Failure {
  spec owed = entries_owed(source.offers(u64(token)), token)

  claim if fails FillError(error) { is_right_error(error, entry_layout, owed) }
  claim if succeeds and owed is some(entries) {
    is_answer(result.reply, buffer, entry_layout, entries)
      and result.entries == values_of(entries[..result.reply.count])
  }

  claim if succeeds {
    size = usable_size(buffer.size)
    is_packed(buffer, entry_layout, result.entries, size)
      and result.reply.count == result.entries.size
      and result.back == back_of(all_pieces(result.entries), size)
  }

  claim any packed: List<List<Value>> {
    has_only(buffer, old buffer, entry_layout, packed)
      and (if succeeds { packed.size == result.reply.count })
      and if source.offers(u64(token)) is some(entries) { come_first(packed, entries, u64(token)) }
  }

  refuse_fill_errors<S>()
  var call = Call<n> {
    first_key: u64(token),
    packer: Packer.new(entry_layout, usable_size(buffer.size), hash_seed),
  }

  spec original = buffer
  spec all = source.offers(u64(token))

  // Only proofs read this. As a `spec var`, it takes a long search to tie it to a source's loop.
  var offer_count = 0
  source.entries_from(u64(token), (key, values) => {
    invariant call.packer.goes_with(entry_layout, buffer)
    invariant call.is_sound(entry_layout, buffer) and call.packer.is_tidy(buffer, original)
    invariant if all is some(entries) { call.has_heard(entries, offer_count) }

    prove if all is some(entries) { entries.get(offer_count) == Entry { key, values } }
    offer_count += 1

    // The first invariant rules this out. But `stet check` can't use that in a closure, and without
    // this test it would warn each importer about `offer`'s `require`.
    if not call.packer.goes_with(entry_layout, buffer) { corrupt() }
    call.offer(entry_layout, edit buffer, key, values)
  }) catch failure {
    // Until it's finished, the buffer holds the hash table, which could give the seed away.
    _ = call.packer.finish(entry_layout, edit buffer)
    prove has_only(buffer, original, entry_layout, call.packer.entries)
    proof if all is some(entries) {
      still_come_first(call.packer.entries, call.offered, entries, u64(token))
    }

    fail failure
  }

  proof if all is some(entries) and keys_rise(entries) {
    call.stands_for_all(entry_layout, buffer, entries)
  }

  proof if all is some(entries) {
    still_come_first(call.packer.entries, call.offered, entries, u64(token))
  }

  reply = call.finish(entry_layout, edit buffer)
  Packed { reply, back: call.packer.back(), entries: call.packer.entries }
}

internal fn usable_size(buffer_size: Size) -> u32 { u32(min(buffer_size, max_reply_size)) }

type State = open | stopped(Next) | failed(FillError)

type Call<n> {
  first_key: u64,
  packer: Packer<n>,
  last_key: u64? = none,
  state: State = :open,
  offered: ProofOnly<List<Entry>> = proof_only([]),
}
  claim @is_on_track()

// Returns whether the call wants another entry.
fn Call.offer(
  edit self,
  entry_layout: Layout,
  edit buffer: [u8],
  key: u64,
  values: [Value],
) -> Bool {
  spec count = old @packer.count
  spec was_due = old @state is :open and key >= old @first_key
  spec was_sound = (old self).is_sound(entry_layout, old buffer)

  require @packer.goes_with(entry_layout, buffer)
  claim never panics except [corrupt]
  claim if was_sound { corrupt never called }
  claim if was_sound { @is_sound(entry_layout, buffer) }
  claim every original: List<u8> {
    if was_sound and (old @packer).is_tidy(old buffer, original) {
      @packer.is_tidy(buffer, original)
    }
  }

  claim if old @state is :open { @offered == old @offered + [Entry { key, values }] }
  claim result == (@state is :open) and @first_key == old @first_key
  claim if old @state is not :open { identical(self, old self) }
  claim if @packer.count == count { identical(@packer, old @packer) and buffer == old buffer }

  // No entry is skipped: it's packed, or the next call starts with it, or this call fails.
  claim if was_due {
    match @state {
      :open => @packer.count == count + 1
      :stopped(next) => @packer.count == count and u64(next.token) == key
      :failed(_) => @packer.count == count
    }
  }

  // No entry is repeated: keys rise from this call's token, through its entries, to the next token.
  claim if @packer.count != count { was_due }
  claim if old @state is :open and @state is not :failed(_) {
    @last_key == key and (if old @last_key is some(last_key) { last_key < key })
  }

  // A retry makes progress: the size that's reported is one at which a first entry is packed. A
  // refused entry has no such size, and is put off only if it isn't the first.
  claim if old @state is :open and @state is :stopped(next) {
    was_due
      and if refusal(entry_layout, Entry { key, values }) is none {
        next.size_needed == reply_size(entry_layout, [values])
          and next.size_needed <= max_reply_size
          and (if count == 0 { next.size_needed > @packer.capacity() })
      } else {
        count > 0
      }
  }

  // A source may carry on after it's told to stop. If a later, smaller entry were packed now, it
  // would come again in the next reply.
  if @state is not :open { return false }

  proof one_more_offer(entry_layout, @offered, Entry { key, values }, @first_key)
  @offered = proof_only(@offered + [Entry { key, values }])
  if @last_key is some(last_key) and key <= last_key {
    return @state.stop(:failed(:out_of_order(key)))
  }

  @last_key = key
  if key < @first_key { return true }

  if not entry_layout.accepts(values) {
    return @state.stop(@state_on_refusal(entry_layout, key, :wrong_fields(key)))
  }

  proof pieces.fits_alone(entry_layout, @packer.entries, values)
  if @packer.add(entry_layout, edit buffer, values) { return true }

  size_needed = @packer.size_alone(entry_layout, values)
    else return @state.stop(@state_on_refusal(entry_layout, key, :too_large(key)))

  @state.stop(:stopped(Next { token: Token(key), size_needed }))
}

// A failure would cost the caller the entries that are packed. So if there are any, the reply ends
// here, and it's the next call that fails.
fn Call.state_on_refusal(self, entry_layout: Layout, key: u64, error: FillError) -> State {
  if @packer.count == 0 { return :failed(error) }
  :stopped(Next { token: Token(key), size_needed: entry_layout.record_size })
}

// Returns false, for the source to see.
fn State.stop(edit self, reason: State) -> Bool {
  self = reason
  false
}

fn Call.finish(edit self, entry_layout: Layout, edit buffer: [u8]) -> Reply fails FillError {
  require @packer.goes_with(entry_layout, buffer)
  claim never panics except [corrupt]
  claim identical(self, old self)
  claim if @is_sound(entry_layout, old buffer) {
    is_packed(buffer, entry_layout, @packer.entries, @packer.capacity())
  }

  claim every original: List<u8> {
    if @is_sound(entry_layout, old buffer) and @packer.is_tidy(old buffer, original) {
      spares_the_rest(buffer, original, entry_layout, @packer.entries, @packer.capacity())
    }
  }

  claim fails == (@state is :failed(_))
  claim if @state is :failed(error) { fails error }
  claim if succeeds {
    result.count == @packer.count and (result.next is none) == (@state is :open)
  }

  claim if succeeds and result.next is some(next) {
    @state == :stopped(next) and @moves_on_to(next)
  }

  count = @packer.finish(entry_layout, edit buffer)
  match @state {
    :open => Reply { count, next: none }
    :stopped(next) => Reply { count, next }
    :failed(error) => fail error
  }
}

// A caller is never told to repeat a call or to go back. It gets entries and a later token, or else
// a size that's larger than its buffer and that a reply can use.
spec fn Call.moves_on_to(self, next: Next) -> Bool {
  u64(next.token) >= @first_key + @packer.count
    and next.size_needed <= max_reply_size
    and (@packer.count > 0 or next.size_needed > @packer.capacity())
}

spec fn Call.is_on_track(self) -> Bool {
  match @state {
    :open =>
      @packer.count == 0 or (@last_key is some(key) and key + 1 >= @first_key + @packer.count)
    :stopped(next) => @moves_on_to(next)
    :failed(_) => true
  }
}
