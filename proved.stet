// The spec's promises, proved of real calls of `fill` and `fill_closed`. This file is only here for
// its proofs.

part proofs/proved

import ./corruption { corrupt }
import ./format { has_entries }
import ./hasher { Hasher }
import ./listing {
  ClosedReply, Entry, FillError, Layout, ReadError, Reader, Reply, Source, Token, Value, due,
  first_refusal, is_answer, is_closed_answer, keys_rise, refusal, reply_end,
}
import ./pieces
import ./reader { record_items, real_reply_has_room, total_items }

// Any list at all. As a source, it seeks past `skips` rows if they're below the first key, and it
// may or may not stop when it's told to.
pub data Table { rows: [Row], skips: Size, stops: Bool }
pub data Row { key: u64, values: [Value] }

Table is Source {
  fn entries_from(self, first_key: u64, offer: fn(u64, [Value]) -> Bool) {
    for row in @rows[@first_row(first_key)..] {
      if not offer(row.key, row.values) and @stops { return }
    }
  }

  spec fn offers(self, first_key: u64) -> [Entry]? { entries_of(@rows[@first_row(first_key)..]) }
}

fn Table.first_row(self, first_key: u64) -> Size {
  if 0 < @skips <= @rows.size and @rows[@skips - 1].key < first_key { @skips } else { 0 }
}

pub spec fn Table.entries(self) -> [Entry] { entries_of(@rows) }

spec fn entries_of(rows: [Row]) -> [Entry] {
  rows.map(row => Entry { key: row.key, values: row.values })
}

// The buffer has the first few of the entries that this table offered, and its other bytes are as
// they were, or zeroed where that's allowed. The table needn't keep the rules.
pub spec fn Table.has_left(
  self,
  packed: [[Value]],
  buffer: [u8],
  original: [u8],
  layout: Layout,
  token: Token,
) -> Bool {
  opaque

  listing.has_only(buffer, original, layout, packed)
    and listing.come_first(packed, entries_of(@rows[@first_row(u64(token))..]), u64(token))
}

// A reply has the list's entries from the token on, up to the first that can't fit or is refused.
// The call fails only if that's a refused one with none before it.
pub fn answer(
  layout: Layout,
  table: Table,
  token: Token,
  edit buffer: [u8],
  hash_seed: u64,
) -> Reply fails FillError {
  spec rest = due(table.entries(), u64(token))

  claim if keys_rise(table.entries()) {
    if first_refusal(layout, rest) is some(error) {
      fails error
    } else {
      succeeds and is_answer(result, buffer, layout, rest)
    }
  }

  claim any packed: List<List<Value>> {
    table.has_left(packed, buffer, old buffer, layout, token)
      and if succeeds { packed.size == result.count }
  }

  claim before Hasher.new(seed) { seed == hash_seed }

  // Even if the list breaks the rules, a call doesn't panic.
  claim never panics except [corrupt]
  claim corrupt never called
  claim terminates

  spec first = table.first_row(u64(token))
  prove entries_of(table.rows[first..]) == table.entries()[first..]
  proof seeking_loses_nothing(table.entries(), u64(token), first)
  listing.fill(layout, table, token, edit buffer, hash_seed)
}

// These bytes open, and each field of their `count` entries reads back as it was given.
pub spec fn reads_back(layout: Layout, bytes: [u8], count: Size, entries: [Entry]) -> Bool {
  count <= entries.size
    and Reader.new(layout, bytes, count) returns reader
    and every number, entry in entries[..count] {
      every field, value in entry.values {
        if value is :string_list(items) {
          reader.item_count(number, field) returns item_count
            and item_count == items.size()
            and every item in 0..items.size() {
              reader.item(number, field, item) returns string and string == items.at(item)
            }
        } else {
          reader.value(number, field) returns found and found == value
        }
      }
    }
}

// No entry is returned in part: each field of each one that's counted reads back as it was given.
pub fn read_back(
  layout: Layout,
  table: Table,
  token: Token,
  edit buffer: [u8],
  hash_seed: u64,
) -> Reply fails FillError {
  spec entries = due(table.entries(), u64(token))

  proved require keys_rise(table.entries()), first_refusal(layout, entries) is none
  claim succeeds and reads_back(layout, buffer, result.count, entries)

  reply = answer(layout, table, token, edit buffer, hash_seed)
  proof shows_values(layout, buffer, reply.count, entries, reply_end(buffer), reply_end(buffer))
  reply
}

// A closed-up reply has the same promises as `answer`'s, within its length.
pub fn answer_closed(
  layout: Layout,
  table: Table,
  token: Token,
  edit buffer: [u8],
  hash_seed: u64,
) -> ClosedReply fails FillError {
  spec rest = due(table.entries(), u64(token))

  claim if keys_rise(table.entries()) {
    if first_refusal(layout, rest) is some(error) {
      fails error
    } else {
      succeeds and is_closed_answer(result, buffer, layout, rest)
    }
  }

  claim before Hasher.new(seed) { seed == hash_seed }
  claim never panics except [corrupt]
  claim corrupt never called
  claim terminates

  spec first = table.first_row(u64(token))
  prove entries_of(table.rows[first..]) == table.entries()[first..]
  proof seeking_loses_nothing(table.entries(), u64(token), first)
  listing.fill_closed(layout, table, token, edit buffer, hash_seed)
}

// The receiver needs only the bytes up to the length to read each field back as it was given.
pub fn read_back_closed(
  layout: Layout,
  table: Table,
  token: Token,
  edit buffer: [u8],
  hash_seed: u64,
) -> ClosedReply fails FillError {
  spec entries = due(table.entries(), u64(token))

  proved require keys_rise(table.entries()), first_refusal(layout, entries) is none
  claim succeeds and reads_back(layout, buffer[..result.length], result.count, entries)

  reply = answer_closed(layout, table, token, edit buffer, hash_seed)
  proof shows_values(
    layout,
    buffer[..reply.length],
    reply.count,
    entries,
    reply.length,
    reply_end(buffer),
  )
  reply
}

// Whatever it's sent, a receiver that goes through every field finds no more items than the bytes
// after the records could hold.
pub fn count_items(layout: Layout, bytes: [u8], count: Int) -> i128 fails ReadError {
  claim if succeeds { 8 * result <= bytes.size - count * layout.record_size }

  reader = Reader.new(layout, bytes, count)
  var total = i128(0)
  spec front = count * layout.record_size
  for entry in 0..reader.count {
    spec before = total_items(layout, bytes, front, entry)

    invariant total == before

    for field in 0..layout.fields.size {
      invariant total == before + record_items(layout, bytes, front, entry, field)

      total += (reader.item_count(entry, field) catch _ { continue })
    }
  }

  total
}

// Closing up changes no count, token, size needed or error, and no byte past the length. If the
// call fails, it changes no byte at all. The table needn't keep the rules.
pub fn close_or_not(
  layout: Layout,
  table: Table,
  token: Token,
  buffer: [u8],
  hash_seed: u64,
) -> Bool {
  claim succeeds and result

  var ordinary = copy buffer, closed = copy buffer
  reply = listing.fill(layout, table, token, edit ordinary, hash_seed) catch error {
    _ = listing.fill_closed(layout, table, token, edit closed, hash_seed) catch again {
      return again == error and closed == ordinary
    }

    return false
  }

  ClosedReply { count, next, length } = listing.fill_closed(
    layout,
    table,
    token,
    edit closed,
    hash_seed,
  ) catch _ {
    return false
  }

  Reply { count, next } == reply and closed[length..] == ordinary[length..]
}

// A retry gets the next entry if it has the size that was reported, and not if it has less. If that
// entry is refused, the retry gets an error that names it, whatever its size.
pub fn retry(
  layout: Layout,
  table: Table,
  token: Token,
  edit buffer: [u8],
  edit retry_buffer: [u8],
  hash_seeds: (u64, u64),
) -> Bool fails FillError {
  proved require keys_rise(table.entries())
  proved require first_refusal(layout, due(table.entries(), u64(token))) is none
  claim succeeds and result

  reply = answer(layout, table, token, edit buffer, hash_seeds.0)
  next = reply.next else return true
  key = u64(next.token)
  again = answer(layout, table, next.token, edit retry_buffer, hash_seeds.1) catch error {
    return error == :wrong_fields(key) or error == :too_large(key)
  }

  proof first_fits(again, retry_buffer, layout, due(table.entries(), key))
  (again.count > 0) == (retry_buffer.size >= next.size_needed)
}

// One call of a listing, and the list as it is by then.
pub data Turn { table: Table, buffer: [u8], hash_seed: u64 }

// A key that the caller has met, in an error or else in a reply. `read_back` shows that the replies
// hold those entries.
pub spec data Met { key: u64, error: FillError? }

pub data Listed { met: ProofOnly<List<Met>>, is_complete: Bool }

pub spec fn stays(key: u64, turns: [Turn]) -> Bool {
  every turn in turns {
    any entry in turn.table.entries() { entry.key == key }
  }
}

// Some turn's list had this key, in a good entry if it came in a reply, and in a bad one if not.
pub spec fn is_true_to(met: Met, layout: Layout, turns: [Turn]) -> Bool {
  any turn in turns {
    any entry in turn.table.entries() {
      entry.key == met.key and refusal(layout, entry) == met.error
    }
  }
}

// This caller goes on past each refused key. However the list changes between calls, it meets no
// key twice, and one that stays once: in a reply if it stays good, and in an error if it stays bad.
pub fn list_all(layout: Layout, turns: [Turn]) -> Listed fails FillError {
  proved require every turn in turns { keys_rise(turn.table.entries()) }
  claim succeeds and every key: u64 {
    times = result.met.count(met => met.key == key)
    times <= 1 and if result.is_complete and stays(key, turns) { times == 1 }
  } by {
    counts_once(result.met, key)
  }

  claim succeeds and every met in result.met { is_true_to(met, layout, turns) }

  var token = listing.start, met: ProofOnly<List<Met>> = proof_only([])
  for turn in turns {
    // The token splits the keys. Those below it have been met if they stay, and no other has.
    invariant has_reached(met, turns, u64(token))
    invariant every one in met { is_true_to(one, layout, turns) }

    spec rest = due(turn.table.entries(), u64(token))
    var buffer = copy turn.buffer
    reply = answer(layout, turn.table, token, edit buffer, turn.hash_seed) catch error {
      (:wrong_fields(key) | :too_large(key)) = error else fail error
      proof takes_turn(
        met,
        [Met { key, error }],
        turns,
        turn.table.entries(),
        u64(token),
        i128(key) + 1,
      )
      met = proof_only(met + [Met { key, error }])
      token = Token(key.checked_add(1) else return Listed { met, is_complete: true })
      continue
    }

    spec added = rest[..reply.count].map(entry => Met { key: entry.key, error: none })
    spec limit = if reply.next is some(next) { i128(u64(next.token)) } else { 1 << 64 }
    proof takes_turn(met, added, turns, turn.table.entries(), u64(token), limit)
    met = proof_only(met + added)
    token = reply.next?.token else return Listed { met, is_complete: true }
  }

  Listed { met, is_complete: false }
}

// A source that fails once it has offered its table, which may be any part of a list.
pub data Failing { table: Table }
pub data Outage {}

Failing is Source {
  fn entries_from(self, first_key: u64, offer: fn(u64, [Value]) -> Bool) fails Outage {
    @table.entries_from(first_key, offer)
    fail Outage {}
  }

  spec fn offers(self, first_key: u64) -> [Entry]? { @table.offers(first_key) }
}

// A source's failure is passed on, and the buffer is finished first.
pub fn break_off(
  layout: Layout,
  source: Failing,
  token: Token,
  edit buffer: [u8],
  hash_seed: u64,
) -> Reply fails FillError | Outage {
  claim fails Outage
  claim any packed: List<List<Value>> {
    source.table.has_left(packed, buffer, old buffer, layout, token)
  }

  claim never panics except [corrupt]
  claim corrupt never called

  listing.fill(layout, source, token, edit buffer, hash_seed)
}

// It's passed on from a closed-up call too.
pub fn break_off_closed(
  layout: Layout,
  source: Failing,
  token: Token,
  edit buffer: [u8],
  hash_seed: u64,
) -> ClosedReply fails FillError | Outage {
  claim fails Outage
  claim never panics except [corrupt]
  claim corrupt never called

  listing.fill_closed(layout, source, token, edit buffer, hash_seed)
}
