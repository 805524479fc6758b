// The spec's promises, proved of real calls of `fill`. This file is only here for its proofs.

part proofs/proved

import ./hasher { Hasher }
import ./listing {
  Entry, FillError, Layout, Reader, Reply, Source, Token, Value, can_list, due, is_answer,
  keys_rise,
}
import ./packer
import ./string_pool { corrupt }

// Any list at all. As a source, it seeks past `skips` rows if they're below the first key, and it
// may or may not stop when it's told to.
pub data Table { rows: [Row], skips: Size, stops: Bool }
pub data Row { key: u64, values: [Value] }

Table is Source {
  fn entries_from(self, first_key: u64, offer: fn(u64, [Value]) -> Bool) {
    for row in @rows[@first_row(first_key)..] {
      if not offer(row.key, row.values) and @stops { return }
    }
  }

  spec fn offers(self, first_key: u64) -> [Entry]? { entries_of(@rows[@first_row(first_key)..]) }
}

fn Table.first_row(self, first_key: u64) -> Size {
  if 0 < @skips <= @rows.size and @rows[@skips - 1].key < first_key { @skips } else { 0 }
}

pub spec fn Table.entries(self) -> [Entry] { entries_of(@rows) }

spec fn entries_of(rows: [Row]) -> [Entry] {
  rows.map(row => Entry { key: row.key, values: row.values })
}

// The buffer has the first few of the entries that this table offered, and its other bytes are as
// they were, or zeroed where that's allowed. The table needn't keep the rules.
pub spec fn Table.has_left(
  self,
  packed: [[Value]],
  buffer: [u8],
  original: [u8],
  layout: Layout,
  token: Token,
) -> Bool {
  opaque

  listing.has_only(buffer, original, layout, packed)
    and listing.come_first(packed, entries_of(@rows[@first_row(u64(token))..]), u64(token))
}

// A reply has the list's entries from the token on, up to the first that can't fit.
pub fn answer(
  layout: Layout,
  table: Table,
  token: Token,
  edit buffer: [u8],
  hash_seed: u64,
) -> Reply fails FillError {
  claim if can_list(layout, table.entries()) {
    succeeds and is_answer(result, buffer, layout, due(table.entries(), u64(token)))
  }

  claim any packed: List<List<Value>> {
    table.has_left(packed, buffer, old buffer, layout, token)
      and if succeeds { packed.size == result.count }
  }

  claim before Hasher.new(seed) { seed == hash_seed }

  // Even if the list breaks the rules, a call doesn't panic.
  claim never panics except [corrupt]
  claim corrupt never called
  claim terminates

  spec first = table.first_row(u64(token))
  prove entries_of(table.rows[first..]) == table.entries()[first..]
  proof seeking_loses_nothing(layout, table.entries(), u64(token), first)
  listing.fill(layout, table, token, edit buffer, hash_seed)
}

// No entry is returned in part: each field of each one that's counted reads back as it was given.
pub fn read_back(
  layout: Layout,
  table: Table,
  token: Token,
  edit buffer: [u8],
  hash_seed: u64,
) -> Reply fails FillError {
  spec entries = due(table.entries(), u64(token))

  proved require can_list(layout, table.entries())
  claim succeeds and every number, entry in entries[..result.count] {
    every field, value in entry.values {
      Reader.new(layout, buffer, result.count).value(number, field) == value
    }
  } by {
    reads_value(result, buffer, layout, entries, number, field)
  }

  answer(layout, table, token, edit buffer, hash_seed)
}

// A retry gets an entry if it has the size that was reported, and not if it has less.
pub fn retry(
  layout: Layout,
  table: Table,
  token: Token,
  edit buffer: [u8],
  edit retry_buffer: [u8],
  hash_seeds: (u64, u64),
) -> Bool fails FillError {
  proved require can_list(layout, table.entries())
  claim succeeds and result

  reply = answer(layout, table, token, edit buffer, hash_seeds.0)
  next = reply.next else return true
  again = answer(layout, table, next.token, edit retry_buffer, hash_seeds.1)
  proof first_fits(again, retry_buffer, layout, due(table.entries(), u64(next.token)))
  (again.count > 0) == (retry_buffer.size >= next.size_needed)
}

// One call of a listing, and the list as it is by then.
pub data Turn { table: Table, buffer: [u8], hash_seed: u64 }

// The entries are those that `read_back` shows the replies to hold.
pub data Listed { entries: ProofOnly<List<Entry>>, is_complete: Bool }

pub spec fn stays(key: u64, turns: [Turn]) -> Bool {
  every turn in turns {
    any entry in turn.table.entries() { entry.key == key }
  }
}

// However the list changes between calls, no key comes twice, and one that stays comes once.
pub fn list_all(layout: Layout, turns: [Turn]) -> Listed fails FillError {
  proved require every turn in turns { can_list(layout, turn.table.entries()) }
  claim succeeds and every key: u64 {
    times = result.entries.count(entry => entry.key == key)
    times <= 1 and if result.is_complete and stays(key, turns) { times == 1 }
  } by {
    counts_once(result.entries, key)
  }

  var token = listing.start, received: ProofOnly<List<Entry>> = proof_only([])
  for turn in turns {
    // The token splits the keys. Those below it have come if they stay, and no other has.
    invariant has_reached(received, turns, u64(token))

    var buffer = copy turn.buffer
    reply = answer(layout, turn.table, token, edit buffer, turn.hash_seed)
    proof takes_turn(received, turns, turn.table.entries(), u64(token), reply.count)
    received = proof_only(received + due(turn.table.entries(), u64(token))[..reply.count])
    next = reply.next else return Listed { entries: received, is_complete: true }
    token = next.token
  }

  Listed { entries: received, is_complete: false }
}

// A source that fails once it has offered its table, which may be any part of a list.
pub data Failing { table: Table }
pub data Outage {}

Failing is Source {
  fn entries_from(self, first_key: u64, offer: fn(u64, [Value]) -> Bool) fails Outage {
    @table.entries_from(first_key, offer)
    fail Outage {}
  }

  spec fn offers(self, first_key: u64) -> [Entry]? { @table.offers(first_key) }
}

// A source's failure is passed on, and the buffer is finished first.
pub fn break_off(
  layout: Layout,
  source: Failing,
  token: Token,
  edit buffer: [u8],
  hash_seed: u64,
) -> Reply fails FillError | Outage {
  claim fails Outage
  claim any packed: List<List<Value>> {
    source.table.has_left(packed, buffer, old buffer, layout, token)
  }

  claim never panics except [corrupt]
  claim corrupt never called

  listing.fill(layout, source, token, edit buffer, hash_seed)
}
