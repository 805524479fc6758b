// The words in which `fill` and `fill_closed` make their claims. None of this is ever run.
part of listing

pub spec data Entry { key: u64, values: List<Value> }

// What a source owes: rising keys, values that match the layout, and no entry that's too large.
pub spec fn can_list(entry_layout: Layout, entries: [Entry]) -> Bool {
  keys_rise(entries) and are_good(entry_layout, entries)
}

pub spec fn are_good(entry_layout: Layout, entries: [Entry]) -> Bool {
  every entry in entries { refusal(entry_layout, entry) is none }
}

// Why no reply can hold this entry, or none if it's good.
pub spec fn refusal(entry_layout: Layout, entry: Entry) -> FillError? {
  if not entry_layout.matches(entry.values) { return :wrong_fields(entry.key) }
  if reply_size(entry_layout, [entry.values]) >= 1 << 32 { :too_large(entry.key) } else { none }
}

pub spec fn first_refusal(entry_layout: Layout, entries: [Entry]) -> FillError? {
  refusal(entry_layout, try entries.first())
}

pub spec fn keys_rise(entries: [Entry]) -> Bool {
  every later in 0..entries.size {
    every earlier in 0..later { entries[earlier].key < entries[later].key }
  }
}

// The entries that a listing has yet to return.
pub spec fn due(entries: [Entry], first_key: u64) -> [Entry] {
  entries.filter(entry => entry.key >= first_key)
}

// What a call has to answer from, given what its source offers. That's none if the source doesn't
// say, or if its keys don't rise, and the claims that use it then promise nothing.
internal spec fn entries_owed(offered: [Entry]?, token: Token) -> [Entry]? {
  if offered is some(entries) and keys_rise(entries) { due(entries, u64(token)) } else { none }
}

// A call's own error is the refusal of the first entry that it owes.
internal spec fn is_right_error(error: FillError, entry_layout: Layout, owed: [Entry]?) -> Bool {
  if owed is some(entries) { first_refusal(entry_layout, entries) == error }
}

// Where a reply's strings end. They can't go past what a 32-bit offset reaches.
internal spec fn reply_end(buffer: [u8]) -> Int { min(buffer.size, (1 << 32) - 1) }

// What's packed is the first few of the entries that are due, in order.
pub spec fn come_first(packed: [[Value]], entries: [Entry], first_key: u64) -> Bool {
  packed.is_prefix_of(values_of(due(entries, first_key)))
}

// The buffer has the first of these entries, each whole, and the reply says where they stop.
pub spec fn is_answer(reply: Reply, buffer: [u8], entry_layout: Layout, entries: [Entry]) -> Bool {
  size = reply_end(buffer)
  stops_at(reply.count, reply.next, entry_layout, entries, size)
    and is_packed(buffer, entry_layout, values_of(entries[..reply.count]), size)
}

// The same, of a closed-up reply. Its entries are in the first `length` bytes.
pub spec fn is_closed_answer(
  reply: ClosedReply,
  buffer: [u8],
  entry_layout: Layout,
  entries: [Entry],
) -> Bool {
  size = reply_end(buffer)
  stops_at(reply.count, reply.next, entry_layout, entries, size)
    and reply.length <= buffer.size
    and is_closed(buffer[..reply.length], entry_layout, values_of(entries[..reply.count]), size)
}

// A reply has only good entries. It ends with the list, or else it reports the key of the next one,
// which either can't fit, or is refused and isn't the first.
pub spec fn stops_at(
  count: Size,
  next: Next?,
  entry_layout: Layout,
  entries: [Entry],
  size: Int,
) -> Bool {
  if count > entries.size or not are_good(entry_layout, entries[..count]) { return false }
  Next { token, size_needed } = next else return count == entries.size
  entry = entries.get(count) else return false
  u64(token) == entry.key
    and if refusal(entry_layout, entry) is none {
      reply_size(entry_layout, values_of(entries[..count]) + [entry.values]) > size
        and size_needed == reply_size(entry_layout, [entry.values])
    } else {
      count > 0 and size_needed == entry_layout.record_size
    }
}

// The buffer has these entries, and the rest of it is as it was, or zeroed where that's allowed.
pub spec fn has_only(
  buffer: [u8],
  original: [u8],
  entry_layout: Layout,
  entries: [[Value]],
) -> Bool {
  size = reply_end(buffer)
  is_packed(buffer, entry_layout, entries, size)
    and spares_the_rest(buffer, original, entry_layout, entries, size)
}

pub spec fn values_of(entries: [Entry]) -> [[Value]] { entries.map(entry => entry.values) }
