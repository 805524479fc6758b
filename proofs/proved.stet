// Lemmas about lists whose keys rise.
part of proved

proof fn seeking_loses_nothing(layout: Layout, entries: [Entry], first_key: u64, skipped: Int) {
  require 0 <= skipped <= entries.size, skipped == 0 or entries[skipped - 1].key < first_key
  claim if keys_rise(entries) {
    due(entries[skipped..], first_key) == due(entries, first_key)
  }

  claim if can_list(layout, entries) { can_list(layout, entries[skipped..]) }
}

proof fn reads_value(
  reply: Reply,
  buffer: [u8],
  layout: Layout,
  entries: [Entry],
  number: Int,
  field: Int,
) {
  require is_answer(reply, buffer, layout, entries)
  require 0 <= number < reply.count, 0 <= field < entries[number].values.size
  claim Reader.new(layout, buffer, reply.count).value(number, field)
    == entries[number].values[field]

  prove listing.values_of(entries[..reply.count])[number] == entries[number].values
  prove Reader.new(layout, buffer, reply.count).shows(number, field, entries[number].values[field])
}

proof fn first_fits(reply: Reply, buffer: [u8], layout: Layout, entries: [Entry]) {
  require is_answer(reply, buffer, layout, entries), not entries.is_empty()
  claim (reply.count > 0)
    == (packer.reply_size(layout, [entries[0].values]) <= min(buffer.size, (1 << 32) - 1))

  packed = listing.values_of(entries[..reply.count])
  if reply.count > 0 { packer.reply_size_rises(layout, packed, 1) }
}

// The keys so far rise, are below `limit`, and include each one below it that stays.
spec fn has_reached(received: [Entry], turns: [Turn], limit: i128) -> Bool {
  keys_rise(received) and (every entry in received { entry.key < limit }) and every key: u64 {
    if key < limit and stays(key, turns) {
      any entry in received { entry.key == key }
    }
  }
}

proof fn takes_turn(
  received: [Entry],
  turns: [Turn],
  entries: [Entry],
  first_key: u64,
  count: Int,
) {
  spec rest = due(entries, first_key)
  spec limit = if count < rest.size { i128(rest[count].key) } else { 1 << 64 }

  require has_reached(received, turns, first_key), keys_rise(entries), 0 <= count <= rest.size
  require every key: u64 {
    if stays(key, turns) {
      any entry in entries { entry.key == key }
    }
  }

  claim has_reached(received + rest[..count], turns, limit)
}

proof fn counts_once(entries: [Entry], key: u64) {
  require keys_rise(entries)
  claim entries.count(entry => entry.key == key)
    == if any entry in entries { entry.key == key } { 1 } else { 0 }

  if not entries.is_empty() { counts_once(entries[..entries.size - 1], key) }
}
