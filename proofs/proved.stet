// Lemmas about lists whose keys rise.
part of proved

proof fn seeking_loses_nothing(layout: Layout, entries: [Entry], first_key: u64, skipped: Int) {
  require 0 <= skipped <= entries.size, skipped == 0 or entries[skipped - 1].key < first_key
  claim if keys_rise(entries) {
    due(entries[skipped..], first_key) == due(entries, first_key)
  }

  claim if can_list(layout, entries) { can_list(layout, entries[skipped..]) }

  prove entries == entries[..skipped] + entries[skipped..]
  prove if keys_rise(entries) { due(entries[..skipped], first_key) == [] }
}

spec fn first_due(entries: [Entry], first_key: u64) -> Int {
  entries.find_where(entry => entry.key >= first_key) else entries.size
}

proof fn due_is_the_rest(entries: [Entry], first_key: u64) {
  spec first = first_due(entries, first_key)

  require keys_rise(entries)

  claim due(entries, first_key) == entries[first..]
  claim every i, entry in entries { (entry.key >= first_key) == (i >= first) }

  prove entries == entries[..first] + entries[first..]
  prove due(entries[..first], first_key) == []
  prove due(entries[first..], first_key) == entries[first..]
}

proof fn resumes_at(entries: [Entry], first_key: u64, count: Int) {
  spec rest = due(entries, first_key)

  require keys_rise(entries), 0 <= count < rest.size

  claim due(entries, rest[count].key) == rest[count..]

  due_is_the_rest(entries, first_key)
  due_is_the_rest(entries, rest[count].key)
  prove first_due(entries, rest[count].key) == first_due(entries, first_key) + count
}

proof fn reads_value(
  reply: Reply,
  buffer: [u8],
  layout: Layout,
  entries: [Entry],
  number: Int,
  field: Int,
) {
  require is_answer(reply, buffer, layout, entries)
  require 0 <= number < reply.count, 0 <= field < entries[number].values.size
  claim Reader.new(layout, buffer, reply.count).value(number, field)
    == entries[number].values[field]

  prove listing.values_of(entries[..reply.count])[number] == entries[number].values
  prove Reader.new(layout, buffer, reply.count).shows(number, field, entries[number].values[field])
}

proof fn first_fits(reply: Reply, buffer: [u8], layout: Layout, entries: [Entry]) {
  require is_answer(reply, buffer, layout, entries), not entries.is_empty()
  claim (reply.count > 0)
    == (packer.reply_size(layout, [entries[0].values]) <= min(buffer.size, (1 << 32) - 1))

  packed = listing.values_of(entries[..reply.count])
  if reply.count > 0 {
    packer.reply_size_rises(layout, packed, 1)
    prove packed[..1] == [entries[0].values]
  } else {
    prove packed + [entries[0].values] == [entries[0].values]
  }
}

// The keys so far rise, are below `limit`, and include each one below it that stays.
spec fn has_reached(received: [Entry], turns: [Turn], limit: i128) -> Bool {
  keys_rise(received) and (every entry in received { entry.key < limit }) and every key: u64 {
    if key < limit and stays(key, turns) {
      any entry in received { entry.key == key }
    }
  }
}

proof fn takes_turn(
  received: [Entry],
  turns: [Turn],
  entries: [Entry],
  first_key: u64,
  count: Int,
) {
  spec rest = due(entries, first_key)
  spec limit = if count < rest.size { i128(rest[count].key) } else { 1 << 64 }

  require has_reached(received, turns, first_key), keys_rise(entries), 0 <= count <= rest.size
  require every key: u64 {
    if stays(key, turns) {
      any entry in entries { entry.key == key }
    }
  }

  claim has_reached(received + rest[..count], turns, limit)

  due_is_the_rest(entries, first_key)
  (first, all) = (first_due(entries, first_key), received + rest[..count])
  prove every i, entry in received { all[i] == entry }
  prove every i, entry in entries {
    if first_key <= entry.key < limit { all.get(received.size + i - first) == entry }
  }
}

proof fn counts_once(entries: [Entry], key: u64) {
  require keys_rise(entries)
  claim entries.count(entry => entry.key == key)
    == if any entry in entries { entry.key == key } { 1 } else { 0 }

  if not entries.is_empty() { counts_once(entries[..entries.size - 1], key) }
}
