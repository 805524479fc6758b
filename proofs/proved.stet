// Lemmas about lists whose keys rise.
part of proved

proof fn seeking_loses_nothing(entries: [Entry], first_key: u64, skipped: Int) {
  require 0 <= skipped <= entries.size, skipped == 0 or entries[skipped - 1].key < first_key
  claim if keys_rise(entries) {
    keys_rise(entries[skipped..]) and due(entries[skipped..], first_key) == due(entries, first_key)
  }
}

// The block of strings and arrays was packed to end at `packed_end`, and now ends at `end`.
proof fn shows_values(
  layout: Layout,
  bytes: [u8],
  count: Size,
  entries: [Entry],
  end: Int,
  packed_end: Int,
) {
  require count <= entries.size, bytes.size <= 1 << 48

  spec packed = listing.values_of(entries[..count])
  spec start = end - (packed_end - pieces.back_of(pieces.all_pieces(packed), packed_end))

  require has_entries(bytes, layout, packed, start, end)

  claim Reader.new(layout, bytes, count) succeeds
  claim every number, entry in entries[..count] {
    every field, value in entry.values {
      Reader.new(layout, bytes, count).shows(number, field, value)
    }
  } by {
    prove packed[number] == entry.values
  }

  real_reply_has_room(layout, bytes, packed, start, end, packed_end)
}

proof fn first_fits(reply: Reply, buffer: [u8], layout: Layout, entries: [Entry]) {
  require is_answer(reply, buffer, layout, entries), not entries.is_empty()
  claim (reply.count > 0) == (pieces.reply_size(layout, [entries[0].values]) <= reply_end(buffer))

  packed = listing.values_of(entries[..reply.count])
  pieces.fits_exactly(layout, packed, reply_end(buffer))
  if reply.count > 0 { pieces.reply_size_rises(layout, packed, 1) }
}

spec fn are_in_order(met: [Met]) -> Bool {
  every later in 0..met.size {
    every earlier in 0..later { met[earlier].key < met[later].key }
  }
}

// The keys so far rise, are below `limit`, and include each one below it that stays.
spec fn has_reached(met: [Met], turns: [Turn], limit: i128) -> Bool {
  are_in_order(met) and (every one in met { one.key < limit }) and every key: u64 {
    if key < limit and stays(key, turns) {
      any one in met { one.key == key }
    }
  }
}

// A turn adds the keys that are due and below `limit`.
proof fn takes_turn(
  met: [Met],
  added: [Met],
  turns: [Turn],
  entries: [Entry],
  first_key: u64,
  limit: i128,
) {
  spec rest = due(entries, first_key)

  require has_reached(met, turns, first_key), keys_rise(entries), first_key <= limit
  require added.size <= rest.size, every i, one in added { one.key == rest[i].key }
  require every i, entry in rest { (entry.key < limit) == (i < added.size) }
  require every key: u64 {
    if stays(key, turns) {
      any entry in entries { entry.key == key }
    }
  }

  claim has_reached(met + added, turns, limit)
}

proof fn counts_once(met: [Met], key: u64) {
  require are_in_order(met)
  claim met.count(one => one.key == key) == if any one in met { one.key == key } { 1 } else { 0 }

  if not met.is_empty() { counts_once(met[..met.size - 1], key) }
}
