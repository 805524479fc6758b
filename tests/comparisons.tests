// Compares real calls with the plain version, byte for byte.
import listing { ClosedReply, Layout, Reader, Reply, Token }
import ./pages { used_buffer }
import ./plain { Expected, plain_close, plain_fill }
import ./rows { Rows }

// The buffer was a `used_buffer` before the call.
pub fn expect_only(expected: Expected, buffer: [u8]) {
  expect buffer.starts_with(expected.front) and buffer.ends_with(expected.back)

  // Nothing of the entry that didn't fit is left in the middle. A large reply may zero some of it.
  middle = buffer[expected.front.size..buffer.size - expected.back.size]
  expect middle.all(byte => byte == 0xee or (byte == 0 and buffer.size > 128 * 1024))
}

// Makes an ordinary call and a closed-up one, checks all that they wrote, and returns the reply.
pub fn checked_fill(rows: Rows, token: Token, size: Size, hash_seed: u64 = 0) -> Reply {
  layout = Layout.new(rows.kinds)
  var buffer = used_buffer(size)
  reply = listing.fill(layout, rows, token, edit buffer, hash_seed)

  expected = plain_fill(rows, token, size)
  expect reply == expected.reply
  expect_only(expected, buffer)

  skipped = rows.all.count(row => row.key < u64(token))
  listed = Rows { kinds: rows.kinds, all: rows.all[skipped..skipped + reply.count] }
  expect_read_back(listed, buffer)

  sent = plain_close(listed, expected, size)
  var closed = used_buffer(size)
  expect listing.fill_closed(layout, rows, token, edit closed, hash_seed)
    == ClosedReply { count: reply.count, next: reply.next, length: sent.size }
  expect closed.starts_with(sent) and closed[sent.size..] == buffer[sent.size..]
  expect_read_back(listed, sent)
  reply
}

pub fn expect_read_back(rows: Rows, buffer: [u8]) {
  layout = Layout.new(rows.kinds)
  reader = Reader.new(layout, buffer, rows.all.size)
  for entry, row in rows.all {
    for field, value in row.values(rows.kinds) {
      if value is :string_list(_) {
        items = row.cells[field].items
        expect reader.item_count(entry, field) == items.size
        for i, item in items { expect reader.item(entry, field, i) == item }
      } else {
        expect reader.value(entry, field) == value
      }
    }
  }
}
