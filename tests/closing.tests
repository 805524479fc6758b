// Closed-up replies.
import listing { ClosedReply, Layout, Reader, Source, Token }
import ./comparisons { expect_read_back }
import ./pages { Page, closed, complete, next, stopped, used_buffer, words }
import ./rows { Cell, Failing, Outage, Row, Rows }
import ./samples {
  group, group_layout, groups_of, nameless, string_of, three_groups, user, user_layout, users_of,
}

fn users() -> Rows {
  blank = Row { key: 13, cells: [Cell { number: 13 }, string_of(""), Cell {}] }
  users_of([user(7, "ann"), user(12, "bo"), blank])
}

// What an ordinary call leaves, whether or not it fails.
fn ordinary(layout: Layout, source: any Source, size: Size) -> List<u8> {
  var buffer = used_buffer(size)
  _ = listing.fill(layout, source, listing.start, edit buffer) catch _ {}
  buffer
}

test "the strings move down to the records, and a copy of just those bytes reads back" {
  Page { reply, buffer, length, .. } = closed(user_layout, users(), each(76, 77, 4096, 200_001))
  expect reply == complete(3) and length == 76
  expect words(buffer[..60]) == [7, 72, 3, 64, 7, 12, 61, 2, 64, 7, 13, 60, 0, 0, 0]
  expect buffer[60..76] == "\0bo\0/bin/sh\0ann\0".bytes
  expect buffer[76..] == ordinary(user_layout, users(), buffer.size)[76..]
  if buffer.size == 4096 { expect buffer[76..4080] == used_buffer(4004) }

  (sent, rows) = (copy buffer[..76], users())
  reader = Reader.new(user_layout, sent, 3)
  for entry, row in rows.all {
    for field, value in row.values(rows.kinds) { expect reader.value(entry, field) == value }
  }
}

test "a listing continues from a closed-up reply, in the same buffer" {
  var buffer = used_buffer(75)
  expect listing.fill_closed(user_layout, users(), listing.start, edit buffer)
    == ClosedReply { count: 2, next: next(13, 21), length: 55 }
  expect words(buffer[..40]) == [7, 51, 3, 43, 7, 12, 40, 2, 43, 7]
  expect listing.fill_closed(user_layout, users(), Token(13), edit buffer)
    == ClosedReply { count: 1, next: none, length: 21 }
  expect words(buffer[..20]) == [13, 20, 0, 0, 0] and buffer[20] == 0
}

test "a reply with no entries has no length, and its buffer is untouched" {
  (size, first_key, expected) =
    each((0, 0, stopped(0, 7, 32)), (31, 0, stopped(0, 7, 32)), (4096, 14, complete(0)))
  Page { reply, buffer, length, .. } = closed(user_layout, users(), size, u64(first_key))
  expect reply == expected and length == 0 and buffer == used_buffer(size)
}

test "a reply that ends at a refused entry is closed up, and the next call fails" {
  var rows = users()
  rows.put(nameless(12))
  Page { reply, buffer, length, .. } = closed(user_layout, rows, 4096)
  expect reply == stopped(1, 12, 20) and length == 32
  expect words(buffer[..20]) == [7, 28, 3, 20, 7]
  expect closed(user_layout, rows, 4096, first_key: 12) fails :wrong_fields(12)
}

test "nothing is closed up if the source fails" {
  source = Failing { rows: users_of([user(7, "ann")]) }
  var buffer = used_buffer(4096)
  expect listing.fill_closed(user_layout, source, listing.start, edit buffer) fails Outage {}
  expect buffer == ordinary(user_layout, source, 4096)
}

test "nothing is closed up if a key doesn't rise" {
  rows = users_of([user(7, "ann"), user(7, "bo")])
  var buffer = used_buffer(4096)
  expect listing.fill_closed(user_layout, rows, listing.start, edit buffer) fails :out_of_order(7)
  expect buffer == ordinary(user_layout, rows, 4096)
}

test "a reply with no strings is just its records" {
  all = List.filled_by(3, i => Row { key: u64(i), cells: List.filled(2, Cell { number: u64(i) }) })
  rows = Rows { kinds: [:uint32, :uint8], all }
  layout = Layout.new(rows.kinds)
  Page { reply, buffer, length, .. } = closed(layout, rows, 101)
  expect reply == complete(3) and length == 24 and buffer == ordinary(layout, rows, 101)
}

test "arrays move too, and their items' offsets follow" {
  rows = three_groups()
  Page { reply, buffer, length, .. } = closed(group_layout, rows, each(128, 4096))
  expect reply == complete(3) and length == 124
  expect words(buffer[..60]) == [1, 118, 5, 100, 2, 2, 96, 3, 68, 3, 3, 60, 4, 0, 0]
  expect words(buffer[100..116]) == [96, 3, 93, 2]
  expect words(buffer[68..92]) == [96, 3, 65, 2, 96, 3]
  expect buffer[124..] == ordinary(group_layout, rows, buffer.size)[124..]
}

// The block has 31 bytes, and its array would be at 27 if it started at 20. In the first buffer, it
// can't move at all.
test "zeros come before the block if that keeps its array aligned" {
  rows = groups_of([group(1, "wheel", ["ann", "bo"])])
  Page { reply, buffer, length, .. } = closed(group_layout, rows, each(52, 56, 4096))
  expect reply == complete(1) and length == 52
  expect words(buffer[..20]) == [1, 46, 5, 28, 2] and buffer[20..28] == "\0bo\0ann\0".bytes

  reader = Reader.new(group_layout, buffer[..52], 1)
  expect reader.item(0, 2, 0) == "ann".bytes and reader.item(0, 2, 1) == "bo".bytes
}

test "a reply's length counts the zeros that align its array, even those at the buffer's end" {
  rows = groups_of([group(1, "wheel", ["ann", "bo"])])
  (size, expected_length, name_at) =
    each((4096, 52, 46), (4097, 53, 47), (4098, 50, 44), (4099, 51, 45))
  Page { reply, buffer, length, .. } = closed(group_layout, rows, size)
  expect reply == complete(1) and length == expected_length
  expect words(buffer[..20]) == [1, u32(name_at), 5, 28, 2] and buffer[20] == 0
  expect_read_back(rows, buffer[..length])
}

test "no zeros come before the block if every list is empty" {
  rows = groups_of([group(3, "none", [])])
  Page { reply, buffer, length, .. } = closed(group_layout, rows, each(25..=32))
  expect reply == complete(1) and length == 25 and words(buffer[..20]) == [3, 20, 4, 0, 0]
}

test "100,000 users read back from a copy of just the reply's length" {
  set_time_limit(120s)
  rows = users_of(List.filled_by(100_000, key => user(u64(key), "user{key.zero_pad(5)}")))
  Page { reply, buffer, length, .. } = closed(user_layout, rows, 4_000_001)
  expect reply == complete(100_000) and length == 3_000_008
  expect words(buffer[..20]) == [0, 2_999_998, 9, 2_999_990, 7]
  expect words(buffer[1_999_980..2_000_000]) == [99_999, 2_000_000, 9, 2_999_990, 7]

  sent = copy buffer[..length]
  reader = Reader.new(user_layout, sent, reply.count)
  for entry, row in rows.all {
    for field, value in row.values(rows.kinds) { expect reader.value(entry, field) == value }
  }
}
