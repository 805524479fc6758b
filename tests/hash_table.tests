// Replies with so many strings that the hash table leaves the stack, and borrows from the buffer.
import listing { Layout }
import random
import ./comparisons { checked_fill, expect_only }
import ./pages { used_buffer }
import ./plain { plain_fill }
import ./rows { Cell, Failing, Outage, Row, Rows }
import ./samples { many_groups }

// A short name makes the records reach the hash table first, and a long one makes the strings.
fn many_rows(count: Size, name_size: Size) -> Rows {
  var rng = random.new(1), rows = Rows { kinds: [:string, :uint8, :string, :string] }
  for i in 0..count {
    name = Cell { string: i.zero_pad(name_size).into_bytes() }
    earlier_name = Cell { string: rng.below(i + 1).zero_pad(name_size).into_bytes() }
    cells: List<Cell> = [name, Cell { number: u64(i) }, Cell {}, earlier_name]
    rows.all.push(Row { key: u64(i), cells })
  }

  rows
}

// Whether these rows take the hash table into the buffer, where it leaves zeros behind.
fn borrows_middle(rows: Rows, size: Size) -> Bool {
  var buffer = used_buffer(size)
  _ = listing.fill(Layout.new(rows.kinds), rows, listing.start, edit buffer)
  expected = plain_fill(rows, listing.start, size)
  buffer[expected.front.size..size - expected.back.size].has(0)
}

test "a reply is the same when its hash table grows into the buffer, moves and shrinks" {
  set_time_limit(120s)
  (count, name_size) = each((30_000, 1), (12_000, 80))
  expect borrows_middle(many_rows(2000, name_size), 1_000_003)
  expect checked_fill(many_rows(count, name_size), listing.start, 1_000_003).next is not none
}

test "a list may end while the hash table is in the buffer" {
  rows = many_rows(3000, 1)
  expect borrows_middle(rows, 400_000)
  expect checked_fill(rows, listing.start, 400_000).next is none
}

test "the hash table stays out of a buffer of 128 KiB, however many strings there are" {
  var rows = Rows { kinds: [:string] }
  for i in 0..3000 {
    rows.all.push(Row { key: u64(i), cells: [Cell { string: u16(i).le_bytes().list() }] })
  }

  expect not borrows_middle(rows, 128 * 1024)
}

test "strings are shared between records that are megabytes into the buffer" {
  set_time_limit(120s)
  expect checked_fill(many_rows(80_000, 1), listing.start, 2_500_000).next is not none
}

test "one entry may need all of the room that the hash table has" {
  var rows = many_rows(2000, 7)
  expect borrows_middle(rows, 400_000)
  room = 400_000 - 2000 * (28 + 8) - 28 - 1
  spare = each(-1, 0, 28, 50_000)
  huge = Cell { string: List.filled(room - spare, u8('x')) }
  rows.put(Row { key: 2000, cells: [huge, Cell {}, huge, rows.all[5].cells[0]] })
  rows.put(Row { key: 2001, cells: [rows.all[9].cells[0], Cell {}, huge, huge] })
  count = if spare < 0 { 2000 } else if spare == 0 { 2001 } else { 2002 }
  expect checked_fill(rows, listing.start, 400_000).count == count
}

// The first size is full before the source fails, and the second has the hash table in its middle.
test "a source that fails leaves nothing of the hash table in the buffer" {
  rows = many_rows(5000, 1)
  var buffer = used_buffer(each(4096, 1_000_000))
  layout = Layout.new(rows.kinds)
  expect listing.fill(layout, Failing { rows }, listing.start, edit buffer, 77) fails Outage {}
  expect_only(plain_fill(rows, listing.start, buffer.size), buffer)
}

test "a key that doesn't rise leaves nothing of its entry or the hash table in the buffer" {
  rows = many_rows(5000, 1)
  disordered = Rows { ..rows, all: rows.all + [many_rows(1, 9).all[0]] }
  var buffer = used_buffer(1_000_000)
  layout = Layout.new(rows.kinds)
  expect listing.fill(layout, disordered, listing.start, edit buffer, 77) fails :out_of_order(0)
  expect_only(plain_fill(rows, listing.start, buffer.size), buffer)
}

test "a reply that ends at a refused entry leaves nothing of the hash table in the buffer" {
  var rows = many_rows(5000, 1)
  _ = rows.all[4000].cells.pop()
  expect checked_fill(rows, listing.start, 1_000_000, 77).count == 4000
}

test "items are still shared when the hash table grows into the buffer, moves and shrinks" {
  set_time_limit(120s)
  expect borrows_middle(many_groups(1000, 4, 20_000), 500_001)
  expect checked_fill(many_groups(8000, 4, 20_000), listing.start, 500_001, 77).next is not none
}

test "a source that fails leaves its lists finished, and nothing of the hash table" {
  rows = many_groups(1000, 4, 20_000)
  var buffer = used_buffer(each(4096, 500_001))
  layout = Layout.new(rows.kinds)
  expect listing.fill(layout, Failing { rows }, listing.start, edit buffer, 77) fails Outage {}
  expect_only(plain_fill(rows, listing.start, buffer.size), buffer)
}

test "a reply is the same when its buffer is large enough to get more buckets on the stack" {
  set_time_limit(120s)
  rows = many_groups(400, 100, 60_000)
  expect borrows_middle(rows, 4_000_001)
  expect checked_fill(rows, listing.start, 4_000_001, 77).next is none
}
