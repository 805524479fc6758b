// Compares `fill` and `fill_closed`, byte for byte, with a plain version that allocates freely.
import listing { ClosedReply, FillError, Kind, Layout, Next, Reader, Reply, Token }
import random
import ./rows { Cell, Failing, Outage, Row, Rows }

fn width(kind: Kind) -> Int {
  match kind {
    :uint8 => 1
    :uint16 => 2
    :uint32 | :string | :string_list => 4
    :uint64 => 8
  }
}

fn pad(edit bytes: List<u8>, alignment: Int) {
  while bytes.size % alignment != 0 { bytes.push(0) }
}

// A reply that's being built, whether or not it fits. `stored` has what's at the back, from the top
// down.
data Draft {
  back: Int,
  front: List<u8> = [],
  stored: List<List<u8>> = [],
  offsets: Map<List<u8>, Int> = Map(),
}

fn Draft.store(edit self, bytes: [u8]) {
  @back -= bytes.size
  @stored.push(bytes)
}

// The offset is negative only if the row can't fit, and then it's dropped.
fn pair(offset: Int, size: Int) -> List<u8> {
  concat([u32.wrap(offset).le_bytes(), u32(size).le_bytes()])
}

fn Draft.add_string(edit self, string: [u8]) -> List<u8> {
  if not @offsets.has(string) { @store(string + [0]) }
  pair(@offsets.get_or_insert(string, @back), string.size)
}

fn Draft.add_list(edit self, items: [List<u8>]) -> List<u8> {
  if items.is_empty() { return pair(0, 0) }
  while (@back - 8 * items.size) % 4 != 0 { @store([0]) }
  @store(List.filled(8 * items.size, u8(0)))

  (offset, index) = (@back, @stored.size - 1)
  var array = List<u8>()
  for item in items { array.append(@add_string(item)) }
  @stored[index] = array
  pair(offset, items.size)
}

// Returns whether the row fits.
fn Draft.add(edit self, kinds: [Kind], row: Row) -> Bool {
  for i, kind in kinds {
    cell = row.cells[i]
    field = match kind {
      :string => if cell.string is some(string) { @add_string(string) } else { pair(0, 0) }
      :string_list => @add_list(cell.items)
      else => cell.number.le_bytes()[..width(kind)].list()
    }

    pad(edit @front, width(kind))
    @front.append(field)
  }

  for kind in kinds { pad(edit @front, width(kind)) }
  @front.size <= @back
}

// Tries each size in turn, from the one that the row would need if nothing were aligned.
fn smallest_buffer(kinds: [Kind], row: Row) -> Size {
  var strings = Set<List<u8>>(), size = 0
  for i, kind in kinds {
    cell = row.cells[i]
    size += kind.size
    if kind == :string and cell.string is some(string) { _ = strings.add(string) }
    if kind == :string_list {
      strings.extend(cell.items)
      size += 8 * cell.items.size
    }
  }

  size += strings.keys().sum(string => string.size + 1)
  loop {
    var draft = Draft { back: size }
    if draft.add(kinds, row) { return size }
    size += 1
  }
}

data Expected { reply: Reply, front: List<u8>, back: List<u8> }

fn plain_fill(rows: Rows, token: Token, size: Size) -> Expected {
  var draft = Draft { back: size }, reply = Reply { count: 0, next: none }
  for row in rows.all {
    if row.key < u64(token) { continue }
    if row.cells.size < rows.kinds.size {
      if reply.count == 0 { fail FillError.wrong_fields(row.key) }
      reply.next = Next { token: Token(row.key), size_needed: draft.front.size / reply.count }
      break
    }

    (front_size, stored_count) = (draft.front.size, draft.stored.size)
    if not draft.add(rows.kinds, row) {
      draft.front.truncate(front_size)
      draft.stored.truncate(stored_count)
      reply.next = Next { token: Token(row.key), size_needed: smallest_buffer(rows.kinds, row) }
      break
    }

    reply.count += 1
  }

  Expected { reply, front: draft.front, back: draft.stored.reversed().flatten() }
}

// The bytes to send for a reply of these rows. Its offsets are those that it would have in a buffer
// that ended where the moved block does.
fn plain_close(rows: Rows, ordinary: Expected, size: Size) -> List<u8> {
  has_array = rows.all.any(row => {
    any i in 0..rows.kinds.size {
      rows.kinds[i] == :string_list and not row.cells[i].items.is_empty()
    }
  })

  var zeros = List<u8>(), length = ordinary.front.size + ordinary.back.size
  while has_array and length % 4 != size % 4 {
    zeros.push(0)
    length += 1
  }

  moved = plain_fill(rows, listing.start, length)
  moved.front + zeros + moved.back
}

// The buffer was filled with 0xee before the call.
fn expect_only(expected: Expected, buffer: [u8]) {
  expect buffer.starts_with(expected.front) and buffer.ends_with(expected.back)

  // Nothing of the entry that didn't fit is left in the middle. A large reply may zero some of it.
  middle = buffer[expected.front.size..buffer.size - expected.back.size]
  expect middle.all(byte => byte == 0xee or (byte == 0 and buffer.size > 128 * 1024))
}

// Makes an ordinary call and a closed-up one, checks all that they wrote, and returns the reply.
fn checked_fill(rows: Rows, token: Token, size: Size, hash_seed: u64 = 0) -> Reply {
  layout = Layout.new(rows.kinds)
  var buffer = List.filled(size, u8(0xee))
  reply = listing.fill(layout, rows, token, edit buffer, hash_seed)

  expected = plain_fill(rows, token, size)
  expect reply == expected.reply
  expect_only(expected, buffer)

  skipped = rows.all.count(row => row.key < u64(token))
  listed = Rows { kinds: rows.kinds, all: rows.all[skipped..skipped + reply.count] }
  expect_read_back(listed, buffer)

  sent = plain_close(listed, expected, size)
  var closed = List.filled(size, u8(0xee))
  expect listing.fill_closed(layout, rows, token, edit closed, hash_seed)
    == ClosedReply { count: reply.count, next: reply.next, length: sent.size }
  expect closed.starts_with(sent) and closed[sent.size..] == buffer[sent.size..]
  expect_read_back(listed, sent)
  reply
}

fn expect_read_back(rows: Rows, buffer: [u8]) {
  layout = Layout.new(rows.kinds)
  reader = Reader.new(layout, buffer, rows.all.size)
  for entry, row in rows.all {
    for field, value in row.values(rows.kinds) {
      if value is :string_list(_) {
        items = row.cells[field].items
        expect reader.item_count(entry, field) == items.size
        for i, item in items { expect reader.item(entry, field, i) == item }
      } else {
        expect reader.value(entry, field) == value
      }
    }
  }
}

// Most strings are short and made of 'a' and zero, so many repeat, and many look like the start of
// another one or like two that are stored side by side.
fn random_string(edit rng: random.Rng) -> List<u8> {
  size = rng.below(if rng.below(4) == 0 { 70 } else { 4 })
  var string = List.filled(size, u8('a'))
  for _ in 0..min(size, rng.below(3)) { string[rng.below(size)] = 0 }
  string
}

fn random_cell(edit rng: random.Rng) -> Cell {
  var cell = Cell { number: u64(rng.below(1 << 32)) << 32 | u64(rng.below(1 << 32)) }
  if rng.below(6) > 0 { cell.string = random_string(edit rng) }
  for _ in 0..rng.below(5) { cell.items.push(random_string(edit rng)) }
  cell
}

type Kinds = List<Kind> where not it.is_empty()

fn random_rows(kinds: Kinds, edit rng: random.Rng) -> Rows {
  var rows = Rows { kinds }
  for kind in [Kind.string, :string_list] {
    for _ in 0..rng.below(3) { rows.kinds.insert(rng.below(rows.kinds.size + 1), kind) }
  }

  for _ in 0..rng.below(30) {
    cells = rows.kinds.map(_ => random_cell(edit rng))
    rows.put(Row { key: u64(rng.below(50)), cells })
  }

  rows
}

test "each reply of a listing is the plain version's" (kinds: Kinds, seed: u64) {
  var rng = random.new(seed)
  rows = random_rows(kinds, edit rng)
  var token = listing.start
  while checked_fill(rows, token, rng.below(600), seed).next is some(next) {
    expect checked_fill(rows, next.token, next.size_needed - 1).count == 0
    retry = checked_fill(rows, next.token, next.size_needed)
    expect retry.count == 1
    token = retry.next?.token else break
  }
}

test "each call is the plain version's when some entries lack a field" (
  kinds: Kinds,
  seed: u64,
  seeks: Bool,
  stops: Bool,
) {
  var rng = random.new(seed)
  var rows = Rows { ..random_rows(kinds, edit rng), seeks, stops }
  for edit row in rows.all {
    if rng.below(4) == 0 { _ = row.cells.pop() }
  }

  for _ in 0..10 {
    (token, size) = (Token(u64(rng.below(50))), rng.below(600))
    _ = plain_fill(rows, token, size) catch error {
      var buffer = List.filled(size, u8(0xee))
      expect listing.fill(Layout.new(rows.kinds), rows, token, edit buffer, seed) fails error
      expect listing.fill_closed(Layout.new(rows.kinds), rows, token, edit buffer, seed) fails error
      expect buffer.all(byte => byte == 0xee)
      continue
    }

    _ = checked_fill(rows, token, size, seed)
  }
}

test "the bytes to send are the same whatever the buffer held before" (kinds: Kinds, seed: u64) {
  var rng = random.new(seed)
  rows = random_rows(kinds, edit rng)
  layout = Layout.new(rows.kinds)
  var buffer = List.filled_by(rng.below(2000), _ => u8(rng.below(256)))
  var opposite = buffer.map(byte => ~byte)
  reply = listing.fill_closed(layout, rows, listing.start, edit buffer)
  expect listing.fill_closed(layout, rows, listing.start, edit opposite) == reply
  expect buffer[..reply.length] == opposite[..reply.length]
}

// A short name makes the records reach the hash table first, and a long one makes the strings.
fn many_rows(count: Size, name_size: Size) -> Rows {
  var rng = random.new(1), rows = Rows { kinds: [:string, :uint8, :string, :string] }
  for i in 0..count {
    name = Cell { string: i.zero_pad(name_size).into_bytes() }
    earlier_name = Cell { string: rng.below(i + 1).zero_pad(name_size).into_bytes() }
    cells: List<Cell> = [name, Cell { number: u64(i) }, Cell {}, earlier_name]
    rows.all.push(Row { key: u64(i), cells })
  }

  rows
}

// Whether these rows take the hash table into the buffer, where it leaves zeros behind.
fn borrows_middle(rows: Rows, size: Size) -> Bool {
  var buffer = List.filled(size, u8(0xee))
  _ = listing.fill(Layout.new(rows.kinds), rows, listing.start, edit buffer)
  expected = plain_fill(rows, listing.start, size)
  buffer[expected.front.size..size - expected.back.size].has(0)
}

test "a reply is the same when its hash table grows into the buffer, moves and shrinks" {
  set_time_limit(120s)
  (count, name_size) = each((30_000, 1), (12_000, 80))
  expect borrows_middle(many_rows(2000, name_size), 1_000_003)
  expect checked_fill(many_rows(count, name_size), listing.start, 1_000_003).next is not none
}

test "a list may end while the hash table is in the buffer" {
  rows = many_rows(3000, 1)
  expect borrows_middle(rows, 400_000)
  expect checked_fill(rows, listing.start, 400_000).next is none
}

test "the hash table stays out of a buffer of 128 KiB, however many strings there are" {
  var rows = Rows { kinds: [:string] }
  for i in 0..3000 {
    rows.all.push(Row { key: u64(i), cells: [Cell { string: u16(i).le_bytes().list() }] })
  }

  expect not borrows_middle(rows, 128 * 1024)
}

test "strings are shared between records that are megabytes into the buffer" {
  set_time_limit(120s)
  expect checked_fill(many_rows(80_000, 1), listing.start, 2_500_000).next is not none
}

test "one entry may need all of the room that the hash table has" {
  var rows = many_rows(2000, 7)
  expect borrows_middle(rows, 400_000)
  room = 400_000 - 2000 * (28 + 8) - 28 - 1
  spare = each(-1, 0, 28, 50_000)
  huge = Cell { string: List.filled(room - spare, u8('x')) }
  rows.put(Row { key: 2000, cells: [huge, Cell {}, huge, rows.all[5].cells[0]] })
  rows.put(Row { key: 2001, cells: [rows.all[9].cells[0], Cell {}, huge, huge] })
  count = if spare < 0 { 2000 } else if spare == 0 { 2001 } else { 2002 }
  expect checked_fill(rows, listing.start, 400_000).count == count
}

// The first size is full before the source fails, and the second has the hash table in its middle.
test "a source that fails leaves nothing of the hash table in the buffer" {
  rows = many_rows(5000, 1)
  var buffer = List.filled(each(4096, 1_000_000), u8(0xee))
  layout = Layout.new(rows.kinds)
  expect listing.fill(layout, Failing { rows }, listing.start, edit buffer, 77) fails Outage {}
  expect_only(plain_fill(rows, listing.start, buffer.size), buffer)
}

test "an entry that's refused leaves nothing of itself or the hash table in the buffer" {
  rows = many_rows(5000, 1)
  disordered = Rows { ..rows, all: rows.all + [many_rows(1, 9).all[0]] }
  var buffer = List.filled(1_000_000, u8(0xee))
  layout = Layout.new(rows.kinds)
  expect listing.fill(layout, disordered, listing.start, edit buffer, 77) fails :out_of_order(0)
  expect_only(plain_fill(rows, listing.start, buffer.size), buffer)
}

test "a reply that ends at a refused entry leaves nothing of the hash table in the buffer" {
  var rows = many_rows(5000, 1)
  _ = rows.all[4000].cells.pop()
  expect checked_fill(rows, listing.start, 1_000_000, 77).count == 4000
}

// Each list has up to `most_items` of the numbers below `name_count`, and may be empty.
fn many_groups(count: Size, most_items: Size, name_count: Size) -> Rows {
  var rng = random.new(1), rows = Rows { kinds: [:string_list, :string, :uint8, :string_list] }
  for i in 0..count {
    cells = rows.kinds.map(_ => Cell {
      string: rng.below(name_count).zero_pad(1).into_bytes(),
      items: List.filled_by(
        rng.below(most_items + 1),
        _ => rng.below(name_count).zero_pad(1).into_bytes(),
      ),
    })

    rows.all.push(Row { key: u64(i), cells })
  }

  rows
}

test "items are still shared when the hash table grows into the buffer, moves and shrinks" {
  set_time_limit(120s)
  expect borrows_middle(many_groups(1000, 4, 20_000), 500_001)
  expect checked_fill(many_groups(8000, 4, 20_000), listing.start, 500_001, 77).next is not none
}

test "a source that fails leaves its lists finished, and nothing of the hash table" {
  rows = many_groups(1000, 4, 20_000)
  var buffer = List.filled(each(4096, 500_001), u8(0xee))
  layout = Layout.new(rows.kinds)
  expect listing.fill(layout, Failing { rows }, listing.start, edit buffer, 77) fails Outage {}
  expect_only(plain_fill(rows, listing.start, buffer.size), buffer)
}

// The first has about as many strings as are compared in pairs, and the last fills several windows.
test "a long entry's size is exact, wherever its repeats fall" {
  set_time_limit(120s)
  (most_items, name_count) = each((60, 50), (5000, 9), (5000, 9000))
  rows = many_groups(3, most_items, name_count)
  for row in rows.all {
    token = Token(row.key)
    size = (try checked_fill(rows, token, 0, row.key).next).size_needed
    expect checked_fill(rows, token, size - 1).count == 0
    expect checked_fill(rows, token, size).count == 1
  }

  // The last one comes as soon as it can, by sharing with the others.
  whole = plain_fill(rows, listing.start, 1 << 20)
  size = (whole.front.size + whole.back.size).round_up(4)
  expect checked_fill(rows, listing.start, size - 1).count == 2
  expect checked_fill(rows, listing.start, size).count == 3
}

test "long items that differ only in their last byte are told apart" {
  items = List.filled_by(70, i => List.filled(66_000, u8('x')) + [u8(i % 3)])
  rows = Rows { kinds: [:string_list], all: [Row { key: 1, cells: [Cell { items }] }] }
  expect checked_fill(rows, listing.start, 0).next?.size_needed
    == (8 + 8 * 70 + 3 * 66_002).round_up(4)
}

// Strings of the same letter, which differ in a few bytes anywhere, and often repeat.
fn long_strings(count: Size, size: Size, edit rng: random.Rng) -> List<List<u8>> {
  var strings = [List.filled(size, u8('x'))].list()
  while strings.size < count {
    var string = copy strings[rng.below(strings.size)]
    if rng.below(3) > 0 { string[rng.below(size) >> rng.below(4)] = u8(rng.below(3)) }
    strings.push(string)
  }

  strings
}

test "an entry's size is exact, wherever its long strings differ" {
  set_time_limit(120s)
  var rng = random.new(each(1, 2))
  (field_count, item_count, size) = each((2, 60, 5000), (400, 3, 1500), (2, 70, 300_000))
  strings = long_strings(field_count + item_count, size, edit rng)
  rows = Rows {
    kinds: List.filled(field_count, Kind.string) + [Kind.string_list],
    all: [
      Row {
        key: 1,
        cells: strings[..field_count].map(string => Cell { string })
          + [Cell { items: strings[field_count..] }],
      },
    ],
  }

  seed = u64(rng.below(1 << 60))
  size_needed = (try checked_fill(rows, listing.start, 0, seed).next).size_needed
  expect checked_fill(rows, listing.start, size_needed, seed).count == 1
}

test "a reply is the same when its buffer is large enough to get more buckets on the stack" {
  set_time_limit(120s)
  rows = many_groups(400, 100, 60_000)
  expect borrows_middle(rows, 4_000_001)
  expect checked_fill(rows, listing.start, 4_000_001, 77).next is none
}
