// Lists that hold an entry which doesn't match the layout.
import listing { Kind, Layout, Next, Reader, Token }
import ./rows { Cell, Failing, Outage, Row, Rows }

// A record has 12 bytes.
const kinds: List<Kind> = [:uint32, :string]
const user_layout = Layout.new(kinds)

fn user(key: u64, name: Str) -> Row {
  Row { key, cells: [Cell { number: key }, Cell { string: copy name.bytes }] }
}

fn nameless(key: u64) -> Row { Row { key, cells: [Cell { number: key }] } }

fn users() -> Rows {
  Rows { kinds, all: [user(1, "ann"), user(2, "bo"), nameless(3), user(4, "dy")] }
}

fn next(key: u64, size_needed: Size) -> Next? { Next { token: Token(key), size_needed } }

data Page { names: List<Text>, next: Next? = none }

fn page(rows: Rows, first_key: u64, size: Size) -> Page {
  var buffer = List.filled(size, u8(0xee))
  reply = listing.fill(user_layout, rows, Token(first_key), edit buffer)
  reader = Reader.new(user_layout, buffer, reply.count)
  var names = List<Text>()
  for entry in 0..reply.count {
    name = reader.string(entry, 1) else panic("every user has a name")
    names.push(name.utf8_lossy())
  }

  Page { names, next: reply.next }
}

test "a reply ends before a refused entry, as if the list had ended there" {
  rows = Rows { ..users(), stops: each(true, false) }
  expect page(rows, 0, 64) == Page { names: ["ann", "bo"], next: next(3, 12) }

  var buffer = [u8(0xee); 64], expected = [u8(0xee); 64]
  _ = listing.fill(user_layout, rows, listing.start, edit buffer)
  _ = listing.fill(user_layout, Rows { kinds, all: rows.all[..2] }, listing.start, edit expected)
  expect buffer == expected
}

test "a retry gets the entry just before a refused one" {
  expect page(users(), 0, 16) == Page { names: ["ann"], next: next(2, 15) }
  expect page(users(), 2, 14) == Page { names: [], next: next(2, 15) }
  expect page(users(), 2, 15) == Page { names: ["bo"], next: next(3, 12) }
}

test "a refused entry that comes first fails the call, and the caller can go on past it" {
  rows = Rows { ..users(), seeks: each(true, false), stops: each(true, false) }
  var buffer = List.filled(each(0, 12, 64), u8(0xee))
  expect listing.fill(user_layout, rows, Token(3), edit buffer) fails :wrong_fields(3)
  expect buffer.all(byte => byte == 0xee)
  expect page(rows, 4, 64) == Page { names: ["dy"] }
}

test "a refused entry that's mended between calls is listed" {
  var rows = users()
  expect page(rows, 0, 64).next == next(3, 12)
  rows.put(user(3, "cy"))
  expect page(rows, 3, 12) == Page { names: [], next: next(3, 15) }
  expect page(rows, 3, 64) == Page { names: ["cy", "dy"] }
}

test "an entry with the highest key can be refused" {
  last_key = u64.max_value()
  rows = Rows { kinds, all: [user(1, "ann"), nameless(last_key)] }
  expect page(rows, 0, 64) == Page { names: ["ann"], next: next(last_key, 12) }
  expect page(rows, last_key, 12) fails :wrong_fields(last_key)
}

test "a key that doesn't rise fails the call at once, whatever its entry holds" {
  third = each(user(3, "dy"), nameless(3))
  rows = Rows { kinds, all: [user(1, "ann"), user(5, "bo"), third] }
  expect page(rows, 0, 64) fails :out_of_order(3)
}

test "what a source offers after a refused entry is ignored, even if it's out of order" {
  rows = Rows { kinds, all: [user(1, "ann"), nameless(5), user(3, "dy")], stops: false }
  expect page(rows, 0, 64) == Page { names: ["ann"], next: next(5, 12) }
}

test "a source that fails after a refused entry gives its own failure" {
  source = Failing { rows: Rows { ..users(), stops: each(true, false) } }
  var buffer = [u8(0); 64]
  expect listing.fill(user_layout, source, Token(each(0, 3)), edit buffer) fails Outage {}
}
