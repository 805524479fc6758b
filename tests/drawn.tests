// Lists that are drawn at random, with any layout.
import listing { Kind, Layout, Token }
import random
import ./comparisons { checked_fill }
import ./pages { used_buffer }
import ./plain { plain_fill }
import ./rows { Cell, Row, Rows }

// Most strings are short and made of 'a' and zero, so many repeat, and many look like the start of
// another one or like two that are stored side by side.
fn random_string(edit rng: random.Rng) -> List<u8> {
  size = rng.below(if rng.below(4) == 0 { 70 } else { 4 })
  var string = List.filled(size, u8('a'))
  for _ in 0..min(size, rng.below(3)) { string[rng.below(size)] = 0 }
  string
}

fn random_cell(edit rng: random.Rng) -> Cell {
  var cell = Cell { number: u64(rng.below(1 << 32)) << 32 | u64(rng.below(1 << 32)) }
  if rng.below(6) > 0 { cell.string = random_string(edit rng) }
  for _ in 0..rng.below(5) { cell.items.push(random_string(edit rng)) }
  cell
}

type Kinds = List<Kind> where not it.is_empty()

fn random_rows(kinds: Kinds, edit rng: random.Rng) -> Rows {
  var rows = Rows { kinds }
  for kind in [Kind.string, :string_list] {
    for _ in 0..rng.below(3) { rows.kinds.insert(rng.below(rows.kinds.size + 1), kind) }
  }

  for _ in 0..rng.below(30) {
    cells = rows.kinds.map(_ => random_cell(edit rng))
    rows.put(Row { key: u64(rng.below(50)), cells })
  }

  rows
}

test "each reply of a listing is the plain version's" (kinds: Kinds, seed: u64) {
  var rng = random.new(seed)
  rows = random_rows(kinds, edit rng)
  var token = listing.start
  while checked_fill(rows, token, rng.below(600), seed).next is some(next) {
    expect checked_fill(rows, next.token, next.size_needed - 1).count == 0
    retry = checked_fill(rows, next.token, next.size_needed)
    expect retry.count == 1
    token = retry.next?.token else break
  }
}

test "each call is the plain version's when some entries lack a field" (
  kinds: Kinds,
  seed: u64,
  seeks: Bool,
  stops: Bool,
) {
  var rng = random.new(seed)
  var rows = Rows { ..random_rows(kinds, edit rng), seeks, stops }
  for edit row in rows.all {
    if rng.below(4) == 0 { _ = row.cells.pop() }
  }

  for _ in 0..10 {
    (token, size) = (Token(u64(rng.below(50))), rng.below(600))
    _ = plain_fill(rows, token, size) catch error {
      var buffer = used_buffer(size)
      expect listing.fill(Layout.new(rows.kinds), rows, token, edit buffer, seed) fails error
      expect listing.fill_closed(Layout.new(rows.kinds), rows, token, edit buffer, seed) fails error
      expect buffer.all(byte => byte == 0xee)
      continue
    }

    _ = checked_fill(rows, token, size, seed)
  }
}

test "the bytes to send are the same whatever the buffer held before" (kinds: Kinds, seed: u64) {
  var rng = random.new(seed)
  rows = random_rows(kinds, edit rng)
  layout = Layout.new(rows.kinds)
  var buffer = List.filled_by(rng.below(2000), _ => u8(rng.below(256)))
  var opposite = buffer.map(byte => ~byte)
  reply = listing.fill_closed(layout, rows, listing.start, edit buffer)
  expect listing.fill_closed(layout, rows, listing.start, edit opposite) == reply
  expect buffer[..reply.length] == opposite[..reply.length]
}
