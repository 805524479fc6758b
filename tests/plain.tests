// A slow, plain version of `fill` and `fill_closed`, which allocates freely. It's written from the
// rules, and mustn't share their code. comparisons.tests checks real calls against it.
import listing { FillError, Kind, Next, Reply, Token }
import ./rows { Row, Rows }

fn width(kind: Kind) -> Int {
  match kind {
    :uint8 => 1
    :uint16 => 2
    :uint32 | :string | :string_list => 4
    :uint64 => 8
  }
}

fn pad(edit bytes: List<u8>, alignment: Int) {
  while bytes.size % alignment != 0 { bytes.push(0) }
}

// A reply that's being built, whether or not it fits. `stored` has what's at the back, from the top
// down.
data Draft {
  back: Int,
  front: List<u8> = [],
  stored: List<List<u8>> = [],
  offsets: Map<List<u8>, Int> = Map(),
}

fn Draft.store(edit self, bytes: [u8]) {
  @back -= bytes.size
  @stored.push(bytes)
}

// The offset is negative only if the row can't fit, and then it's dropped.
fn pair(offset: Int, size: Int) -> List<u8> {
  concat([u32.wrap(offset).le_bytes(), u32(size).le_bytes()])
}

fn Draft.add_string(edit self, string: [u8]) -> List<u8> {
  if not @offsets.has(string) { @store(string + [0]) }
  pair(@offsets.get_or_insert(string, @back), string.size)
}

fn Draft.add_list(edit self, items: [List<u8>]) -> List<u8> {
  if items.is_empty() { return pair(0, 0) }
  while (@back - 8 * items.size) % 4 != 0 { @store([0]) }
  @store(List.filled(8 * items.size, u8(0)))

  (offset, index) = (@back, @stored.size - 1)
  var array = List<u8>()
  for item in items { array.append(@add_string(item)) }
  @stored[index] = array
  pair(offset, items.size)
}

// Returns whether the row fits.
fn Draft.add(edit self, kinds: [Kind], row: Row) -> Bool {
  for i, kind in kinds {
    cell = row.cells[i]
    field = match kind {
      :string => if cell.string is some(string) { @add_string(string) } else { pair(0, 0) }
      :string_list => @add_list(cell.items)
      else => cell.number.le_bytes()[..width(kind)].list()
    }

    pad(edit @front, width(kind))
    @front.append(field)
  }

  for kind in kinds { pad(edit @front, width(kind)) }
  @front.size <= @back
}

// Tries each size in turn, from the one that the row would need if nothing were aligned.
fn smallest_buffer(kinds: [Kind], row: Row) -> Size {
  var strings = Set<List<u8>>(), size = 0
  for i, kind in kinds {
    cell = row.cells[i]
    size += kind.size
    if kind == :string and cell.string is some(string) { _ = strings.add(string) }
    if kind == :string_list {
      strings.extend(cell.items)
      size += 8 * cell.items.size
    }
  }

  size += strings.keys().sum(string => string.size + 1)
  loop {
    var draft = Draft { back: size }
    if draft.add(kinds, row) { return size }
    size += 1
  }
}

pub data Expected { reply: Reply, front: List<u8>, back: List<u8> }

pub fn plain_fill(rows: Rows, token: Token, size: Size) -> Expected {
  var draft = Draft { back: size }, reply = Reply { count: 0, next: none }
  for row in rows.all {
    if row.key < u64(token) { continue }
    if row.cells.size < rows.kinds.size {
      if reply.count == 0 { fail FillError.wrong_fields(row.key) }
      reply.next = Next { token: Token(row.key), size_needed: draft.front.size / reply.count }
      break
    }

    (front_size, stored_count) = (draft.front.size, draft.stored.size)
    if not draft.add(rows.kinds, row) {
      draft.front.truncate(front_size)
      draft.stored.truncate(stored_count)
      reply.next = Next { token: Token(row.key), size_needed: smallest_buffer(rows.kinds, row) }
      break
    }

    reply.count += 1
  }

  Expected { reply, front: draft.front, back: draft.stored.reversed().flatten() }
}

// The bytes to send for a reply of these rows. Its offsets are those that it would have in a buffer
// that ended where the moved block does.
pub fn plain_close(rows: Rows, ordinary: Expected, size: Size) -> List<u8> {
  has_array = rows.all.any(row => {
    any i in 0..rows.kinds.size {
      rows.kinds[i] == :string_list and not row.cells[i].items.is_empty()
    }
  })

  var zeros = List<u8>(), length = ordinary.front.size + ordinary.back.size
  while has_array and length % 4 != size % 4 {
    zeros.push(0)
    length += 1
  }

  moved = plain_fill(rows, listing.start, length)
  moved.front + zeros + moved.back
}
