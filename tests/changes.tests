// Several callers list the same source while it changes between their calls.
import listing { Layout, Next, Reader, Token }
import ./rows { Cell, Row, Rows }
import ./samples { nameless }

// There are few keys, so that changes often land on a token, and they include both extremes.
const keys: [u64] = [0, 1, 2, 3, 7, 1 << 32, 1 << 63, u64.max_value() - 1, u64.max_value()]

type Pick = Int where 0 <= it < 9
type Name = ann | bo | cy
type Step = put(Pick, u8) | spoil(Pick) | remove(Pick) | call(Name, u8)

fn row(key: u64, name_size: Size) -> Row {
  Row { key, cells: [Cell { number: key }, Cell { string: List.filled(name_size, u8('x')) }] }
}

data Caller {
  next: Next? = Next { token: listing.start, size_needed: 0 },
  seen: List<u64> = [],
  refused: List<u64> = [],
}

fn Caller.call(edit self, rows: Rows, size: Size) {
  next = @next else return
  layout = Layout.new(rows.kinds)
  var buffer = List.filled(size, u8(0))
  reply = listing.fill(layout, rows, next.token, edit buffer) catch :wrong_fields(key) {
    expect rows.all.has(nameless(key))
    expect not @seen.has(key) and not @refused.has(key)
    @refused.push(key)
    @next = key.checked_add(1).map(after => Next { token: Token(after), size_needed: 0 })
    return
  }

  reader = Reader.new(layout, buffer, reply.count)
  for entry in 0..reply.count {
    key = reader.number(entry, 0)
    expect rows.all.any(present => present.key == key and present != nameless(key))
    expect not @seen.has(key) and not @refused.has(key)
    @seen.push(key)
  }

  @next = reply.next
}

// Calls with the size that it was last told, which may be out of date. Each size that it's told
// from then on has to bring an entry or an error.
fn Caller.finish(edit self, rows: Rows) {
  var is_size_current = false
  while @next is some(next) {
    (seen, refused) = (@seen.size, @refused.size)
    @call(rows, next.size_needed)
    if is_size_current { expect @seen.size + @refused.size > seen + refused }

    // An error reports no size.
    is_size_current = @refused.size == refused
  }
}

test "an entry that stays is seen or refused exactly once by each caller" (
  bad_at_first: List<Pick>,
  steps: List<Step>,
) {
  var rows = Rows { kinds: [:uint64, :string] }, callers = List.filled(3, Caller {})
  for i, key in keys {
    rows.put(if bad_at_first.has(i) { nameless(key) } else { row(key, 10 * i) })
  }

  var stayed = keys.list()
  for step in steps {
    match step {
      :put(pick, name_size) => rows.put(row(keys[pick], name_size))
      :spoil(pick) => rows.put(nameless(keys[pick]))
      :remove(pick) => {
        rows.remove(keys[pick])
        stayed.retain(key => key != keys[pick])
      }
      :call(name, size) => callers[Int(name)].call(rows, size)
    }
  }

  for edit caller in callers {
    caller.finish(rows)
    met = caller.seen + caller.refused
    expect stayed.all(key => met.count(other => other == key) == 1)
  }
}
