// Several callers list the same source while it changes between their calls.
import listing { Layout, Next, Reader }
import ./rows { Cell, Row, Rows }

// There are few keys, so that changes often land on a token, and they include both extremes.
const keys: [u64] = [0, 1, 2, 3, 7, 1 << 32, 1 << 63, u64.max_value() - 1, u64.max_value()]

type Pick = Int where 0 <= it < 9
type Name = ann | bo | cy
type Step = put(Pick, u8) | remove(Pick) | call(Name, u8)

fn row(key: u64, name_size: Size) -> Row {
  Row { key, cells: [Cell { number: key }, Cell { string: List.filled(name_size, u8('x')) }] }
}

data Caller { next: Next? = Next { token: listing.start, size_needed: 0 }, seen: List<u64> = [] }

fn Caller.call(edit self, rows: Rows, size: Size) {
  next = @next else return
  layout = Layout.new(rows.kinds)
  var buffer = List.filled(size, u8(0))
  reply = listing.fill(layout, rows, next.token, edit buffer)
  reader = Reader.new(layout, buffer, reply.count)
  for entry in 0..reply.count {
    key = reader.number(entry, 0)
    expect rows.all.any(present => present.key == key)
    expect not @seen.has(key)
    @seen.push(key)
  }

  @next = reply.next
}

test "an entry that stays is seen exactly once by each caller" (steps: List<Step>) {
  var rows = Rows { kinds: [:uint64, :string] }, callers = List.filled(3, Caller {})
  for i, key in keys { rows.put(row(key, 10 * i)) }

  var stayed = keys.list()
  for step in steps {
    match step {
      :put(pick, name_size) => rows.put(row(keys[pick], name_size))
      :remove(pick) => {
        rows.remove(keys[pick])
        stayed.retain(key => key != keys[pick])
      }
      :call(name, size) => callers[Int(name)].call(rows, size)
    }
  }

  for edit caller in callers {
    // The first size may be out of date, but each one after it has to bring an entry.
    for _ in 0..=rows.all.size {
      if caller.next is some(next) { caller.call(rows, next.size_needed) }
    }

    expect caller.next is none
    expect stayed.all(key => caller.seen.count(seen => seen == key) == 1)
  }
}
