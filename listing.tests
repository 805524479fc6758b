import ./tests/pages { Page, filled, next }

const printer_layout = Layout.new([:uint16, :string, :string])

data Printer { id: u16, name: Text, room: Text? = none }

// This source neither seeks nor stops, so it leaves all of the work to `fill`.
data Printers { all: List<Printer> }

Printers is Source {
  fn entries_from(self, _first_key: u64, offer: fn(u64, [Value]) -> Bool) {
    for printer in @all {
      room: Value = if printer.room is some(text) { :string(text) } else { :absent }
      _ = offer(printer.id, [:uint16(printer.id), :string(printer.name), room])
    }
  }
}

// Each of these takes 20 bytes for its record and 3 for its name.
fn numbered(ids: [u16]) -> Printers {
  Printers { all: ids.map(id => Printer { id, name: "p{id}" }) }
}

fn page(printers: Printers, size: Size, first_key: u64 = 0) -> Page {
  filled(printer_layout, printers, size, first_key)
}

test "records go up from the front, and strings go down from the back" {
  printers = Printers {
    all: [Printer { id: 1, name: "ab", room: "" }, Printer { id: 258, name: "c" }],
  }

  var buffer = [u8(0xee); 48]
  expect fill(printer_layout, printers, start, edit buffer) == Reply { count: 2, next: none }
  expect buffer[..20] == [1, 0, 0, 0, 45, 0, 0, 0, 2, 0, 0, 0, 44, 0, 0, 0, 0, 0, 0, 0]
  expect buffer[20..40] == [2, 1, 0, 0, 42, 0, 0, 0, 1, 0, 0, 0, 0, 0, 0, 0, 0, 0, 0, 0]
  expect buffer[40..] == [0xee, 0xee, 'c', 0, 0, 'a', 'b', 0]
}

test "a repeated string is stored once, within an entry and between entries" {
  printers = Printers {
    all: [Printer { id: 1, name: "ab", room: "ab" }, Printer { id: 2, name: "a", room: "ab" }],
  }

  // Both entries fit only because they share.
  var buffer = [u8(0xee); 45]
  expect fill(printer_layout, printers, start, edit buffer) == Reply { count: 2, next: none }
  expect [4, 12, 24, 32].map(at => buffer.load_le32(at)) == [42, 42, 40, 42]
  expect buffer[40..] == ['a', 0, 'a', 'b', 0]

  // The next reply starts afresh, so its first entry can share only with itself.
  expect page(printers, 22).ids_and_next() == ([], next(1, 23))
  expect page(printers, 44).ids_and_next() == ([1], next(2, 25))
}

test "an empty list is complete at once, even with no buffer" {
  expect page(numbered([]), 0).ids_and_next() == ([], none)
}

test "a buffer that's too small is untouched, and the reported size is just enough" {
  var buffer = List.filled(each(0..23), u8(0xee))
  expect fill(printer_layout, numbered([4]), start, edit buffer)
    == Reply { count: 0, next: next(4, 23) }
  expect buffer.all(byte => byte == 0xee)
  expect page(numbered([4]), 23, first_key: 4).ids_and_next() == ([4], none)
}

test "a small entry doesn't overtake one that can't fit" {
  var printers = numbered([1, 2, 3])
  printers.all[1].name = "x".repeat(99)
  expect page(printers, 100).ids_and_next() == ([1], next(2, 120))
}

test "a listing continues after the entries around its token have gone" {
  expect page(numbered([0, 2, 4, 6]), 46).ids_and_next() == ([0, 2], next(4, 23))
  expect page(numbered([0, 1, 6]), 46, first_key: 4).ids_and_next() == ([6], none)
}

test "a key that repeats or falls fails the call, even below the token" {
  expect page(numbered([1, 1]), 100) fails FillError.out_of_order(1)
  expect page(numbered([1, 5, 3]), 100, each(0, 5)) fails FillError.out_of_order(3)
}

test "values that don't match the layout are refused" {
  var buffer = [u8(0); 100]
  other = each(
    Layout.new([:uint16, :string]),
    Layout.new([:uint32, :string, :string]),
    Layout.new([:uint16, :string, :uint64]),
    Layout.new([:uint16, :string, :string, :uint8]),
  )

  expect fill(other, numbered([7]), start, edit buffer) fails :wrong_fields(7)
}

test "an error's text says what's wrong" {
  expect "{FillError.out_of_order(9)}" == "key 9 isn't above the key before it"
  expect "{FillError.wrong_fields(9)}" == "the entry with key 9 doesn't match the layout"
  expect "{FillError.too_large(9)}" == "the entry with key 9 is too large for 32-bit offsets"
  expect "{ReadError.too_short}" == "the count of records is negative, or too high for the buffer"
}

data Offline {}

Offline is Source {
  fn entries_from(self, _first_key: u64, offer: fn(u64, [Value]) -> Bool) fails Offline {
    _ = offer(1, [:uint16(1), :absent, :absent])
    fail Offline {}
  }
}

test "a source's failure isn't mistaken for the end of its list" {
  var buffer = [u8(0); 100]
  expect fill(printer_layout, Offline {}, start, edit buffer) fails Offline {}
}

// A source that fails with the key that it was asked to start from.
data Echo {}
data AskedFor { first_key: u64 }

Echo is Source {
  fn entries_from(self, first_key: u64, _offer: fn(u64, [Value]) -> Bool) fails AskedFor {
    fail AskedFor { first_key }
  }
}

test "the source is told where to resume" {
  first_key = each(0, 7, u64.max_value())
  var buffer = [u8(0); 100]
  expect fill(printer_layout, Echo {}, Token(first_key), edit buffer) fails AskedFor { first_key }
}

// A source that offers these keys, and fails with the answers that it got.
data Asking { keys: List<u64> }
data Answers { all: List<Bool> }

Asking is Source {
  fn entries_from(self, _first_key: u64, offer: fn(u64, [Value]) -> Bool) fails Answers {
    fail Answers { all: @keys.map(key => offer(key, [:uint16(1), :absent, :absent])) }
  }
}

test "the source is told to stop once the buffer is full, or a key doesn't rise" {
  var buffer = [u8(0); 40]
  source = Asking { keys: [0, 1, 2, each(3, 2), 4] }
  expect fill(printer_layout, source, Token(1), edit buffer) fails Answers {
    all: [true, true, true, false, false],
  }
}

// A source whose second entry lacks a field. It fails with the answers that it got.
data Flawed {}

Flawed is Source {
  fn entries_from(self, _first_key: u64, offer: fn(u64, [Value]) -> Bool) fails Answers {
    good = [Value.uint16(1), :absent, :absent]
    fail Answers { all: [offer(1, good), offer(2, good[..2]), offer(3, good)] }
  }
}

test "the source is told to stop at a refused entry, unless that's below the token" {
  var buffer = [u8(0); 100]
  expect fill(printer_layout, Flawed {}, Token(each(1, 2)), edit buffer) fails Answers {
    all: [true, false, false],
  }

  expect fill(printer_layout, Flawed {}, Token(3), edit buffer) fails Answers {
    all: [true, true, true],
  }
}
