// Finds the strings that an entry repeats, with neither the heap nor the buffer, which may be
// empty.
//
// The stack can't hold a hash table of a long list. So it holds a window on the entry's next
// strings, and one pass over the earlier strings marks those in the window that have been met.

import ./hasher { Hasher }
import ./layout { Items, Value }

// A window takes 25 bytes of stack for each string.
internal const window_size = 2048

// Hashing no more of a string than this saves reading huge ones that are about to be turned away.
const hashed_size = 64 * 1024

// `size` is that of the window. With 0 there's none, and each string is compared with the others.
internal type Repeats<size> { window: Window<size>, is_met: [Bool; size] }

internal fn Repeats.new(hasher: Hasher) -> Repeats<size> {
  Repeats {
    window: Window { hasher, strings: ["".bytes; size], cells: [0; 4 * size] },
    is_met: [false; size],
  }
}

// Whether this item of this field comes earlier in the entry too. The strings must be asked about
// in order, and one that's skipped must always be.
internal fn Repeats.is_repeat(edit self, values: [Value], field: Size, item: Size) -> Bool {
  from values
  require field < values.size, item < values[field].string_count()

  string = values[field].string_at(item)
  if size == 0 { return comes_before(string, values, field, item) }

  number = @window.find(string) else {
    @window.start_at(values, field, item)
    @mark_before(values, field, item)
    0
  }

  replace(edit @is_met[number], true)
}

fn comes_before(string: [u8], values: [Value], field: Size, item: Size) -> Bool {
  require field < values.size, item <= values[field].string_count()

  for value in values[..field] {
    match value {
      :string(other) => if other == string { return true }
      :string_list(items) => if is_among(string, items, items.size()) { return true }
      else => {}
    }
  }

  values[field] is :string_list(items) and is_among(string, items, item)
}

fn is_among(string: [u8], items: Items, count: Size) -> Bool {
  require count <= items.size()

  for item in 0..count {
    if items.at(item) == string { return true }
  }

  false
}

fn Repeats.mark_before(edit self, values: [Value], field: Size, item: Size) {
  require field < values.size, item <= values[field].string_count()

  @is_met.fill(false)
  for i in 0..field + 1 {
    for j in 0..(if i == field { item } else { values[i].string_count() }) {
      if @window.find(values[i].string_at(j)) is some(number) { @is_met[number] = true }
    }
  }
}

// A hash table with open addressing. A cell has a string's number plus one, or 0 if it's empty.
type Window<size> { hasher: Hasher, strings: [[u8]; size], cells: [u16; 4 * size] }

// Takes as many different strings as it can hold from this one on, which is then number 0.
fn Window.start_at(edit self, values: [Value], field: Size, item: Size) {
  from values

  @cells.fill(0)
  var count = 0
  for i in field..values.size {
    for j in (if i == field { item } else { 0 })..values[i].string_count() {
      if count >= size { return }
      string = values[i].string_at(j)
      if @probe(string) is :empty(cell) {
        @strings[count] = string
        count += 1
        @cells[cell] = u16(count)
      }
    }
  }
}

fn Window.find(self, string: [u8]) -> Size? {
  if @probe(string) is :found(number) { number } else { none }
}

type Probe = found(Size) | empty(Size) | full

fn Window.probe(self, string: [u8]) -> Probe {
  home = @home(string)
  for step in 0..@cells.size {
    cell = (home + step) % @cells.size
    if @cells[cell] == 0 { return :empty(cell) }
    number = @cells[cell] - 1
    if @strings.get(number) == string { return :found(number) }
  }

  :full
}

fn Window.home(self, string: [u8]) -> Size {
  Int(@hasher.hash(string.first_items(hashed_size)) >> 32) + string.size
}
