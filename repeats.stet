// Finds the strings that an entry repeats, with neither the heap nor the buffer, which may be
// empty.

import ./hasher { Hasher }
import ./layout { Items, Value }
import ./pieces { occurs_before, occurs_in }

internal trait RepeatFinder {
  new(hasher: Hasher) -> Self

  // Whether this item of this field comes earlier in the entry too. The strings must be asked about
  // in order, and one that's skipped must always be.
  is_repeat(edit self, values: [Value], field: Size, item: Size) -> Bool
    from values
    require field < values.size, item < values[field].string_count()

  // If it remembers whether this string has been met, that's what it remembers.
  spec knows(self, string: [u8], is_met: Bool) -> Bool
}

// Compares each string with all before it, and so needs no memory and no setting up.
internal data Pairwise {}

pub Pairwise is RepeatFinder {
  fn new(_hasher: Hasher) -> Pairwise { Pairwise {} }

  fn is_repeat(edit self, values: [Value], field: Size, item: Size) -> Bool {
    claim never panics

    comes_before(values[field].string_at(item), values, field, item)
  }

  spec fn knows(self, _string: [u8], _is_met: Bool) -> Bool { true }
}

fn comes_before(string: [u8], values: [Value], field: Size, item: Size) -> Bool {
  require field < values.size, item < values[field].string_count()
  claim result == occurs_before(string, values, field, item)

  for value in values[..field] {
    match value {
      :string(other) => if other == string { return true }
      :string_list(items) => if is_among(string, items, items.size()) { return true }
      else => {}
    }
  }

  values[field] is :string_list(items) and is_among(string, items, item)
}

fn is_among(string: [u8], items: Items, count: Size) -> Bool {
  require count <= items.size()
  claim result == occurs_in(string, :string_list(items), count)

  for item in 0..count {
    if items.at(item) == string { return true }
  }

  false
}

// The stack can't hold a hash table of a long list. So it holds a window on the entry's next `size`
// strings, and one pass over the earlier strings marks those in the window that have been met. That
// takes 25 bytes for each string. `prefix` is how many of a string's bytes are hashed at first.
internal type Windowed<size, prefix> { window: Window<size, prefix>, is_met: [Bool; size] }

// This one stands in for comparing pairs, which reads little of strings that differ early. So as to
// be no slower on those, it hashes only a short prefix.
internal type SmallWindow = Windowed<128, 256>

// This one only has to avoid reading huge strings that are about to be turned away. So it hashes
// the whole of any up to 64 KiB at once, and those can't crowd together by beginning alike.
internal type LargeWindow = Windowed<2048, 65_536>

pub Windowed<size, prefix> is RepeatFinder {
  fn new(hasher: Hasher) -> Windowed<size, prefix> {
    claim every string: List<u8> { result.knows(string, false) }

    Windowed {
      window: Window { hasher, strings: ["".bytes; size], cells: [0; 4 * size] },
      is_met: [false; size],
    }
  }

  fn is_repeat(edit self, values: [Value], field: Size, item: Size) -> Bool {
    from values

    spec asked = values[field].string_at(item)
    spec answer = occurs_before(asked, values, field, item)

    claim never panics
    claim if (old self).knows(asked, answer) { result == answer }
    claim every other: List<u8> {
      was_met = occurs_before(other, values, field, item)
      if (old self).knows(other, was_met) { @knows(other, was_met or other == asked) }
    }

    number = @window.find(values[field].string_at(item)) else {
      @window.start_at(values, field, item)
      @mark_before(values, field, item)
      0
    }

    replace(edit @is_met[number], true)
  }

  spec fn knows(self, string: [u8], is_met: Bool) -> Bool {
    if string.size <= 1 << 48 and @window.find(string) is some(number) { @is_met[number] == is_met }
  }
}

fn Windowed.mark_before(edit self, values: [Value], field: Size, item: Size) {
  require field < values.size, item <= values[field].string_count()
  claim every string: List<u8> { @knows(string, occurs_before(string, values, field, item)) }

  @is_met.fill(false)
  for i in 0..field + 1 {
    invariant every string: List<u8> {
      @knows(
        string,
        if i > field {
          occurs_before(string, values, field, item)
        } else {
          occurs_before(string, values, i, 0)
        },
      )
    }

    for j in 0..(if i == field { item } else { values[i].string_count() }) {
      invariant every string: List<u8> { @knows(string, occurs_before(string, values, i, j)) }

      if @window.find(values[i].string_at(j)) is some(number) { @is_met[number] = true }
    }
  }
}

// A hash table with open addressing. A cell has a string's number plus one, or 0 if it's empty.
type Window<size, prefix> { hasher: Hasher, strings: [[u8]; size], cells: [u16; 4 * size] }

// Takes as many different strings as it can hold from this one on, which is then number 0.
fn Window.start_at(edit self, values: [Value], field: Size, item: Size) {
  from values

  require field < values.size, item < values[field].string_count()

  spec first = values[field].string_at(item)
  claim @find(first) == 0

  @cells.fill(0)
  var count = 0, total_size = 0
  for i in field..values.size {
    invariant count >= 0 and (count == 0) == (i == field) and @has_started(first, count)

    for j in (if i == field { item } else { 0 })..values[i].string_count() {
      invariant count >= 0
        and (count == 0) == (i == field and j == item)
        and @has_started(first, count)

      // Once these are too large for any reply, the rest won't be asked about.
      if count >= size or total_size >= 1 << 32 { return }
      string = values[i].string_at(j)
      if @probe(string) is :empty(cell) {
        @strings[count] = string
        count += 1
        total_size += string.size
        @cells[cell] = u16(count)
      }
    }
  }
}

fn Window.find(self, string: [u8]) -> Size? {
  claim never panics
  claim if result is some(number) { number < size and @strings[number] == string }

  if @probe(string) is :found(number) { number } else { none }
}

type Probe = found(Size) | empty(Size) | full

fn Window.probe(self, string: [u8]) -> Probe {
  claim never panics
  claim if result is :found(number) { number < size and @strings[number] == string }
  claim if result is :empty(cell) { cell < @cells.size and @cells[cell] == 0 }
  claim if @has_started(string, 0) {
    result is :empty(cell) and cell == @home(string) % @cells.size
  }

  claim if @has_started(string, 1) { result == :found(0) }

  var search = Search { home: @home(string), hashed_size: prefix }
  for step in 0..@cells.size {
    invariant if @has_started(string, 0) or @has_started(string, 1) {
      step == 0 and search.home == @home(string)
    }

    cell = (search.home + step) % @cells.size
    if @cells[cell] == 0 { return :empty(cell) }
    number = @cells[cell] - 1
    other = @strings.get(number) else continue
    if other == string { return :found(number) }
    search.pass(@hasher, string, other, cell)
  }

  :full
}

// A search tries the cells from `home` on, which it chose by the string's first `hashed_size`
// bytes.
data Search { home: Int, hashed_size: Int }

// The search for `string` has met `other` in this cell. Strings that are alike in all that's been
// hashed would crowd together, so it then moves on by a hash of what comes next. That's no more
// bytes than were just compared, and it doubles what's been hashed, so there are few such moves.
inline fn Search.pass(edit self, hasher: Hasher, string: [u8], other: [u8], cell: Size) {
  if other.size != string.size or string.size <= @hashed_size { return }
  alike_size = string.common_prefix(other).size
  if alike_size < @hashed_size { return }
  @home = cell + Int(hasher.hash(string[alike_size..].first_items(alike_size)) >> 32)
  @hashed_size = 2 * alike_size
}

fn Window.home(self, string: [u8]) -> Int {
  claim never panics
  claim 0 <= result < 1 << 60

  Int(@hasher.hash(string.first_items(prefix)) >> 32) + string.size
}

// It's empty, or else this string came first, and so is in the first cell that a search tries.
spec fn Window.has_started(self, first: [u8], count: Int) -> Bool {
  if count == 0 {
    return every cell in @cells { cell == 0 }
  }

  first.size <= 1 << 48 and @cells[@home(first) % @cells.size] == 1 and @strings[0] == first
}
