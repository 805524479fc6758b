// The size needed for an entry that has many strings or long ones.
import listing { Kind, Token }
import random
import ./comparisons { checked_fill }
import ./plain { plain_fill }
import ./rows { Cell, Row, Rows }
import ./samples { many_groups }

// The first has about as many strings as are compared in pairs, and the last fills several windows.
test "a long entry's size is exact, wherever its repeats fall" {
  set_time_limit(120s)
  (most_items, name_count) = each((60, 50), (5000, 9), (5000, 9000))
  rows = many_groups(3, most_items, name_count)
  for row in rows.all {
    token = Token(row.key)
    size = (try checked_fill(rows, token, 0, row.key).next).size_needed
    expect checked_fill(rows, token, size - 1).count == 0
    expect checked_fill(rows, token, size).count == 1
  }

  // The last one comes as soon as it can, by sharing with the others.
  whole = plain_fill(rows, listing.start, 1 << 20)
  size = (whole.front.size + whole.back.size).round_up(4)
  expect checked_fill(rows, listing.start, size - 1).count == 2
  expect checked_fill(rows, listing.start, size).count == 3
}

test "long items that differ only in their last byte are told apart" {
  items = List.filled_by(70, i => List.filled(66_000, u8('x')) + [u8(i % 3)])
  rows = Rows { kinds: [:string_list], all: [Row { key: 1, cells: [Cell { items }] }] }
  expect checked_fill(rows, listing.start, 0).next?.size_needed
    == (8 + 8 * 70 + 3 * 66_002).round_up(4)
}

// Strings of the same letter, which differ in a few bytes anywhere, and often repeat.
fn long_strings(count: Size, size: Size, edit rng: random.Rng) -> List<List<u8>> {
  var strings = [List.filled(size, u8('x'))].list()
  while strings.size < count {
    var string = copy strings[rng.below(strings.size)]
    if rng.below(3) > 0 { string[rng.below(size) >> rng.below(4)] = u8(rng.below(3)) }
    strings.push(string)
  }

  strings
}

test "an entry's size is exact, wherever its long strings differ" {
  set_time_limit(120s)
  var rng = random.new(each(1, 2))
  (field_count, item_count, size) = each((2, 60, 5000), (400, 3, 1500), (2, 70, 300_000))
  strings = long_strings(field_count + item_count, size, edit rng)
  rows = Rows {
    kinds: List.filled(field_count, Kind.string) + [Kind.string_list],
    all: [
      Row {
        key: 1,
        cells: strings[..field_count].map(string => Cell { string })
          + [Cell { items: strings[field_count..] }],
      },
    ],
  }

  seed = u64(rng.below(1 << 60))
  size_needed = (try checked_fill(rows, listing.start, 0, seed).next).size_needed
  expect checked_fill(rows, listing.start, size_needed, seed).count == 1
}
