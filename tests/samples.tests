// The users and groups that the tests list.
import listing { Kind, Layout }
import random
import ./rows { Cell, Row, Rows }

const user_kinds: List<Kind> = [:uint32, :string, :string]
const group_kinds: List<Kind> = [:uint32, :string, :string_list]

// Either record has 20 bytes.
pub const user_layout = Layout.new(user_kinds)
pub const group_layout = Layout.new(group_kinds)

pub fn string_of(text: Str) -> Cell { Cell { string: copy text.bytes } }
pub fn list_of(items: [Str]) -> Cell { Cell { items: items.map(item => item.bytes.list()) } }

// Alone in a reply, a user takes 29 bytes more than their name has.
pub fn user(key: u64, name: Str) -> Row {
  Row { key, cells: [Cell { number: key }, string_of(name), string_of("/bin/sh")] }
}

// An entry that lacks its strings, and so is refused.
pub fn nameless(key: u64) -> Row { Row { key, cells: [Cell { number: key }] } }

pub fn group(key: u64, name: Str, members: [Str]) -> Row {
  Row { key, cells: [Cell { number: key }, string_of(name), list_of(members)] }
}

pub fn users_of(all: [Row]) -> Rows { Rows { kinds: user_kinds, all } }
pub fn groups_of(all: [Row]) -> Rows { Rows { kinds: group_kinds, all } }

pub fn three_groups() -> Rows {
  groups_of([
    group(1, "wheel", ["ann", "bo"]),
    group(2, "ann", ["ann", "cy", "ann"]),
    group(3, "none", []),
  ])
}

// Each list has up to `most_items` of the numbers below `name_count`, and may be empty.
pub fn many_groups(count: Size, most_items: Size, name_count: Size) -> Rows {
  var rng = random.new(1), rows = Rows { kinds: [:string_list, :string, :uint8, :string_list] }
  for i in 0..count {
    cells = rows.kinds.map(_ => Cell {
      string: rng.below(name_count).zero_pad(1).into_bytes(),
      items: List.filled_by(
        rng.below(most_items + 1),
        _ => rng.below(name_count).zero_pad(1).into_bytes(),
      ),
    })

    rows.all.push(Row { key: u64(i), cells })
  }

  rows
}
