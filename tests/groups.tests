// Entries that have string lists. reader.tests has the cases for reading them.
import listing { Items, Layout, Reader, Source, Value }
import ./comparisons { expect_read_back }
import ./pages { Page, closed, complete, filled, stopped, words }
import ./rows { Cell, Row, Rows }
import ./samples { group, group_layout, groups_of, list_of, string_of, three_groups }

test "an array is aligned below what's stored, and its items' new strings go below it" {
  Page { reply, buffer, .. } = filled(group_layout, three_groups(), 128)
  expect reply == complete(3)
  expect words(buffer[..60]) == [1, 122, 5, 104, 2, 2, 100, 3, 72, 3, 3, 64, 4, 0, 0]
  expect words(buffer[104..120]) == [100, 3, 97, 2]
  expect words(buffer[72..96]) == [100, 3, 69, 2, 100, 3]
  expect [96, 120, 121].all(at => buffer[at] == 0) and buffer[60..64] == [0xee; 4]
}

test "a buffer that's too small for a group is untouched" {
  Page { reply, buffer, .. } = filled(group_layout, three_groups(), each(0, 49))
  expect reply == stopped(0, 1, 50) and buffer.all(byte => byte == 0xee)
}

test "a group that doesn't fit after another leaves no trace" {
  size = each(50, 51, 52, 53, 97)
  Page { reply, buffer, .. } = filled(group_layout, three_groups(), size)
  expect reply == stopped(1, 2, 52)
  expect buffer == filled(group_layout, groups_of(three_groups().all[..1]), size).buffer
}

test "each group comes as soon as there's room for it" {
  expect filled(group_layout, three_groups(), each(98, 121)).reply == stopped(2, 3, 25)
  expect filled(group_layout, three_groups(), 122).reply.count == 3
  expect filled(group_layout, three_groups(), 51, first_key: 2).reply.count == 0
  expect filled(group_layout, three_groups(), 52, first_key: 2).reply.count == 1
}

test "two equal lists share their items, but not their arrays" {
  list = list_of(["a", ""])
  rows = Rows { kinds: [:string_list, :string_list], all: [Row { key: 1, cells: [list, list] }] }
  layout = Layout.new(rows.kinds)
  expect filled(layout, rows, each(0, 51)).reply == stopped(0, 1, 52)

  buffer = filled(layout, rows, each(52, 55)).buffer
  expect words(buffer[..16]) == [36, 2, 16, 2]
  expect words(buffer[16..32]) == [34, 1, 33, 0] and words(buffer[36..52]) == [34, 1, 33, 0]
  expect buffer[52..].all(byte => byte == 0)
}

const list_layout = Layout.new([:string_list])

fn lone_list(items: [Str]) -> Rows {
  Rows { kinds: [:string_list], all: [Row { key: 1, cells: [list_of(items)] }] }
}

test "an empty item takes a byte, and its array is aligned above that" {
  rows = lone_list([""])
  expect filled(list_layout, rows, 19).reply == stopped(0, 1, 20)

  Page { reply, buffer, .. } = filled(list_layout, rows, 20)
  expect reply == complete(1) and words(buffer[..8]) == [12, 1] and words(buffer[12..]) == [11, 0]
  expect Reader.new(list_layout, buffer, 1).item(0, 0, 0).is_empty()
  expect closed(list_layout, rows, 20).length == 20
}

test "an empty list takes only its field" {
  rows = lone_list([])
  expect filled(list_layout, rows, 7).reply == stopped(0, 1, 8)

  Page { reply, buffer, .. } = filled(list_layout, rows, 8)
  expect reply == complete(1) and words(buffer) == [0, 0]
  expect closed(list_layout, rows, 8).length == 8
}

test "an item that has a zero in it isn't shared with the string that it begins with" {
  (key, list) = (u64.max_value(), list_of(["a\0b", "a"]))
  cells: List<Cell> = [Cell { number: 255 }, list, Cell { number: key }, string_of("a")]
  rows = Rows { kinds: [:uint8, :string_list, :uint64, :string], all: [Row { key, cells }] }
  layout = Layout.new(rows.kinds)
  expect layout.record_size == 32
  expect filled(layout, rows, each(0, 55)).reply == stopped(0, key, 56)

  Page { reply, buffer, .. } = filled(layout, rows, 56)
  expect reply == complete(1)
  expect words(buffer[4..12]) == [40, 2] and words(buffer[40..]) == [36, 3, 34, 1]
  expect words(buffer[24..32]) == [34, 1]
  expect_read_back(rows, buffer)
}

// The groups, with this value in that field of group 2.
data Altered { field: Size, value: Value }

Altered is Source {
  fn entries_from(self, _first_key: u64, offer: fn(u64, [Value]) -> Bool) {
    groups = three_groups()
    for row in groups.all {
      var values = row.values(groups.kinds)
      if row.key == 2 { values[@field] = @value }
      _ = offer(row.key, values)
    }
  }
}

test "only a string list goes in a string list's field, and it goes in no other" {
  list = Value.string_list(:strs([]))
  (field, value) = each((2, Value.absent), (2, Value.string("ann")), (1, list), (0, list))
  source = Altered { field, value }
  expect filled(group_layout, source, 128).reply == stopped(1, 2, 20)
  expect filled(group_layout, source, 128, first_key: 2) fails :wrong_fields(2)
  expect filled(group_layout, source, 128, first_key: 3).reply == complete(1)
}

test "the reply is the same however the source holds its items" {
  strs = ["cy", "", "ann", "cy", "bo"]
  texts = strs.map(item => "{item}")
  (lists, slices) = (strs.map(item => item.bytes.list()), strs.map(item => item.bytes))
  var expected = three_groups()
  expected.put(group(2, "ann", strs))
  for items in [Items.texts(texts), :strs(strs), :byte_lists(lists), :byte_slices(slices)] {
    source = Altered { field: 2, value: :string_list(items) }
    expect filled(group_layout, source, 200) == filled(group_layout, expected, 200)
  }
}
