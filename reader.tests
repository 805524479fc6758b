const tagged = Layout.new([:uint16, :string])

// Two records, a byte that isn't used, and one string.
fn sample() -> List<u8> {
  first: List<u8> = [7, 1, 0, 0, 25, 0, 0, 0, 2, 0, 0, 0]
  second: List<u8> = [9, 0, 0, 0, 0, 0, 0, 0, 0, 0, 0, 0]
  first + second + [0xee, 'h', 'i', 0]
}

test "it reads numbers, strings and absent strings" {
  buffer = sample()
  reader = Reader.new(tagged, buffer, 2)
  expect reader.value(0, 0) == :uint16(263) and reader.number(1, 0) == 9
  expect reader.string(0, 1) == "hi".bytes
  expect reader.string(1, 1) is none
}

test "it refuses to read what isn't there" {
  buffer = sample()
  expect Reader.new(tagged, buffer, 3) fails :too_short
  reader = Reader.new(tagged, buffer, 1)
  expect reader.value(each(-1, 1), 0) fails :no_such_entry
  expect reader.value(0, each(-1, 2)) fails :no_such_field
  expect reader.number(0, 1) fails :wrong_kind
  expect reader.string(0, 0) fails :wrong_kind
}

test "it refuses a string that's among the records, past the end or not terminated" {
  (offset, size) = each((0, 2), (12, 1), (25, 1), (25, 3), (0xffff_ffff, 0xffff_ffff))
  var buffer = sample()
  buffer.store_le32(4, u32(offset))
  buffer.store_le32(8, u32(size))
  expect Reader.new(tagged, buffer, 2).string(0, 1) fails :damaged_string
}

test "a reply of no entries in an empty buffer has no first entry" {
  buffer = List<u8>()
  expect Reader.new(tagged, buffer, 0).value(0, 0) fails :no_such_entry
}

const group_layout = Layout.new([:uint32, :string, :string_list])

fn store_words(edit buffer: [u8], at: Int, words: [u32]) {
  for i, number in words { buffer.store_le32(at + 4 * i, number) }
}

// The groups are "wheel" (ann, bo), "ann" (ann, cy, ann) and "none", which has no members.
fn groups() -> List<u8> {
  var buffer = List.filled(128, u8(0))
  store_words(edit buffer, 0, [1, 122, 5, 104, 2, 2, 100, 3, 72, 3, 3, 64, 4, 0, 0])
  store_words(edit buffer, 72, [100, 3, 69, 2, 100, 3])
  store_words(edit buffer, 104, [100, 3, 97, 2])
  for (at, text) in [(64, "none"), (69, "cy"), (97, "bo"), (100, "ann"), (122, "wheel")] {
    buffer[at..at + text.size].copy_from(text)
  }

  buffer
}

test "it reads a string list's count, and any of its items" {
  buffer = groups()
  reader = Reader.new(group_layout, buffer, 3)
  expect [0, 1, 2].map(entry => reader.item_count(entry, 2)) == [2, 3, 0]
  expect reader.item(1, 2, 2) == "ann".bytes and reader.item(1, 2, 1) == "cy".bytes
  expect reader.item(1, 2, each(-1, 3, Int.min_value(), Int.max_value())) fails :no_such_item
  expect reader.item(2, 2, 0) fails :no_such_item
  expect reader.item_count(3, 2) fails :no_such_entry
  expect reader.item(0, 3, 0) fails :no_such_field
}

test "a string list isn't read as another kind, nor another kind as one, even if it's damaged" {
  var buffer = groups()
  if each(false, true) { store_words(edit buffer, 4, [1, 1, 1, 1]) }
  reader = Reader.new(group_layout, buffer, 3)
  expect reader.value(0, 2) fails :wrong_kind
  expect reader.number(0, 2) fails :wrong_kind
  expect reader.string(each(0, 2), 2) fails :wrong_kind
  field = each(0, 1)
  expect reader.item_count(0, field) fails :wrong_kind
  expect reader.item(0, field, 0) fails :wrong_kind
}

test "it refuses an array that's past the end, empty, not aligned or among the records" {
  (offset, count) = each((104, 4), (104, 1 << 29), (104, 0), (106, 2), (56, 2), (0, 2))
  var buffer = groups()
  store_words(edit buffer, 12, [u32(offset), u32(count)])
  reader = Reader.new(group_layout, buffer, 3)
  expect reader.item_count(0, 2) fails :damaged_list
  expect reader.item(0, 2, each(-1, 0, 1, 9)) fails :damaged_list
}

test "an array may start at the records' end, or end with the buffer" {
  var buffer = groups()
  store_words(edit buffer, 12, [each(60, 104), 3])
  expect Reader.new(group_layout, buffer, 3).item_count(0, 2) == 3
}

test "a damaged item leaves the count and the other items readable" {
  (offset, size) = each((0, 0), (100, 2), (1, 1), (122, 6))
  var buffer = groups()
  store_words(edit buffer, 104, [u32(offset), u32(size)])
  reader = Reader.new(group_layout, buffer, 3)
  expect reader.item(0, 2, 0) fails :damaged_string
  expect reader.item_count(0, 2) == 2 and reader.item(0, 2, 1) == "bo".bytes
}

const user_layout = Layout.new([:uint32, :string, :string])

// The closed-up reply of ann and bo.
fn users() -> List<u8> {
  var buffer = List.filled(40, u8(0))
  store_words(edit buffer, 0, [7, 51, 3, 43, 7, 12, 40, 2, 43, 7])
  buffer.extend("bo\0/bin/sh\0ann\0")
  buffer
}

test "a reply opens with its own count, or a lower one" {
  bytes = users()
  reader = Reader.new(user_layout, bytes, 2)
  expect reader.string(0, 1) == "ann".bytes and reader.string(1, 1) == "bo".bytes
  expect Reader.new(user_layout, bytes, 0).count == 0
}

test "a count that's negative or too high is refused" {
  sent = each("3", "-1", "-9223372036854775808", "72057594037927937", "9223372036854775807")
  count = try sent.to_int()
  expect Reader.new(user_layout, users(), count) fails :too_short
}

test "a reply doesn't open if its records share more items than it could hold" {
  var buffer = List.filled(1 << 20, u8(0))
  for entry in 0..26_214 { store_words(edit buffer, 20 * entry + 12, [524_284, 65_536]) }
  for item in 0..65_536 { store_words(edit buffer, 524_284 + 8 * item, [1_048_575, 0]) }
  expect Reader.new(group_layout, buffer, 26_214) fails :damaged_list
  expect Reader.new(group_layout, buffer, 2) fails :damaged_list
  expect Reader.new(group_layout, buffer, 52_429) fails :too_short

  reader = Reader.new(group_layout, buffer, 1)
  expect reader.item_count(0, 2) == 65_536
  for item in 0..65_536 { expect reader.item(0, 2, item).is_empty() }
}

// The groups' closed-up reply, with this count in the second group's field. It has 64 bytes after
// its records, and the first group's array takes 16.
fn closed_groups(member_count: u32) -> List<u8> {
  var buffer = groups()
  buffer.remove_range(60, 64)
  store_words(edit buffer, 0, [1, 118, 5, 100, 2, 2, 96, 3, 68, member_count, 3, 60, 4, 0, 0])
  store_words(edit buffer, 68, [96, 3, 65, 2, 96, 3])
  store_words(edit buffer, 100, [96, 3, 93, 2])
  buffer
}

test "arrays may take all the bytes after the records, but no more" {
  expect Reader.new(group_layout, closed_groups(6), 3).item_count(1, 2) == 6
  expect Reader.new(group_layout, closed_groups(7), 3) fails :damaged_list
}

test "an array counts once for each field that points at it" {
  layout = Layout.new([:string_list, :string_list])
  var buffer = [u8(0); 32]
  store_words(edit buffer, 0, [16, 1, 16, 1, 24, 0])
  (reader, field) = (Reader.new(layout, buffer, 1), each(0, 1))
  expect reader.item_count(0, field) == 1 and reader.item(0, field, 0).is_empty()
  expect Reader.new(layout, buffer[..31], 1) fails :damaged_list
}

test "an array that's damaged doesn't count against the others" {
  buffer = closed_groups(8)
  reader = Reader.new(group_layout, buffer, 3)
  expect reader.item_count(1, 2) fails :damaged_list
  expect reader.string(0, 1) == "wheel".bytes and reader.item_count(0, 2) == 2
  expect reader.item(0, 2, 0) == "ann".bytes and reader.item(0, 2, 1) == "bo".bytes
}
