const tagged = Layout.new([:uint16, :string])

// Two records, a byte that isn't used, and one string.
fn sample() -> List<u8> {
  first: List<u8> = [7, 1, 0, 0, 25, 0, 0, 0, 2, 0, 0, 0]
  second: List<u8> = [9, 0, 0, 0, 0, 0, 0, 0, 0, 0, 0, 0]
  first + second + [0xee, 'h', 'i', 0]
}

test "it reads numbers, strings and absent strings" {
  buffer = sample()
  reader = Reader.new(tagged, buffer, 2)
  expect reader.value(0, 0) == :uint16(263) and reader.number(1, 0) == 9
  expect reader.string(0, 1) == "hi".bytes
  expect reader.string(1, 1) is none
}

test "it refuses to read what isn't there" {
  buffer = sample()
  expect Reader.new(tagged, buffer, 3) fails :too_short
  reader = Reader.new(tagged, buffer, 1)
  expect reader.value(each(-1, 1), 0) fails :no_such_entry
  expect reader.value(0, each(-1, 2)) fails :no_such_field
  expect reader.number(0, 1) fails :wrong_kind
  expect reader.string(0, 0) fails :wrong_kind
}

test "it refuses a string that's among the records, past the end or not terminated" {
  (offset, size) = each((0, 2), (12, 1), (25, 1), (25, 3), (0xffff_ffff, 0xffff_ffff))
  var buffer = sample()
  buffer.store_le32(4, u32(offset))
  buffer.store_le32(8, u32(size))
  expect Reader.new(tagged, buffer, 2).string(0, 1) fails :damaged_string
}

test "a reply of no entries in an empty buffer has no first entry" {
  buffer = List<u8>()
  expect Reader.new(tagged, buffer, 0).value(0, 0) fails :no_such_entry
}
