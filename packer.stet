// Packs whole entries into a buffer: records upward from its start, and strings downward from its
// end.

import ./layout { Layout, Value }

// The bytes from front to back are free. Each method must be given the same layout and buffer.
pub type Packer { pub readonly count: Size = 0, front: Size = 0, back: Size }

pub fn Packer.new(buffer_size: u32) -> Packer { Packer { back: buffer_size } }

// Adds an entry that the layout accepts. If it doesn't fit, this writes nothing and returns false.
pub fn Packer.add(edit self, layout: Layout, edit buffer: [u8], values: [Value]) -> Bool {
  if size_alone(layout, values) > @back - @front { return false }

  // Padding is zeroed, so that a record holds nothing from the buffer's last use.
  buffer[@front..@front + layout.record_size].fill(0)
  for i, field in layout.fields {
    at = @front + field.offset
    match values[i] {
      :uint8(number) => buffer[at] = number
      :uint16(number) => buffer.store_le16(at, number)
      :uint32(number) => buffer.store_le32(at, number)
      :uint64(number) => buffer.store_le64(at, number)
      :string(string) => @put_string(edit buffer, at, string)
      :absent => {}
    }
  }

  @front += layout.record_size
  @count += 1
  true
}

fn Packer.put_string(edit self, edit buffer: [u8], at: Size, string: [u8]) {
  @back -= string.size + 1
  buffer[@back..@back + string.size].copy_from(string)
  buffer[@back + string.size] = 0
  buffer.store_le32(at, u32(@back))
  buffer.store_le32(at + 4, u32(string.size))
}

// The size of the smallest buffer that holds this entry.
pub fn size_alone(layout: Layout, values: [Value]) -> Int {
  var size = Int(layout.record_size)
  for value in values {
    if value is :string(string) { size += string.size + 1 }
  }

  size
}
