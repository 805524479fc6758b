// The form of a link in the string pool's hash table. It's 32 bits, and leads to a string field.
//
// A link has the position of the field's second word, so it's never 0. A link to a list's first
// item is marked, since nothing else shows where an array starts. Every bit that's left over is a
// tag. It holds part of the string's hash, which rules out most nodes without a comparison.

internal type Link = u32

// Where a field's second word is, from its start.
const second_word_offset = 4

// A field is at a multiple of 4, so these bits of its position are always 0.
const aligned_bits: u32 = 0b11

// The one of those bits that marks a first item.
const first_item_mark: u32 = 0b01

// The mask has the bits of a position and of its mark, and the others are the tag's.
internal data LinkForm { position_mask: u32 }

// The form for a buffer that ends at `end`. With no lists, the tag gets the mark's bit too.
internal fn LinkForm.new(end: u32, has_lists: Bool) -> LinkForm {
  claim result.covers(end, has_lists)

  unused_bits = if has_lists { aligned_bits & ~first_item_mark } else { aligned_bits }
  LinkForm { position_mask: u32((1 << end.bit_width()) - 1) & ~unused_bits }
}

internal fn LinkForm.link(self, at: Size, is_first_item: Bool, hash: u64) -> Link {
  mark = if is_first_item { first_item_mark } else { 0 }
  u32(at + second_word_offset + mark) | @tag(hash)
}

// Where the link's field starts.
internal fn LinkForm.field_of(self, link: Link) -> Int {
  Int(link & @position_mask & ~aligned_bits) - second_word_offset
}

internal fn LinkForm.is_to_first_item(self, link: Link) -> Bool {
  link & @position_mask & first_item_mark != 0
}

// If this is false, the link's string doesn't have that hash.
internal fn LinkForm.has_tag_of(self, link: Link, hash: u64) -> Bool {
  link & ~@position_mask == @tag(hash)
}

fn LinkForm.tag(self, hash: u64) -> u32 { u32.wrap(hash) & ~@position_mask }

// A link has room for the position of any field in the buffer, and for the mark of a first item.
internal spec fn LinkForm.covers(self, end: u32, has_lists: Bool) -> Bool {
  opaque

  every position: u32 {
    if position <= end and (position % 4 == 0 or (has_lists and position % 4 == 1)) {
      position & @position_mask == position
    }
  }
}

internal spec fn LinkForm.link_to(self, at: Int, is_first_item: Bool, hash: u64) -> u32 {
  opaque

  position = marked_position(at, is_first_item)
  if 0 <= position < 1 << 32 { u32(position) | (u32.wrap(hash) & ~@position_mask) } else { 0 }
}

spec fn marked_position(at: Int, is_first_item: Bool) -> Int {
  if is_first_item { at + 5 } else { at + 4 }
}

// A link gives back all that it was made from.
internal proof fn LinkForm.link_has_parts(
  self,
  end: u32,
  has_lists: Bool,
  at: Int,
  is_first_item: Bool,
  hash: u64,
) {
  require @covers(end, has_lists), 0 <= at <= end - 8, at % 4 == 0, has_lists or not is_first_item

  spec link = @link_to(at, is_first_item, hash)
  claim link != 0 and @field_of(link) == at
  claim @is_to_first_item(link) == is_first_item and @has_tag_of(link, hash)

  position = u32(marked_position(at, is_first_item))
  prove position & @position_mask == position
}
