// Describes an entry's fixed record: which fields it has, and where each one is.

part proofs/layout

// A string's field is two 32-bit numbers: its offset from the start of the buffer, and its size.
// So is a string list's: the offset of an array that has such a pair for each item, and their
// count.
pub table Kind | size: Size | alignment: Size {
  uint8        | 1          | 1
  uint16       | 2          | 2
  uint32       | 4          | 4
  uint64       | 8          | 8
  string       | 8          | 4
  string_list  | 8          | 4
}

internal fn Kind.has_strings(self) -> Bool { self is :string | :string_list }

// What a field holds. A string is any bytes, and a string's field may be absent, as C's may be
// null.
pub type Value =
  | uint8(u8)
  | uint16(u16)
  | uint32(u32)
  | uint64(u64)
  | string([u8])
  | absent
  | string_list(Items)

// A string list's items. There's a case for each way that a source may hold them, since turning
// one into another would allocate. The case makes no difference to the reply.
pub type Items = texts([Text]) | strs([Str]) | byte_lists([List<u8>]) | byte_slices([[u8]])

// The offset is from the start of the record.
pub data Field { kind: Kind, offset: Size }

internal fn Field.is_list(self) -> Bool { @kind == :string_list }

pub type Layout {
  pub readonly fields: List<Field>,
  pub readonly record_size: Size,
  // Those of the fields that are strings or string lists.
  pub readonly string_fields: List<Field>,
  pub readonly has_lists: Bool,
}
  claim @record_size > 0
  claim every field in @fields { field.offset + field.kind.size <= @record_size }
  claim are_apart(@fields)
  claim not @fields.is_empty()
  claim @string_fields == strings_of(@fields)
  claim @has_lists == @string_fields.any(field => field.is_list())
  claim every field in @fields {
    if field.kind.has_strings() { field.offset % 4 == 0 and @record_size % 4 == 0 }
  }

// Places the fields in the order given, with the padding that a 64-bit C compiler would add.
// This allocates, unless it's the value of a `const`, which is worked out at build time.
pub fn Layout.new(kinds: [Kind]) -> Layout {
  require not kinds.is_empty()

  claim result.fields.size == kinds.size
  claim every i, field in result.fields { field.kind == kinds[i] }
  claim every field in result.fields {
    field.kind.is_aligned(field.offset) and field.kind.is_aligned(result.record_size)
  }

  var fields = List<Field>(), end = 0, alignment = 1
  for kind in kinds {
    invariant alignment is 1 | 2 | 4 | 8
    invariant every field in fields {
      field.kind.is_aligned(field.offset) and field.kind.alignment <= alignment
    }

    offset = end.round_up(kind.alignment)
    fields.push(Field { kind, offset })
    end = offset + kind.size
    alignment = max(alignment, kind.alignment)
  }

  string_fields = fields.filter(field => field.kind.has_strings())
  has_lists = string_fields.any(field => field.is_list())
  Layout { fields, record_size: end.round_up(alignment), string_fields, has_lists }
}

// Whether there's one value for each field, and each is of its field's kind.
pub fn Layout.accepts(self, values: [Value]) -> Bool {
  claim result == @matches(values)

  if values.size != @fields.size { return false }
  for i, field in @fields {
    if values[i].kind() != field.kind { return false }
  }

  true
}

pub fn Value.kind(self) -> Kind {
  match self {
    :uint8(_) => :uint8
    :uint16(_) => :uint16
    :uint32(_) => :uint32
    :uint64(_) => :uint64
    :string(_) | :absent => :string
    :string_list(_) => :string_list
  }
}

// A string counts as a list of one here, and a number or an absent value as an empty one.
internal fn Value.string_count(self) -> Size {
  match self {
    :string(_) => 1
    :string_list(items) => items.size()
    else => 0
  }
}

internal fn Value.string_at(self, item: Int) -> [u8] {
  require 0 <= item < @string_count()

  match self {
    :string(string) => string
    :string_list(items) => items.at(item)
    else => never
  }
}

internal fn Items.size(self) -> Size {
  match self {
    :texts(all) => all.size
    :strs(all) => all.size
    :byte_lists(all) => all.size
    :byte_slices(all) => all.size
  }
}

internal fn Items.at(self, item: Int) -> [u8] {
  require 0 <= item < @size()

  match self {
    :texts(all) => all[item].bytes
    :strs(all) => all[item].bytes
    :byte_lists(all) => all[item]
    :byte_slices(all) => all[item]
  }
}

spec fn are_apart(fields: [Field]) -> Bool {
  every later in 0..fields.size {
    every earlier in 0..later {
      fields[earlier].offset + fields[earlier].kind.size <= fields[later].offset
    }
  }
}

spec fn Kind.is_aligned(self, offset: Int) -> Bool {
  match self {
    :uint8 => true
    :uint16 => offset % 2 == 0
    :uint32 | :string | :string_list => offset % 4 == 0
    :uint64 => offset % 8 == 0
  }
}

pub spec fn Layout.matches(self, values: [Value]) -> Bool {
  values.size == @fields.size and every i, value in values { value.kind() == @fields[i].kind }
}

spec fn strings_of(fields: [Field]) -> [Field] { fields.filter(field => field.kind.has_strings()) }

// Where a string field is in a buffer, if those of all the records are numbered from 0.
internal spec fn Layout.string_position(self, number: Int) -> Int {
  opaque

  per_record = @string_fields.size
  if number < 0 or per_record == 0 { return 0 }
  number / per_record * @record_size + @string_fields[number % per_record].offset
}

// Where a record's first `count` fields end.
internal spec fn Layout.end_of_fields(self, count: Int) -> Int {
  field = @fields.get(count - 1) else return 0
  field.offset + field.kind.size
}

// How many of a record's first fields are strings.
internal spec fn Layout.strings_among(self, field_count: Int) -> Int {
  opaque

  claim result >= 0

  if 0 <= field_count <= @fields.size { strings_of(@fields[..field_count]).size } else { 0 }
}

// Whether a string field is a list's, if those of all the records are numbered from 0.
internal spec fn Layout.string_is_list(self, number: Int) -> Bool {
  opaque

  claim if result { @has_lists }

  number >= 0
    and not @string_fields.is_empty()
    and @string_fields[number % @string_fields.size].is_list()
}
