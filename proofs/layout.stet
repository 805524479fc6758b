// Lemmas about where fields are, which keep multiplication out of the other proofs.
part of layout

internal proof fn Layout.string_offsets_rise(self) {
  claim every field in @string_fields {
    field.offset + 8 <= @record_size and field.offset % 4 == 0 and @record_size % 4 == 0
  }

  claim every later in 0..@string_fields.size {
    every earlier in 0..later {
      @string_fields[earlier].offset + 8 <= @string_fields[later].offset
    }
  }
}

// The string field before this one is in the same record, or is the last in the record before.
internal proof fn Layout.string_follows(self, number: Int) {
  require number >= 0, not @string_fields.is_empty()

  spec i = number % @string_fields.size
  spec start = @string_position(number) - @string_fields[i].offset
  claim @string_position(number) % @record_size == @string_fields[i].offset
  claim if number == 0 { start == 0 and i == 0 } else { @string_position(number - 1) >= 0 }
  claim @string_position(number) % 4 == 0
  claim if number > 0 {
    @string_is_list(number - 1)
      == @string_fields[if i > 0 { i - 1 } else { @string_fields.size - 1 }].is_list()
  }

  claim if number > 0 {
    @string_position(number - 1)
      == start
        + if i > 0 {
          @string_fields[i - 1].offset
        } else {
          @string_fields[@string_fields.size - 1].offset - @record_size
        }
  }
}

internal proof fn Layout.string_positions_rise(self, number: Int) {
  require number >= 0, not @string_fields.is_empty()
  claim number <= @string_position(number)

  if number > 0 { @string_positions_rise(number - 1) }
}

internal proof fn Layout.string_is_among(self, record_count: Int, record: Int, i: Int) {
  spec number = record * @string_fields.size + i

  require 0 <= record < record_count, 0 <= i < @string_fields.size

  claim number < record_count * @string_fields.size
  claim @string_position(number) == record * @record_size + @string_fields[i].offset
  claim @string_is_list(number) == @string_fields[i].is_list()
  claim @string_position(number) + 8 <= record_count * @record_size
}

internal proof fn Layout.one_more_field(self, i: Int) {
  require 0 <= i < @fields.size

  spec (field, number) = (@fields[i], @strings_among(i))
  claim @strings_among(i + 1) == number + if field.kind.has_strings() { 1 } else { 0 }
  claim if field.kind.has_strings() { @string_fields.get(number) == field }
}
