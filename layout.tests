fn offsets_and_size(kinds: [Kind]) -> (List<Int>, Int) {
  layout = Layout.new(kinds)
  (layout.fields.map(field => Int(field.offset)), layout.record_size)
}

// These are C's offsetof and sizeof for the same structs.
test offsets_and_size {
  [:uint8]                            => ([0], 1)
  [:uint8, :uint16, :uint8]           => ([0, 2, 4], 6)
  [:uint8, :string, :uint16]          => ([0, 4, 12], 16)
  [:uint32, :string, :uint64, :uint8] => ([0, 4, 16, 24], 32)
  [:uint8, :string_list, :uint16]     => ([0, 4, 12], 16)
}
