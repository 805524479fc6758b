// How a call's state follows from the entries that it has been offered.
part of call

// The call has packed the first of these entries, and has stopped only if the next can't fit or is
// refused.
spec fn Call.answers(self, entry_layout: Layout, entries: [Entry]) -> Bool {
  if @state is :failed(error) { return first_refusal(entry_layout, entries) == error }
  next = if @state is :stopped(resume) { some(resume) } else { none }
  stops_at(@packer.count, next, entry_layout, entries, @packer.capacity())
    and @packer.entries == values_of(entries[..@packer.count])
}

spec fn Call.is_sound(self, entry_layout: Layout, buffer: [u8]) -> Bool {
  opaque

  @packer.is_sound(entry_layout, buffer)
    and come_first(@packer.entries, @offered, @first_key)
    and (if @state is :open {
      @last_key == @offered.last()?.key and @packer.entries == values_of(due(@offered, @first_key))
    })
    and if keys_rise(@offered) { @answers(entry_layout, due(@offered, @first_key)) }
}

// The source has offered this many of its entries, and the call has taken each until it stopped.
spec fn Call.has_heard(self, entries: [Entry], count: Int) -> Bool {
  @offered.is_prefix_of(entries) and if @state is :open { @offered.size == count }
}

proof fn one_more_offer(entry_layout: Layout, offered: [Entry], entry: Entry, first_key: u64) {
  spec before = due(offered, first_key)

  claim due(offered + [entry], first_key)
    == if entry.key < first_key { before } else { before + [entry] }
  claim values_of(before + [entry]) == values_of(before) + [entry.values]
  claim if keys_rise(offered + [entry]) {
    keys_rise(offered) and (if offered.last() is some(last) { last.key < entry.key })
  }
}

proof fn still_come_first(packed: [[Value]], offered: [Entry], entries: [Entry], first_key: u64) {
  require come_first(packed, offered, first_key), offered.is_prefix_of(entries)
  claim come_first(packed, entries, first_key)
}

// The entries after the one that stopped a call make no difference to its answer.
proof fn Call.stands_for_all(self, entry_layout: Layout, buffer: [u8], entries: [Entry]) {
  require @is_sound(entry_layout, buffer), @has_heard(entries, entries.size), keys_rise(entries)
  claim @answers(entry_layout, due(entries, @first_key))
}
