// Works out how much room an entry takes, without writing anything.
//
// An entry's strings may overlap in memory, so their total needn't fit in any number. Each sum here
// gives up once it's past a limit.

part proofs/sizes

import ./hasher { Hasher }
import ./layout { Items, Layout, Value }
import ./pieces {
  Piece, align_down, align_up, back_of, entry_pieces, first_pieces, most_size, occurs_before,
  pieces_before, reply_size, value_pieces,
}
import ./repeats { LargeWindow, Pairwise, RepeatFinder, SmallWindow }

// The bytes that an entry takes at the back of a buffer, above and below the top of its first
// array. What's skipped to align that array depends on where the back is, so it's in neither.
internal data Room { above: Size = 0, below: Size = 0 }

// Where the back is once this room is taken from it.
internal fn Room.taken_from(self, back: u32) -> Int {
  top = Int(back) - @above
  if @below == 0 { top } else { top - top.floor_mod(4) - @below }
}

// The size of the smallest buffer that holds this entry, or none if that's 2^32 or more.
internal fn size_alone(layout: Layout, values: [Value], hasher: Hasher) -> u32? {
  claim if result is some(size) {
    size == reply_size(layout, [values])
  } else {
    reply_size(layout, [values]) >= 1 << 32
  }

  claim never panics

  proof gives_size_alone(layout, values)
  room = try shared_room(layout, values, u32.max_value(), hasher, proof_only([]), _ => false)
  rest = layout.record_size + room.below
  u32.of(room.above + if room.below == 0 { rest } else { rest.round_up(4) })
}

// The most that these values can take at the back, or none if that's over `limit`.
internal inline fn unshared_size(values: [Value], limit: u32) -> Size? {
  claim if result is some(size) {
    size == entry_pieces(values).sum(most_size) and size <= limit
  }

  claim never panics

  var size = 0
  for field, value in values {
    invariant size == entry_pieces(values[..field]).sum(most_size) and 0 <= size <= limit

    proof pieces.one_more_field(values, field)
    match value {
      :string(string) => size += string.size + 1
      :string_list(items) => size += try unshared_list_size(items, limit)
      else => continue
    }

    if size > limit { return none }
  }

  size
}

fn unshared_list_size(items: Items, limit: u32) -> u32? {
  claim if result is some(size) { size == value_pieces(:string_list(items)).sum(most_size) }
  claim never panics

  if items.size() == 0 { return 0 }
  var size = 8 * items.size() + 3
  for item in 0..items.size() {
    invariant size == first_pieces(:string_list(items), item).sum(most_size)

    size += items.at(item).size + 1
    if size > limit { return none }
  }

  u32(size)
}

// Leaves out the strings that are already stored, and those that the entry itself repeats. Returns
// none if the rest is over `limit`.
internal fn shared_room(
  layout: Layout,
  values: [Value],
  limit: u32,
  hasher: Hasher,
  packed: ProofOnly<List<Piece>>,
  is_stored: fn([u8]) -> Bool,
) -> Room? {
  spec is_told_truly = every string: List<u8> {
    if is_stored(string) returns answer { answer == packed.has(:string(string)) }
  }

  claim if is_told_truly { is_room_of(result, packed, values, limit) }
  claim if result is some(room) { room.above + room.below <= limit }

  match method_for(layout, values) {
    :pairwise => measure<Pairwise>(values, limit, hasher, packed, is_stored)
    :small_window => measure<SmallWindow>(values, limit, hasher, packed, is_stored)
    :large_window => measure<LargeWindow>(values, limit, hasher, packed, is_stored)
  }
}

// How an entry's repeats are found. That changes only the time and the stack that sizing takes.
type Method = pairwise | small_window | large_window

// Up to this many items, comparing each pair is quicker than setting the large window up.
const max_few_items = 64

// The limit on fields is far higher, so that a layout with no list hardly ever needs that window's
// 50 KB of stack. It's only there to bound the number of pairs.
const max_few_fields = 1024

// Comparing two strings reads them to their ends if they begin alike. That costs little if the
// entry has no more fields and items than this, or if its strings take no more bytes than this.
const max_pairwise_count = 12
const max_pairwise_size = 64 * 1024

inline fn method_for(layout: Layout, values: [Value]) -> Method {
  items = item_count(layout, values)
  if items > max_few_items or values.size > max_few_fields { return :large_window }
  if items + values.size <= max_pairwise_count { return :pairwise }
  if unshared_size(values, max_pairwise_size) is none { :small_window } else { :pairwise }
}

fn measure<Finder: RepeatFinder>(
  values: [Value],
  limit: u32,
  hasher: Hasher,
  packed: ProofOnly<List<Piece>>,
  is_stored: fn([u8]) -> Bool,
) -> Room? {
  spec is_told_truly = every string: List<u8> {
    if is_stored(string) returns answer { answer == packed.has(:string(string)) }
  }

  claim if is_told_truly { is_room_of(result, packed, values, limit) }
  claim if result is some(room) { room.above + room.below <= limit }

  var room = Room {}, finder = Finder.new(hasher)
  for field, value in values {
    invariant room.above + room.below <= limit
    invariant if is_told_truly {
      room.extent() == added(packed, entry_pieces(values[..field]))
    }

    invariant if is_told_truly { is_up_to_date(finder, packed, values, field, 0) }

    proof adds_array(packed, values, field)
    if value is :string_list(items) and items.size() > 0 {
      room.below = room.below.round_up(4) + 8 * items.size()
      if room.above + room.below > limit { return none }
    }

    for item in 0..value.string_count() {
      invariant room.above + room.below <= limit
      invariant if is_told_truly {
        room.extent() == added(packed, pieces_before(values, field, item))
      }

      invariant if is_told_truly { is_up_to_date(finder, packed, values, field, item) }

      proof adds_string(packed, values, field, item)
      proof pieces.passes_item(values, field, item)
      string = value.string_at(item)
      if is_stored(string) or finder.is_repeat(values, field, item) { continue }
      if room.below == 0 { room.above += string.size + 1 } else { room.below += string.size + 1 }
      if room.above + room.below > limit { return none }
    }

    proof pieces.passes_field(values, field)
  }

  room
}

// Lists may overlap in memory too, so this is a Size of lists that each have a Size of items.
internal type ItemCount = i128 where 0 <= it <= 1 << 112

internal fn item_count(layout: Layout, values: [Value]) -> ItemCount {
  claim never panics

  var count = i128(0)
  if not layout.has_lists { return count }
  for value in values {
    if value is :string_list(items) { count += items.size() }
  }

  count
}

internal spec fn is_room_of(room: Room?, packed: [Piece], values: [Value], limit: Int) -> Bool {
  extent = added(packed, entry_pieces(values))
  if room is some(known) { known.extent() == extent } else { extent.total() > limit }
}
