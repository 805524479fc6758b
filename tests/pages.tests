// Makes one call on a buffer that has been used before, and looks at what came of it.
import listing { ClosedReply, Layout, Next, Reader, Reply, Source, Token }

// The reply lies in the buffer's first `length` bytes, which is all of them unless it's closed up.
pub data Page { layout: Layout, reply: Reply, buffer: List<u8>, length: Size }

pub fn used_buffer(size: Size) -> List<u8> { List.filled(size, u8(0xee)) }

pub fn filled(layout: Layout, source: any Source, size: Size, first_key: u64 = 0) -> Page {
  var buffer = used_buffer(size)
  reply = listing.fill(layout, source, Token(first_key), edit buffer)
  Page { layout, reply, buffer, length: size }
}

pub fn closed(layout: Layout, source: any Source, size: Size, first_key: u64 = 0) -> Page {
  var buffer = used_buffer(size)
  ClosedReply { count, next, length } =
    listing.fill_closed(layout, source, Token(first_key), edit buffer)
  Page { layout, reply: Reply { count, next }, buffer, length }
}

// Each entry's first field, and where the listing goes on.
pub fn Page.ids_and_next(self) -> (List<u64>, Next?) {
  reader = Reader.new(@layout, @buffer[..@length], @reply.count)
  (List.filled_by(reader.count, entry => reader.number(entry, 0)), @reply.next)
}

// The same, with each entry's second field.
pub fn Page.names_and_next(self) -> (List<Text>, Next?) {
  reader = Reader.new(@layout, @buffer[..@length], @reply.count)
  var names = List<Text>()
  for entry in 0..reader.count {
    name = reader.string(entry, 1) else panic("every entry has a name")
    names.push(name.utf8_lossy())
  }

  (names, @reply.next)
}

pub fn next(key: u64, size_needed: Size) -> Next? { Next { token: Token(key), size_needed } }
pub fn complete(count: Size) -> Reply { Reply { count, next: none } }

pub fn stopped(count: Size, key: u64, size_needed: Size) -> Reply {
  Reply { count, next: next(key, size_needed) }
}

pub fn words(bytes: [u8]) -> List<u32> {
  List.filled_by(bytes.size / 4, i => bytes.load_le32(4 * i))
}
