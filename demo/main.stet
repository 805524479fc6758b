// A print spooler answers a caller who starts with too small a buffer, while printers come and go.
import listing { Layout, Reader, Reply, Source, Token, Value }
import sorted { SortedMap }

// The library's side.

const printer_layout = Layout.new([:string, :string, :uint32])
const name_field = 0
const driver_field = 1
const jobs_field = 2

data Printer { name: Text, driver: Text, jobs: u32 = 0 }

// A random `hash_seed` keeps anyone from choosing names that slow a listing down.
data Spooler {
  hash_seed: u64,
  printers: SortedMap<u64, Printer> = SortedMap.new(),
  next_id: u64 = 0,
}

fn Spooler.install(edit self, take printer: Printer) -> u64 {
  @next_id += 1
  _ = @printers.put(@next_id, printer)
  @next_id
}

Spooler is Source {
  fn entries_from(self, first_key: u64, offer: fn(u64, [Value]) -> Bool) {
    for entry in @printers.iter().at_least(first_key) {
      Printer { name, driver, jobs } = entry.value
      if not offer(entry.key, [:string(name), :string(driver), :uint32(jobs)]) { return }
    }
  }
}

fn Spooler.list_printers(self, token: Token, edit buffer: [u8]) -> Reply {
  claim never allocates

  listing.fill(printer_layout, self, token, edit buffer, @hash_seed)
}

// The caller's side.

fn print_reply(buffer: [u8], count: Size) {
  Console.print("{buffer.size} bytes hold {count.with_noun("printer", "printers")}")
  reader = Reader.new(printer_layout, buffer, count)
  for entry in 0..count {
    name = reader.string(entry, name_field) else panic("every printer has a name")
    driver = reader.string(entry, driver_field) else panic("every printer has a driver")
    jobs = reader.number(entry, jobs_field)
    Console.print("  {name.utf8_lossy()} ({driver.utf8_lossy()}), {jobs} queued")
  }
}

fn main() {
  var spooler = Spooler { hash_seed: u64(Random.below(Int.max_value())) }
  lobby = spooler.install(Printer { name: "Lobby", driver: "Generic PostScript", jobs: 2 })
  _ = spooler.install(Printer { name: "Studio", driver: "Generic PostScript" })
  _ = spooler.install(Printer { name: "Mail room", driver: "Label writer", jobs: 7 })

  var storage = [u8(0); 256], size = 16, token = listing.start
  loop {
    reply = spooler.list_printers(token, edit storage[..size])
    print_reply(storage[..size], reply.count)
    next = reply.next else break
    token = next.token

    // The size needed is enough for one entry, so a caller saves calls by offering more.
    if size < next.size_needed { size = 2 * next.size_needed }

    // Removing a printer that was already listed would make a listing by index skip the mail room.
    if reply.count > 0 and spooler.printers.remove(lobby) is not none {
      _ = spooler.install(Printer { name: "Dock", driver: "Label writer" })
      Console.print("Lobby is removed, and Dock is installed")
    }
  }
}
