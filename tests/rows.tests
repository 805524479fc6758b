// A source whose entries can have any layout.
import listing { Kind, Source, Value }

// A number's field takes the low bits of `number`, a string's takes `string`, and a string list's
// takes `items`.
pub data Cell { number: u64 = 0, string: List<u8>? = none, items: List<List<u8>> = [] }

// A row with too few cells lacks the layout's last fields.
pub data Row { key: u64, cells: List<Cell> }

pub data Rows { kinds: List<Kind>, all: List<Row> = [], seeks: Bool = true, stops: Bool = true }

pub Rows is Source {
  fn entries_from(self, first_key: u64, offer: fn(u64, [Value]) -> Bool) {
    skipped = if @seeks { @all.partition_point(row => row.key < first_key) } else { 0 }
    for row in @all[skipped..] {
      if not offer(row.key, row.values(@kinds)) and @stops { return }
    }
  }
}

pub data Outage {}

// Offers its rows, and then fails.
pub data Failing { rows: Rows }

pub Failing is Source {
  fn entries_from(self, first_key: u64, offer: fn(u64, [Value]) -> Bool) fails Outage {
    @rows.entries_from(first_key, offer)
    fail Outage {}
  }
}

pub fn Row.values(self, kinds: [Kind]) -> List<Value> {
  var values = List<Value>()
  for i, kind in kinds[..@cells.size] {
    number = @cells[i].number
    values.push(match kind {
      :uint8 => :uint8(u8.wrap(number))
      :uint16 => :uint16(u16.wrap(number))
      :uint32 => :uint32(u32.wrap(number))
      :uint64 => :uint64(number)
      :string => if @cells[i].string is some(string) { :string(string) } else { :absent }
      :string_list => :string_list(:byte_lists(@cells[i].items))
    })
  }

  values
}

// Adds a row, or replaces the one that has its key.
pub fn Rows.put(edit self, row: Row) {
  @remove(row.key)
  @all.insert(@all.partition_point(other => other.key < row.key), row)
}

pub fn Rows.remove(edit self, key: u64) { @all.retain(row => row.key != key) }
