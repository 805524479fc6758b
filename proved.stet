// The spec's promises, proved of real calls of `fill`. This file is only here for its proofs.

import ./listing { Entry, Layout, Reply, Source, Token, Value, can_list, due, is_answer }
import ./packer
import ./string_pool { corrupt }

// Any list at all, with any layout, keys and values.
pub data Table { rows: [Row] }
pub data Row { key: u64, values: [Value] }

Table is Source {
  fn entries_from(self, _first_key: u64, offer: fn(u64, [Value]) -> Bool) {
    for row in @rows {
      if not offer(row.key, row.values) { return }
    }
  }

  spec fn offers(self, _first_key: u64) -> [Entry]? { @entries() }
}

pub spec fn Table.entries(self) -> [Entry] {
  @rows.map(row => Entry { key: row.key, values: row.values })
}

pub fn answer(
  layout: Layout,
  table: Table,
  token: Token,
  edit buffer: [u8],
  hash_seed: u64,
) -> Reply fails listing.FillError {
  claim if can_list(layout, table.entries()) {
    succeeds and is_answer(result, buffer, layout, due(table.entries(), u64(token)))
  }

  claim never panics except [corrupt, packer.unshared_size, packer.shared_size]
  claim corrupt never called
  claim terminates

  listing.fill(layout, table, token, edit buffer, hash_seed)
}
