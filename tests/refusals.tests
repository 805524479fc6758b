// Lists that hold an entry which doesn't match the layout.
import listing { Token }
import ./pages { Page, filled, next, used_buffer }
import ./rows { Failing, Outage, Rows }
import ./samples { nameless, user, user_layout, users_of }

// The three good ones would take 78 bytes together.
fn users() -> Rows {
  users_of([user(1, "ann"), user(2, "bo"), nameless(3), user(4, "dy")])
}

fn page(rows: Rows, size: Size, first_key: u64 = 0) -> Page {
  filled(user_layout, rows, size, first_key)
}

test "a reply ends before a refused entry, as if the list had ended there" {
  rows = Rows { ..users(), stops: each(true, false) }
  expect page(rows, 128).names_and_next() == (["ann", "bo"], next(3, 20))
  expect page(rows, 128).buffer == page(users_of(rows.all[..2]), 128).buffer
}

test "a retry gets the entry just before a refused one" {
  expect page(users(), 32).names_and_next() == (["ann"], next(2, 31))
  expect page(users(), 30, first_key: 2).names_and_next() == ([], next(2, 31))
  expect page(users(), 31, first_key: 2).names_and_next() == (["bo"], next(3, 20))
}

test "a refused entry that comes first fails the call, and the caller can go on past it" {
  rows = Rows { ..users(), seeks: each(true, false), stops: each(true, false) }
  var buffer = used_buffer(each(0, 20, 128))
  expect listing.fill(user_layout, rows, Token(3), edit buffer) fails :wrong_fields(3)
  expect buffer.all(byte => byte == 0xee)
  expect page(rows, 128, first_key: 4).names_and_next() == (["dy"], none)
}

test "a refused entry that's mended between calls is listed" {
  var rows = users()
  expect page(rows, 128).reply.next == next(3, 20)
  rows.put(user(3, "cy"))
  expect page(rows, 20, first_key: 3).names_and_next() == ([], next(3, 31))
  expect page(rows, 128, first_key: 3).names_and_next() == (["cy", "dy"], none)
}

test "an entry with the highest key can be refused" {
  last_key = u64.max_value()
  rows = users_of([user(1, "ann"), nameless(last_key)])
  expect page(rows, 128).names_and_next() == (["ann"], next(last_key, 20))
  expect page(rows, 20, first_key: last_key) fails :wrong_fields(last_key)
}

test "a key that doesn't rise fails the call at once, whatever its entry holds" {
  third = each(user(3, "dy"), nameless(3))
  rows = users_of([user(1, "ann"), user(5, "bo"), third])
  expect page(rows, 128) fails :out_of_order(3)
}

test "what a source offers after a refused entry is ignored, even if it's out of order" {
  rows = Rows { ..users_of([user(1, "ann"), nameless(5), user(3, "dy")]), stops: false }
  expect page(rows, 128).names_and_next() == (["ann"], next(5, 20))
}

test "a source that fails after a refused entry gives its own failure" {
  source = Failing { rows: Rows { ..users(), stops: each(true, false) } }
  expect filled(user_layout, source, 128, first_key: each(0, 3)) fails Outage {}
}
