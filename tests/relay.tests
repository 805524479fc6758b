// A source that passes another listing on. test/source_failures.sh has one that doesn't build.
import listing { FillError, ReadError, Reader, Source, Token, Value }
import ./pages { stopped }
import ./rows { Rows }
import ./samples { nameless, user, user_layout, users_of }

fn users() -> Rows {
  users_of([user(7, "ann"), user(12, "bo"), nameless(15), user(20, "dy")])
}

data Relay { inner: Rows }
data Upstream { error: FillError }

Relay is Source {
  fn entries_from(self, first_key: u64, offer: fn(u64, [Value]) -> Bool)
      fails Upstream | ReadError {
    var page = [u8(0); 256], token = Token(first_key)
    loop {
      reply = listing.fill(user_layout, @inner, token, edit page) catch error {
        fail Upstream { error }
      }

      reader = Reader.new(user_layout, page, reply.count)
      for entry in 0..reader.count {
        values = [reader.value(entry, 0), reader.value(entry, 1), reader.value(entry, 2)]
        if not offer(reader.number(entry, 0), values) { return }
      }

      token = reply.next?.token else return
    }
  }
}

// README.md's loop, which returns the keys that it met.
fn keys_met(source: any Source, size: Size) -> List<Text> {
  var buffer = List.filled(size, u8(0)), token = listing.start, met = List<Text>()
  loop {
    reply = listing.fill(user_layout, source, token, edit buffer) catch :wrong_fields(key)
        | :too_large(key) {
      met.push("{key} refused")
      token = Token(key + 1)
      continue
    }

    reader = Reader.new(user_layout, buffer, reply.count)
    for entry in 0..reader.count { met.push("{reader.number(entry, 0)}") }
    token = reply.next?.token else return met
  }
}

test "a listing goes on past its own refusal, and stops at its source's" {
  size = each(32, 4096)
  expect keys_met(users(), size) == ["7", "12", "15 refused", "20"]
  expect keys_met(Relay { inner: users() }, size) fails Upstream { error: :wrong_fields(15) }
}

test "a relayed refusal fails the call that reaches it, and leaves what was packed" {
  relay = Relay { inner: users() }
  var buffer = [u8(0xee); 4096], closed = [u8(0xee); 4096], expected = [u8(0xee); 4096]
  expect listing.fill(user_layout, relay, listing.start, edit buffer) fails Upstream {
    error: :wrong_fields(15),
  }

  expect listing.fill_closed(user_layout, relay, listing.start, edit closed) fails Upstream {
    error: :wrong_fields(15),
  }

  expect listing.fill(user_layout, users(), listing.start, edit expected).count == 2
  expect buffer == expected and closed == expected
}

test "a call that's full before a relayed refusal succeeds, and the next one fails" {
  relay = Relay { inner: users() }
  var buffer = [u8(0); 32]
  expect listing.fill(user_layout, relay, listing.start, edit buffer) == stopped(1, 12, 31)
  expect listing.fill(user_layout, relay, Token(12), edit buffer) fails Upstream {
    error: :wrong_fields(15),
  }
}
