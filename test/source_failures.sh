#!/bin/sh
# A caller goes on past its call's own refusals, so it must never take a source's failure for one.
# This tries each shape that a source's failures can have, in each call, with a caller who catches
# the call's own errors. Either that doesn't build, or the failure gets past the `catch` whole.
. test/support/common.sh

enter_importer "$package"

# Takes what the source lists after `fails`, what it fails with, and what the log should then say.
try() {
  for call in fill fill_closed; do
    for source in 'Failing {}' 'Passing { inner: Failing {} }'; do
      cat > src/main.stet <<END
import local/listing { FillError, Layout, Source, Value }

const entry_layout = Layout.new([:string])

pub type Renamed = FillError
pub type Alike = too_large(u64) | out_of_order(u64)
pub type Upstream = upstream(FillError)
pub data Holding<T> { held: T }
pub data Outage { code: Int }

data Failing {}

Failing is Source {
  fn entries_from(self, _first_key: u64, offer: fn(u64, [Value]) -> Bool) fails $1 {
    _ = offer(7, [:string("ann")])
    fail $2
  }
}

// It has the failures of whatever source it's given, and one more.
pub data Passing<S> { inner: S }

Passing<S: Source> is Source {
  fn entries_from(self, first_key: u64, offer: fn(u64, [Value]) -> Bool) fails Outage | S.Failure {
    @inner.entries_from(first_key, offer)
  }
}

fn list(source: any Source) {
  var buffer = [u8(0); 64]
  _ = listing.$call(entry_layout, source, listing.start, edit buffer)
}

fn main() {
  list($source)
    catch FillError.wrong_fields(_) | FillError.too_large(_) | FillError.out_of_order(_) {
      Log.line("it was taken for the call's own error")
    }
}
END
      if stet run > log 2>&1 || ! grep -qF "$3" log; then
        echo "$call of $source, which fails $1:"
        cat log
        exit 1
      fi
    done
  done
}

try 'Outage' 'Outage { code: 9 }' 'Outage { code: 9 }'
try 'Alike' 'Alike.too_large(9)' 'too_large(9)'
try 'Upstream' 'Upstream.upstream(:too_large(9))' 'key 9 is too large'
try 'Outage | Holding<FillError>' 'Holding { held: FillError.out_of_order(9) }' "key 9 isn't above"

refused="A source can't fail with FillError"
try 'FillError' 'FillError.too_large(9)' "$refused"
try 'Renamed' 'Renamed.out_of_order(9)' "$refused"
try 'Alike | FillError | listing.ReadError' 'FillError.wrong_fields(9)' "$refused"

# A program's own FillError is another type. It builds, and a `catch` of the package's lets it by.
cat > src/main.stet <<'END'
import local/listing { Layout, Source, Value }

const entry_layout = Layout.new([:string])

pub type FillError = too_large(u64)

data Failing {}

Failing is Source {
  fn entries_from(self, _first_key: u64, offer: fn(u64, [Value]) -> Bool) fails FillError {
    _ = offer(7, [:string("ann")])
    fail FillError.too_large(9)
  }
}

fn list() {
  var buffer = [u8(0); 64]
  _ = listing.fill(entry_layout, Failing {}, listing.start, edit buffer)
    catch listing.FillError.too_large(_) { Console.print("it was taken for the call's own error") }
}

fn main() {
  list() catch FillError.too_large(key) { Console.print("the source failed at key {key}") }
}
END

stet run > output
echo 'the source failed at key 9' | diff - output

# README.md's first loop, on a source that passes another listing on, and lets its errors through.
# It mustn't build, or the loop would take the inner refusal of 15 for its own, and lose ann and bo.
readme_program 1 |
  sed 's/fill(user_layout, users,/fill(user_layout, Relay { users },/' > src/main.stet
cat >> src/main.stet <<'END'

data Flawed { users: Users }
data Relay { users: Users }

Flawed is Source {
  fn entries_from(self, first_key: u64, offer: fn(u64, [Value]) -> Bool) {
    @users.entries_from(first_key, offer)
    _ = offer(15, [:uint32(15)])
    _ = offer(20, [:uint32(20), :string("dy"), :string("/bin/sh")])
  }
}

Relay is Source {
  fn entries_from(self, first_key: u64, offer: fn(u64, [Value]) -> Bool)
      fails listing.FillError | listing.ReadError {
    var page = [u8(0); 256], token = Token(first_key)
    loop {
      reply = listing.fill(user_layout, Flawed { users: @users }, token, edit page)
      reader = Reader.new(user_layout, page, reply.count)
      for entry in 0..reader.count {
        values = [reader.value(entry, 0), reader.value(entry, 1), reader.value(entry, 2)]
        if not offer(reader.number(entry, 0), values) { return }
      }

      token = reply.next?.token else return
    }
  }
}
END

if stet run > output 2> log; then
  echo "a listing ended well, with only: $(cat output)"
  exit 1
fi

grep -qF "$refused" log
