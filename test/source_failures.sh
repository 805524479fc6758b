#!/bin/sh
# A caller goes on past its call's own refusals, so it must never take a source's failure for one.
# This tries each shape that a source's failures can have, in each call, with a caller who catches
# the call's own errors. Either that doesn't build, or the failure gets past the `catch` whole.
set -e

package=$PWD
scratch=$(mktemp -d)
trap 'rm -rf "$scratch"' EXIT
cd "$scratch"
stet new importer tool empty
cd importer
rm -f src/*.tests
stet add "$package" local/listing

# Takes what the source lists after `fails`, what it fails with, and what the log should then say.
try() {
  for call in fill fill_closed; do
    for source in 'Failing {}' 'Passing { inner: Failing {} }'; do
      cat > src/main.stet <<END
import local/listing { FillError, Layout, Source, Value }

const entry_layout = Layout.new([:string])

pub type Renamed = FillError
pub type Alike = too_large(u64) | out_of_order(u64)
pub type Upstream = upstream(FillError)
pub data Holding<T> { held: T }
pub data Outage { code: Int }

data Failing {}

Failing is Source {
  fn entries_from(self, _first_key: u64, offer: fn(u64, [Value]) -> Bool) fails $1 {
    _ = offer(7, [:string("ann")])
    fail $2
  }
}

// It has the failures of whatever source it's given, and one more.
pub data Passing<S> { inner: S }

Passing<S: Source> is Source {
  fn entries_from(self, first_key: u64, offer: fn(u64, [Value]) -> Bool) fails Outage | S.Failure {
    @inner.entries_from(first_key, offer)
  }
}

fn list(source: any Source) {
  var buffer = [u8(0); 64]
  _ = listing.$call(entry_layout, source, listing.start, edit buffer)
}

fn main() {
  list($source)
    catch FillError.wrong_fields(_) | FillError.too_large(_) | FillError.out_of_order(_) {
      Log.line("it was taken for the call's own error")
    }
}
END
      if stet run > log 2>&1 || ! grep -qF "$3" log; then
        echo "$call of $source, which fails $1:"
        cat log
        exit 1
      fi
    done
  done
}

try 'Outage' 'Outage { code: 9 }' 'Outage { code: 9 }'
try 'Alike' 'Alike.too_large(9)' 'too_large(9)'
try 'Upstream' 'Upstream.upstream(:too_large(9))' 'key 9 is too large'
try 'Outage | Holding<FillError>' 'Holding { held: FillError.out_of_order(9) }' "key 9 isn't above"

refused="A source can't fail with FillError"
try 'FillError' 'FillError.too_large(9)' "$refused"
try 'Renamed' 'Renamed.out_of_order(9)' "$refused"
try 'Alike | FillError | listing.ReadError' 'FillError.wrong_fields(9)' "$refused"
