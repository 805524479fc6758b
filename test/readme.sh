#!/bin/sh
# Runs README.md's examples, the first with a line added that shows each call of `fill`. Callers
# copy its loop, so that has to list everyone, mustn't spend a call on each entry, and mustn't get a
# warning about the package's code.
set -e

package=$PWD
scratch=$(mktemp -d)
trap 'rm -rf "$scratch"' EXIT
cd "$scratch"
stet new example tool empty
cd example
rm -f src/*.tests
stet add "$package" local/listing

expect_no_warning() {
  stet check -v > checked 2>&1
  if grep '^deps/.*: warning:' checked; then exit 1; fi
}

awk '
  /^```/ { is_code = /stet/ && ++examples == 1; next }
  is_code && /listing\.fill/ { print "    Console.print(\"call\")" }
  is_code { print }
' "$package/README.md" > src/main.stet

stet run > output
printf 'call\nann\nbo\n' | diff - output
expect_no_warning

# The same loop has to go on past each refused entry, and end after one with the highest key.
sed 's/listing\.fill(user_layout, users,/listing.fill(user_layout, Flawed { users },/' \
  src/main.stet > flawed
cat flawed - > src/main.stet <<'END'

data Flawed { users: Users }
data Outage {}

// It says that it can fail, so that the example's `catch` has to suit such a source too.
Flawed is Source {
  fn entries_from(self, first_key: u64, offer: fn(u64, [Value]) -> Bool) fails Outage {
    _ = offer(3, [:uint32(3)])
    @users.entries_from(first_key, offer)
    _ = offer(u64.max_value(), [:uint32(0)])
  }
}
END

stet run > output 2> log
printf 'call\ncall\nann\nbo\ncall\n' | diff - output
grep -o 'user [0-9]*' log > refused
printf 'user 3\nuser 18446744073709551615\n' | diff - refused
expect_no_warning

# Prints README.md's block of this language and number.
block() {
  awk -v fence="\`\`\`$1" -v number="$2" '
    /^```/ { is_wanted = $0 == fence && ++blocks == number; next }
    is_wanted
  ' "$package/README.md"
}

# The listing of groups runs as it's shown, and prints what's shown below it.
block stet 2 > src/main.stet
stet run > output
block text 1 | diff - output
expect_no_warning

# So does the closed-up listing, in place of the first example's `main`.
{ block stet 1 | sed '/^fn main/,$d'; block stet 3; } > src/main.stet
stet run > output
block text 2 | diff - output
expect_no_warning

# The first loop, on a source that passes another listing on, and lets that one's errors through.
# It mustn't build, or the loop would take the inner refusal of 15 for its own, and lose ann and bo.
block stet 1 |
  sed 's/fill(user_layout, users,/fill(user_layout, Relay { users },/' > src/main.stet
cat >> src/main.stet <<'END'

data Flawed { users: Users }
data Relay { users: Users }

Flawed is Source {
  fn entries_from(self, first_key: u64, offer: fn(u64, [Value]) -> Bool) {
    @users.entries_from(first_key, offer)
    _ = offer(15, [:uint32(15)])
    _ = offer(20, [:uint32(20), :string("dy"), :string("/bin/sh")])
  }
}

Relay is Source {
  fn entries_from(self, first_key: u64, offer: fn(u64, [Value]) -> Bool)
      fails listing.FillError | listing.ReadError {
    var page = [u8(0); 256], token = Token(first_key)
    loop {
      reply = listing.fill(user_layout, Flawed { users: @users }, token, edit page)
      reader = Reader.new(user_layout, page, reply.count)
      for entry in 0..reader.count {
        values = [reader.value(entry, 0), reader.value(entry, 1), reader.value(entry, 2)]
        if not offer(reader.number(entry, 0), values) { return }
      }

      token = reply.next?.token else return
    }
  }
}
END

if stet run > output 2> log; then
  echo "a listing ended well, with only: $(cat output)"
  exit 1
fi

grep -q "A source can't fail with FillError" log
