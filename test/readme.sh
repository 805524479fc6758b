#!/bin/sh
# Runs README.md's examples as they're shown. Callers copy the first one's loop, so that also has to
# list everyone, mustn't spend a call on each entry, and mustn't get a warning about the package's
# code.
. test/support/common.sh

# The first example runs by its own commands, and prints what's shown below it.
copy_package listing
eval "$(readme_block sh 1)"
readme_program 1 > src/main.stet
eval "$(readme_block sh 2)" > output
readme_block text 1 | diff - output

# A line is added that shows each call of `fill`.
readme_program 1 | awk '
  /listing\.fill/ { print "    Console.print(\"call\")" }
  { print }
' > src/main.stet

stet run > output
printf 'call\nann\nbo\n' | diff - output
expect_no_warning

# The same loop has to go on past each refused entry, and end after one with the highest key.
sed 's/listing\.fill(user_layout, users,/listing.fill(user_layout, Flawed { users },/' \
  src/main.stet > flawed
cat flawed - > src/main.stet <<'END'

data Flawed { users: Users }
data Outage {}

// It says that it can fail, so that the example's `catch` has to suit such a source too.
Flawed is Source {
  fn entries_from(self, first_key: u64, offer: fn(u64, [Value]) -> Bool) fails Outage {
    _ = offer(3, [:uint32(3)])
    @users.entries_from(first_key, offer)
    _ = offer(u64.max_value(), [:uint32(0)])
  }
}
END

stet run > output 2> log
printf 'call\ncall\nann\nbo\ncall\n' | diff - output
grep -o 'user [0-9]*' log > refused
printf 'user 3\nuser 18446744073709551615\n' | diff - refused
expect_no_warning

# The listing of groups runs as it's shown, and prints what's shown below it.
readme_program 2 > src/main.stet
stet run > output
readme_block text 2 | diff - output
expect_no_warning

# So does the closed-up listing, in place of the first example's `main`.
readme_program 3 > src/main.stet
stet run > output
readme_block text 3 | diff - output
expect_no_warning
