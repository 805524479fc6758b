#!/bin/sh
# Runs README.md's listing of groups on 100,000 names that collide under the default seed. Each call
# has to take under a second.
. test/support/common.sh

enter_importer "$package"

# Whoever chooses the names has read the code.
cp "$package/hasher.stet" src
cat > src/names.stet <<'END'
import ./hasher { Hasher }

// Tries names of 8 lowercase letters in turn, and keeps each if bits 32 to 44 of its hash are 0.
pub fn chosen() -> List<Text> {
  hasher = Hasher.new(0)
  var names = List<Text>(), name = [u8('a'); 8]
  while names.size < 100_000 {
    for last in u64('a')..=u64('z') {
      tried = (name.load_le64(0) & ~(0xff << 56) | last << 56).le_bytes()
      if (hasher.hash(tried) >> 32) % 8192 == 0 { names.push(tried.utf8_lossy()) }
    }

    at = name.find_where(letter => letter != 'z') else panic("there are no more names")
    name[..at].fill('a')
    name[at] += 1
  }

  names.truncate(100_000)
  names
}
END

readme_program 2 | awk '
  /^import/ { print "import ./names" }
  /^  groups = / {
    print "  groups = Groups { by_id: [Group { id: 1, name: \"all\", members: names.chosen() }] }"
    is_replaced = 1
  }
  /listing\.fill/ { print "    started = Clock.monotonic()" }
  /Reader\.new/ {
    print "    taken = Clock.monotonic() - started"
    print "    if taken >= 1s { panic(\"a call took {taken}\") }"
    print "    Console.print(\"call {buffer.size} {reply.count} {reply.next?.size_needed else 0}\")"
  }
  !is_replaced { print }
  /^  }/ { is_replaced = 0 }
' > src/main.stet

stet build -o listed
./listed > output
grep '^call ' output > calls
printf 'call 4096 0 1700024\ncall 1700024 1 0\n' | diff - calls
test "$(grep -c '^- ' output)" = 100000
