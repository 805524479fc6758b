test "the hash depends on each byte, on the size and on the seed" {
  var hashes = Set<u64>()
  for seed in 0..2 {
    hasher = Hasher.new(u64(seed))
    for size in 0..70 {
      var bytes = List.filled(size, u8(0))
      expect hashes.add(hasher.hash(bytes))
      for at in 0..size {
        bytes[at] = 1
        expect hashes.add(hasher.hash(bytes))
        bytes[at] = 0
      }
    }
  }
}

test "numbered names spread evenly over the buckets" {
  (prefix, suffix) = each(("", ""), ("user", ""), ("/home/", "/a/long/path/in/common"))
  var counts = [0; 1024]
  for i in 0..4096 {
    counts[Int(Hasher.new(0).hash("{prefix}{i}{suffix}") >> 32) % 1024] += 1
  }

  // Chance alone would put about 12 in the fullest.
  expect counts.all(count => count <= 16)
}

// These are 2^64 times the fractions of the golden ratio and the root of 3, which people often use
// when they want an arbitrary number.
test "well-known constants are as good as other seeds" {
  hasher = Hasher.new(each(0x9e37_79b9_7f4a_7c15, 0xbb67_ae85_84ca_a73b))
  var hashes = Set<u64>()
  for i in 0..1000 {
    // This is an IPv4 address in IPv6 form, so it starts with ten zeros.
    var address = [u8(0); 16]
    address[10..12].fill(0xff)
    address[12..].copy_from(u32(0x0a00_0000 + i).be_bytes())
    expect hashes.add(hasher.hash(address))
    expect hashes.add(hasher.hash("{i}"))
  }
}

// Each key is 0 for one of these seeds. The fillers are the words that cancel a key, or all but do.
test "each byte reaches the hash, whatever the seed and the bytes around it" (noise: u64) {
  hasher = Hasher.new(each(0, golden_ratio, root_of_three) ^ each(0, noise))
  filler = each(0, hasher.left_key, hasher.right_key) ^ each(0, 1, u64.max_value())
  for size in [3, 7, 8, 16, 24, 48] {
    var bytes = List.filled_by(size, at => filler.le_bytes()[at % 8])
    hash = hasher.hash(bytes)
    for at in 0..size {
      bytes[at] ^= 2
      expect hasher.hash(bytes) != hash
      bytes[at] ^= 2
    }
  }
}
