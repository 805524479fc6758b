test "the hash depends on each byte, on the size and on the seed" {
  var hashes = Set<u64>()
  for seed in 0..2 {
    hasher = Hasher.new(u64(seed))
    for size in 0..70 {
      var bytes = List.filled(size, u8(0))
      expect hashes.add(hasher.hash(bytes))
      for at in 0..size {
        bytes[at] = 1
        expect hashes.add(hasher.hash(bytes))
        bytes[at] = 0
      }
    }
  }
}

test "numbered names spread evenly over the buckets" {
  (prefix, suffix) = each(("", ""), ("user", ""), ("/home/", "/a/long/path/in/common"))
  var counts = [0; 1024]
  for i in 0..4096 {
    counts[Int(Hasher.new(0).hash("{prefix}{i}{suffix}") >> 32) % 1024] += 1
  }

  // Chance alone would put about 12 in the fullest.
  expect counts.all(count => count <= 16)
}
