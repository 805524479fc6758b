// A seeded hash for short strings, which folds 16 bytes at a time with a wide multiplication.

const golden_ratio: u64 = 0x9e37_79b9_7f4a_7c15
const root_of_three: u64 = 0xbb67_ae85_84ca_a73b

// Both factors of each product are keyed, so that a string can't choose one without the seed.
internal type Hasher { left_key: u64, right_key: u64 }

internal fn Hasher.new(seed: u64) -> Hasher {
  Hasher { left_key: seed ^ golden_ratio, right_key: fold(seed ^ root_of_three, golden_ratio) }
}

internal inline fn Hasher.hash(self, bytes: [u8]) -> u64 {
  claim never panics

  size = bytes.size
  var state = @right_key, left = u64(0), right = u64(0)
  if size >= 8 {
    for at in 0..size - 16 by 16 {
      state = combine(bytes.load_le64(at) ^ @left_key, bytes.load_le64(at + 8) ^ state)
    }

    left = bytes.load_le64(max(size - 16, 0))
    right = bytes.load_le64(size - 8)
  } else if size >= 4 {
    left = bytes.load_le32(0)
    right = bytes.load_le32(size - 4)
  } else {
    left = bytes.load_le64_padded()
  }

  fold(combine(left ^ @left_key, right ^ state) ^ u64(size), golden_ratio)
}

// A factor of 0 or of all ones hides the other one from `fold`, so both are added back. The
// rotation keeps them clear of the product's own bits when one factor is small.
fn combine(a: u64, b: u64) -> u64 { fold(a, b) +% (a +% b).rotate_left(23) }

fn fold(a: u64, b: u64) -> u64 { a.mul_high(b) ^ (a *% b) }
