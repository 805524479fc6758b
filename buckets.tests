test "the buckets grow once they're half full, and shrink only as the gap closes on them" {
  var buffer = List.filled(1_000_000, u8(0))
  var buckets = Buckets<few_buckets>.new()
  var counts = List<Int>()
  for string_count in 1..=buffer.size / 20 {
    gap = Gap { start: 8 * string_count, end: buffer.size - 12 * string_count }
    before = buckets.count
    if buckets.suit(gap, string_count) { continue }
    expect buckets.refit(edit buffer, gap, string_count) == (buckets.count != before)
    if buckets.count > before { expect string_count == before / 2 + 1 }
    if buckets.count < before { expect gap.end - gap.start < 2 * before * bucket_size }
    if buckets.count != before { counts.push(buckets.count) }
  }

  expect counts == [8192, 32_768, 8192, 2048]
}
