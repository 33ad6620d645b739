import random

// Checks a pattern against the plain version, which fetches one byte at a time.
fn check_against_plain(sources: [Int], seed: u64) {
  pattern = Pattern(sources.size, at => sources[at])
  var rng = random.new(seed)
  source = List.filled_by(pattern.source_size, _ => u8(rng.below(256)))
  var output = List.filled(pattern.output_size, u8(0xee))
  pattern.apply(source, edit output)
  expect output[..sources.size] == sources.map(at => source[at])
}

test "a pattern fetches any bytes in any order" (sources: List<u8>, seed: u64) {
  check_against_plain(sources.map(at => Int(at)), seed)
}

test "sizes around a block's edge, and strides around a window's" {
  size = each(0, 1, 31, 32, 33, 127, 128, 129, 400)
  stride = each(0, 1, 15, 16, 17)
  sources = List.filled_by(size, at => at * stride)
  check_against_plain(sources, 1)
  check_against_plain(sources.reversed(), 2)
}

test "a block takes one step for each view, and masks are shared" {
  // Eight rows of 1,000 bytes, dealt out a byte at a time.
  pattern = Pattern(10 * block_bytes, at => at % 8 * 1000 + at / 8)
  expect pattern.steps_per_block == List.filled(10, u16(8))
  expect pattern.masks.size == 8
}

test "sources may be further apart than one step can skip" {
  far = 2 * max_skip + 12
  pattern = Pattern(2, at => [far, 5][at])
  expect pattern.steps.map(step => Int(step.skip)) == [5, max_skip, max_skip, 7]
  expect pattern.steps.map(step => pattern.masks[step.mask].find(0)) == [1, none, none, 0]
  expect pattern.steps_per_block == [4] and pattern.source_size == far + window_bytes
}
