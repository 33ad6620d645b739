const sample = "P6\n# by hand\r\n20 # wide\n\t10\n255\n"

test "comments and white space are skipped, but only one byte before the pixels" {
  expect read_header(sample + "\n #", sample.size + 600)
    == Header { dimensions: Dimensions { width: 20, height: 10 }, pixels_offset: sample.size }
}

test "part of a header is never taken for all of it" {
  for size in 2..sample.size { expect read_header(sample.bytes[..size], 1000) is none }
}

test "each problem is named" {
  expect read_header("", 0) fails :not_ppm
  expect read_header("P3 1 1 255 0 0 0", 16) fails :not_ppm
  expect read_header("P6 1 1 65535 ", 100) fails :not_8_bits
  expect read_header("P6 0 1 255 ", 100) fails :bad_header
  expect read_header("P6 1 -1 255 ", 100) fails :bad_header
  expect read_header("P6 1 1 255x", 100) fails :bad_header
  expect read_header("P6 99999999999999999999 1 255 ", 100) fails :bad_header
  expect read_header("P6 4294967296 4294967296 255 ", 100) fails :cut_short
  expect read_header(sample, sample.size + 599) fails :cut_short
}
