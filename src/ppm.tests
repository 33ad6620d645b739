const sample = "P6\n# by hand\r\n20 # wide\n\t10\n255\n"

test "comments and white space are skipped, but only one byte before the pixels" {
  expect read_header(sample + "\n #", sample.size + 600)
    == Header { dimensions: Dimensions { width: 20, height: 10 }, pixels_offset: sample.size }
}

test "part of a header is never taken for all of it" {
  for size in 2..sample.size { expect read_header(sample.bytes[..size], 1000) is none }
}

test "each problem is named" {
  expect read_header("", 0) fails :not_ppm
  expect read_header("P3 1 1 255 0 0 0", 16) fails :not_ppm
  expect read_header("P6 1 1 65535 ", 100) fails :not_8_bits
  expect read_header("P6 0 1 255 ", 100) fails :bad_header
  expect read_header("P6 1 -1 255 ", 100) fails :bad_header
  expect read_header("P6 1 1 255x", 100) fails :bad_header
  expect read_header("P6 99999999999999999999 1 255 ", 100) fails :bad_header
  expect read_header("P6 4294967296 4294967296 255 ", 100) fails :cut_short
  expect read_header(sample, sample.size + 599) fails :cut_short
  expect read_header(sample + "abc", sample.size + 601) fails :bytes_to_spare(600, 601)
}

// Returns where the pixels of a 2 x 1 view are taken to start, or none if it's refused.
fn pixels_offset_in(file: [u8]) -> Size? {
  header = read_header(file, file.size) catch _ { return none }
  (header else panic("the whole header is there")).pixels_offset
}

const last_line = "P6 2 1 255"

test "however its last line ends, no part of a header is taken for pixels" (pixels: [u8; 6]) {
  blanks = concat([each("", " ", "\t"), each("", " ", " # note")])
  header = concat([last_line, blanks, each("\n", "\r", "\r\n", "\r\r\n")])
  if pixels_offset_in(concat([header, pixels])) is some(offset) { expect offset == header.size }
}

test "a right header is accepted, whatever its pixels look like" {
  pixels = concat([each("\n", "\r", " ", "#", "a"), "\nbcde"])
  expect pixels_offset_in(concat([last_line, each(" ", "\t", "\r", "\n"), pixels]))
    == last_line.size + 1
}

type SmallSide = Int where 1 <= it <= 4

test "only a file of the right size is accepted" (width: SmallSide, height: SmallSide, fill: u8) {
  header = concat(["P6 {width} {height} 255", each(" ", "\t", "\r", "\n")])
  for size in 0..=8 * width * height {
    expect pixels_offset_in(concat([header, List.filled(size, fill)]))
      == if size == 3 * width * height { header.size } else { none }
  }
}
