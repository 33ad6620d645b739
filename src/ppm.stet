// The header of a binary PPM file: "P6", the width, the height and the largest level, with white
// space or comments between them. After one more byte of white space come the rows of RGB pixels.

must not panic

pub const bytes_per_pixel = 3

pub type Side = Size where it >= 1
pub data Dimensions { width: Side, height: Side }
pub data Header { dimensions: Dimensions, pixels_offset: Size }

// Where a pixel is in the file.
pub spec fn Header.offset_of(self, row: Int, column: Int) -> Int {
  @pixels_offset + (row * @dimensions.width + column) * 3
}

pub spec fn Header.end_of_pixels(self) -> Int {
  @pixels_offset + @dimensions.width * @dimensions.height * 3
}

pub type Problem =
  | not_ppm
  | bad_header
  | not_8_bits
  | long_line_end
  | cut_short
  | bytes_to_spare(wanted: Int, found: Int)

pub fn Problem.message(self) -> Text {
  match self {
    :not_ppm => "it isn't a binary PPM (P6) picture"
    :bad_header => "its header is damaged"
    :not_8_bits => "its colors don't have 8 bits each"
    :long_line_end =>
      "its header has to end in one LF straight after the 255, and not in CR LF or blanks"
    :cut_short => "it's cut short"
    :bytes_to_spare(wanted, found) =>
      "it has bytes to spare: its header calls for {wanted} bytes of pixels, and it has {found}"
  }
}

const digits = ascii_set("0123456789")
const line_ends = ascii_set("\r\n")

// `start` is the first bytes of a file. Returns none if it takes more of them to tell.
pub fn read_header(start: [u8], file_size: Size) -> Header? fails Problem {
  // A header is only accepted if the file ends exactly where its pixels do.
  claim if succeeds and result is some(header) { header.end_of_pixels() == file_size }

  if not start.starts_with("P6") { fail :not_ppm }
  var at: Size = 2
  width = try read_number(start, edit at)
  height = try read_number(start, edit at)
  largest_level = try read_number(start, edit at)
  if largest_level != 255 { fail :not_8_bits }
  if not (try start.get(at)).is_space() { fail :bad_header }

  pixels_offset = at + 1
  found = file_size - pixels_offset
  if found / bytes_per_pixel / width < height { fail :cut_short }

  // The file can't show which bytes are the spare ones, so none can be skipped.
  wanted = width * height * bytes_per_pixel
  if found > wanted {
    // If the header's last line seems to go on, that's the likely cause.
    next = try start.get(pixels_offset)
    if start[at] != '\n' and (next.is_space() or next == '#') { fail :long_line_end }
    fail :bytes_to_spare(wanted, found)
  }

  Header { dimensions: Dimensions { width, height }, pixels_offset }
}

fn read_number(bytes: [u8], edit at: Size) -> Side? fails Problem {
  loop {
    byte = try bytes.get(at)
    if byte == '#' {
      at += try bytes[at..].find_in(line_ends)
    } else if byte.is_space() {
      at += 1
    } else {
      break
    }
  }

  end = bytes.skip(at, digits)
  if end == bytes.size { return none }
  number = bytes[at..end].parse_digits(10) else fail :bad_header
  at = end
  side = Side.of(number) else fail :bad_header
  side
}
