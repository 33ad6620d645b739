// The start of an uncompressed RGB TIFF file. The rows of dots follow it, from the top down.
//
//   signature   the byte order, the version, and where the directory is
//   directory   a count of fields, the fields in order of their tags, and a 0
//   overflow    the values that are too long to fit in their fields
//
// A large panel is over 4 GiB, and is written as a BigTIFF, whose offsets have 8 bytes and not 4.

import ./units { Dpi }

pub const bytes_per_dot = 3

// Readers load a whole strip of rows at a time, so strips are kept near this size.
const strip_bytes = 1 << 20

// A rational is two numbers, so `numbers` of them make one value.
table Kind | code: Int | bytes: Int | numbers: Int {
  short    | 3         | 2          | 1
  long     | 4         | 4          | 1
  rational | 5         | 4          | 2
  long8    | 16        | 8          | 1
}

table Version | offset: Kind | count: Kind | signature: [u8] {
  classic     | :long        | :short      | ['I', 'I', 42, 0]
  big         | :long8       | :long8      | ['I', 'I', 43, 0, 8, 0, 0, 0]
}

type Field { tag: Int, kind: Kind, numbers: List<Int> }

fn Field.new(tag: Int, kind: Kind, numbers: [Int]) -> Field { Field { tag, kind, numbers } }

pub data Image { width: Int, height: Int, dpi: Dpi } where width > 0, height > 0

pub fn Image.row_bytes(self) -> Int { @width * bytes_per_dot }

pub fn Image.header(self) -> List<u8> {
  // The header holds the offsets of what follows it, so it's encoded once just to measure it.
  big_size = encode(:big, @fields(:big, 0)).size
  if big_size + @height * @row_bytes() > u32.max_value() {
    return encode(:big, @fields(:big, big_size))
  }

  classic_size = encode(:classic, @fields(:classic, 0)).size
  encode(:classic, @fields(:classic, classic_size))
}

fn Image.fields(self, version: Version, first_row_offset: Int) -> List<Field> {
  row_bytes = @row_bytes()
  strip_rows = min(strip_bytes.ceil_div(row_bytes), @height)
  tops = List.filled_by(@height.ceil_div(strip_rows), strip => strip * strip_rows)
  offsets = tops.map(top => first_row_offset + top * row_bytes)
  sizes = tops.map(top => min(strip_rows, @height - top) * row_bytes)
  [
    Field(256, :long, [@width]),          // ImageWidth
    Field(257, :long, [@height]),         // ImageLength
    Field(258, :short, [8, 8, 8]),        // BitsPerSample
    Field(259, :short, [1]),              // Compression: none
    Field(262, :short, [2]),              // PhotometricInterpretation: RGB
    Field(273, version.offset, offsets),  // StripOffsets
    Field(277, :short, [3]),              // SamplesPerPixel
    Field(278, :long, [strip_rows]),      // RowsPerStrip
    Field(279, version.offset, sizes),    // StripByteCounts
    Field(282, :rational, [@dpi, 1]),     // XResolution
    Field(283, :rational, [@dpi, 1]),     // YResolution
    Field(296, :short, [2]),              // ResolutionUnit: inches
  ]
}

fn encode(version: Version, fields: [Field]) -> List<u8> {
  word = version.offset
  var output = copy version.signature
  put(edit output, word, output.size + word.bytes)
  put(edit output, version.count, fields.size)

  overflow_offset = output.size + fields.size * (4 + 2 * word.bytes) + word.bytes
  var overflow = List<u8>()
  for field in fields {
    put(edit output, :short, field.tag)
    put(edit output, :short, field.kind.code)
    put(edit output, word, field.numbers.size / field.kind.numbers)

    var value = List<u8>()
    for number in field.numbers { put(edit value, field.kind, number) }
    if value.size <= word.bytes {
      value.grow_to(word.bytes, 0)
      output.append(value)
    } else {
      put(edit output, word, overflow_offset + overflow.size)
      overflow.append(value)
    }
  }

  put(edit output, word, 0)
  output + overflow
}

fn put(edit output: List<u8>, kind: Kind, number: Int) {
  match kind {
    :short => output.put_le16(u16(number))
    :long | :rational => output.put_le32(u32(number))
    :long8 => output.put_le64(u64(number))
  }
}
