// Reads back a TIFF file for the tests. It follows the standard, and shares no code with the
// writer.

fn number_at(file: [u8], at: Int, bytes: Int) -> Int {
  var number = 0
  for byte in reverse file[at..at + bytes] { number = number * 256 + byte }
  number
}

// Returns the size of an offset, and where each entry of the file's only directory is.
fn directory_of(file: [u8]) -> (Int, List<Int>) {
  expect file.starts_with("II")
  (word, count_bytes) = match number_at(file, 2, 2) {
    42 => (4, 2)
    43 => (8, 8)
    else => panic("unknown version")
  }

  expect word == 4 or number_at(file, 4, 4) == word
  directory = number_at(file, word, word)
  (first, count) = (directory + count_bytes, number_at(file, directory, count_bytes))
  expect first + count * (4 + 2 * word) <= file.size
  entries = List.filled_by(count, index => first + index * (4 + 2 * word))
  expect entries.map(entry => number_at(file, entry, 2)).is_sorted()
  expect number_at(file, first + count * (4 + 2 * word), word) == 0
  (word, entries)
}

// Returns the numbers in the field that has this tag.
pub fn field(file: [u8], tag: Int) -> List<Int> {
  (word, entries) = directory_of(file)
  for entry in entries {
    if number_at(file, entry, 2) != tag { continue }
    values = number_at(file, entry + 4, word)
    (bytes, count) = match number_at(file, entry + 2, 2) {
      3 => (2, values)
      4 => (4, values)
      5 => (4, 2 * values)
      16 => (8, values)
      else => panic("unknown type")
    }

    slot = entry + 4 + word
    start = if bytes * count <= word { slot } else { number_at(file, slot, word) }
    expect start + count * bytes <= file.size
    return List.filled_by(count, at => number_at(file, start + at * bytes, bytes))
  }

  panic("the field is missing")
}

pub data Print { width: Int, height: Int, dpi: Int, bytes: List<u8> }

pub fn Print.new(file: [u8]) -> Print {
  // It's uncompressed RGB, with 8 bits for each color.
  expect field(file, 259) == [1] and field(file, 262) == [2]
  expect field(file, 277) == [3] and field(file, 258) == [8, 8, 8]

  var bytes = List<u8>()
  sizes = field(file, 279)
  for strip, offset in field(file, 273) { bytes.extend(file[offset..offset + sizes[strip]]) }

  (width, height, dpi) = (field(file, 256)[0], field(file, 257)[0], field(file, 282)[0])
  expect field(file, 282) == [dpi, 1] and field(file, 283) == [dpi, 1] and field(file, 296) == [2]
  expect bytes.size == width * height * 3 and file.size == field(file, 273)[0] + bytes.size
  Print { width, height, dpi, bytes }
}

pub fn Print.dots(self, y: Int, left: Int, right: Int) -> [u8] {
  require 0 <= left <= right <= @width

  @bytes[(y * @width + left) * 3..(y * @width + right) * 3]
}

// Draws black as '#', white as '.' and any color as 'o', with a Text for each row.
pub fn Print.sketch(self) -> List<Text> {
  List.filled_by(@height, y => {
    var row = ""
    for dot in @dots(y, 0, @width).chunks(3) {
      row.push(match dot {
        [0, 0, 0] => '#'
        [255, 255, 255] => '.'
        else => 'o'
      })
    }

    row
  })
}
