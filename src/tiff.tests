import ./prints { Print, field }

type Side = Int where 1 <= it <= 20

test "an image reads back" (width: Side, height: Side, dpi: Dpi) {
  bytes = List.filled_by(width * height * 3, at => u8.wrap(at))
  expect Print(Image { width, height, dpi }.header() + bytes) == Print { width, height, dpi, bytes }
}

// Checks that the strips run from the end of the header to the end of the file.
fn check_strips(image: Image) {
  header = image.header()
  (offsets, sizes) = (field(header, 273), field(header, 279))
  strip_rows = field(header, 278)[0]
  expect offsets.size == image.height.ceil_div(strip_rows)
  var end: Int = header.size
  for strip, offset in offsets {
    expect offset == end
    expect sizes[strip] == min(strip_rows, image.height - strip * strip_rows) * image.width * 3
    end += sizes[strip]
  }

  expect end == header.size + image.width * image.height * 3
}

test "each strip has the rows that the header says, whatever the page's shape" {
  check_strips(Image {
    width: each(1, 300, 24_198, 400_000),
    height: each(1, 1166, 2500),
    dpi: 600,
  })
}

test "a file is a BigTIFF once its rows and header pass 4 GiB" {
  // 1,431,655 of these rows would only fit without the header.
  (height, version) = each((1000, 42), (1_431_600, 42), (1_431_655, 43), (2_000_000, 43))
  image = Image { width: 1000, height, dpi: 720 }
  expect image.header()[2] == version
  check_strips(image)
}
