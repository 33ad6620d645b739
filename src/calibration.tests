import ./page { print_of }
import ./stripes { TooManyViews }

test "the spacings are exact, and centered on the one that was given" {
  expect spacings_around(40, 0.01, 5) == [39.98, 39.99, 40, 40.01, 40.02]
  expect spacings_around(40, 0.01, 2) == [39.99, 40]
  expect spacings_around(1, 1, 3) fails BadStrips.out_of_range
}

test "each strip has its own label, and is black under the middle half of each lens" {
  rows = print_of(strips_page([7.3, 12.5, 25], 254, 50)).sketch()
  for strip, tenths in [73, 125, 250] {
    // A dot's center is (x + 1/2) * lpi / dpi lenses along. This takes it in thousandths.
    lines =
      List.filled_by(500, x => if 250 <= (2 * x + 1) * tenths % 1000 < 750 { "#" } else { "." })
    for y in 0..15 { expect rows[4 + 19 * strip + y][32..532] == lines.join("") }
  }

  // The top rows of "7.3", "12.5" and "25".
  expect rows[8][4..28] == "#####.......####........"
  expect rows[27][4..28] == "..#....###........#####."
  expect rows[46][4..28] == ".###..#####............."
}

test "strips that can't be printed are refused" {
  expect strips_page([25, 25.000001], 100, 50) fails TooManyViews { .. }
  expect strips_page([10], 0.5, 50) fails BadStrips.too_short
}

type Millionths = Int where 10_000 <= it <= 10_000_000_000

test "a label reads back as exactly its spacing" (millionths: Millionths) {
  lpi = Lpi.of(units.Exact.units(millionths)) else never
  expect units.Exact.read(label_text(lpi)) == lpi
}

test label_text {
  40        => "40"
  100       => "100"
  0.01      => "0.01"
  40.123456 => "40.123456"
}

test "no strip or label covers another, or leaves the page" (dpi: Dpi) {
  strips = strips_page([0.1, 0.123456, 0.5], 30, dpi)
  areas = strips.marks.map(mark => mark.area)
  for index, area in areas {
    expect 0 <= area.left and area.right() <= strips.image.width
    expect 0 <= area.top and area.bottom() <= strips.image.height
    expect areas[..index].all(
      earlier => earlier.bottom() <= area.top or area.right() <= earlier.left
    )
  }
}

// Returns the label of the strip with the fewest dark bands, and whether it's the first or the
// last.
fn best_strip(sheet: Lpi, around: Lpi, step: LpiStep) -> (Lpi, Bool) {
  labels = spacings_around(around, step, 21)
  best = labels.find_min_by(label => (label.units - sheet.units).abs()) else panic("there are 21")
  (labels[best], best == 0 or best == 20)
}

// How many millionths of an lpi a sheet is from the 40 that it's sold as.
type Offset = Int where -200_000 <= it <= 200_000
type PanelWidth = Int where 150 <= it <= 100_000

test "whoever follows the instructions is within a tenth of a lens across a panel" (
  offset: Offset,
  mm: PanelWidth,
) {
  sheet = Lpi.of(units.Exact.units(40_000_000 + offset)) else never
  step = LpiStep.of(units.Exact.units((3_000_000 + mm / 2) / mm)) else never
  is_told_to_go_on = instructions.contains("best is the first or the last, calibrate again")

  var label = best_strip(sheet, 40, 0.02).0
  loop {
    (best, is_at_an_end) = best_strip(sheet, label, step)
    label = best
    if not (is_at_an_end and is_told_to_go_on) { break }
  }

  // The panel is mm / 25.4 inches wide, and the label is out by this many millionths in each.
  expect (label.units - sheet.units).abs() * mm <= 2_540_000
}
