// The page of strips that's used to measure a lens sheet against a printer.

import ./font
import ./page { Area, Mark, Page }
import ./stripes { Stripes }
import ./tiff { Image }
import ./units { Dpi, Lpi, LpiStep, Millimeters }

pub const instructions = """
  Print strips.tif at its actual size, with the printer and paper that the panels will
  use. Lay the lens sheet on it, with its ridges along the lines, and look with one eye
  from as far away as visitors will stand. Move your head from side to side, and find the
  strip that turns from black to white all at once. Its label is the number for --lpi.
  That's only a first round. Calibrate again around that number, with --length as wide
  as a panel and --step as 3 divided by that length. For 1200 mm panels, that's
  --length 1200 --step 0.0025. Use the second round's label for the wall.
  Round the step to six decimals. Note how far away you stood, for --distance.
  If no strip turns all at once, the best is the one with the fewest dark bands. If the
  best is the first or the last, calibrate again around its label, with the same --length
  and --step, until it's neither.

  """

// A thousand strips make a page ten meters long.
pub type StripCount = Int where 1 <= it <= 1000, "has to be from 1 to 1000"

// The layout, in cells.
const gap = 4
const strip_height = 15
const label_drop = 4

pub table BadStrips | message: Str {
  out_of_range      | "the strips would go outside 0.01 to 10000 lpi: use fewer, or a smaller step"
  too_short         | "the strips would be less than one dot long"
}

pub BadStrips is Shown {
  fn text(self) -> Text { @message }
}

// Returns `count` spacings that rise by `step`, with `middle` halfway along.
pub fn spacings_around(middle: Lpi, step: LpiStep, count: StripCount) -> List<Lpi> {
  List.filled_by(count, index => {
    Lpi.of(middle + step * (index - count / 2)) else fail BadStrips.out_of_range
  })
}

// Whether a dot's center is under the middle half of a lens. It's (dot + 1/2) * lpi / dpi lenses
// along.
spec fn is_under_middle_half(dot: Int, lpi: Lpi, dpi: Dpi) -> Bool {
  lens = 2 * dpi * 1_000_000
  lens <= 4 * ((2 * dot + 1) * lpi.units % lens) < 3 * lens
}

spec fn has_spacing(strip: Mark, lpi: Lpi, dpi: Dpi) -> Bool {
  every dot in 0..strip.area.width { strip.inks(dot) == is_under_middle_half(dot, lpi, dpi) }
}

fn strip_of(area: Area, lpi: Lpi, dpi: Dpi) -> Mark {
  // It's refused exactly when a lens has less than two dots.
  claim fails == (dpi * 1_000_000 < 2 * lpi.units)
  claim if succeeds { result.area == area and has_spacing(result, lpi, dpi) }

  // With two views, a center line covers half of its lens.
  stripes = Stripes(units.pitch_of_lpi(lpi, dpi), 2)
  prove every dot in 0..area.width {
    if dot <= 1 << 54 {
      stripes.is_on_center_line(dot) == is_under_middle_half(dot, lpi, dpi)
    }
  }

  Mark.lines(area, x => stripes.is_on_center_line(x - area.left))
}

fn label_text(lpi: Lpi) -> Text { lpi.text().without_trailing_zeros() }

fn label_beside(strip: Area, lpi: Lpi, dpi: Dpi) -> List<Mark> {
  cell = page.cell_size(dpi)
  page.label(label_text(lpi), gap * cell, strip.top + label_drop * cell, cell)
}

// A strip is followed by the rows of its label.
const marks_per_strip = 1 + font.height

pub fn strips_page(spacings: [Lpi], length: Millimeters, dpi: Dpi) -> Page {
  // Each strip has its exact spacing, and that spacing's label is beside it.
  claim if succeeds { result.marks.size == spacings.size * marks_per_strip }
  claim if succeeds {
    every index, lpi in spacings {
      at = index * marks_per_strip
      has_spacing(result.marks[at], lpi, dpi)
        and result.marks[at + 1..at + marks_per_strip]
          == label_beside(result.marks[at].area, lpi, dpi)
    }
  }

  width = units.whole_dots_in(length, dpi)
  if width == 0 { fail BadStrips.too_short }

  cell = page.cell_size(dpi)
  widest =
    spacings.map(lpi => page.label_width(label_text(lpi), cell)).max() else panic("there's a strip")
  left = widest + 2 * gap * cell

  var marks = List<Mark>(), top = gap * cell
  for lpi in spacings {
    strip = Area { left, top, width, height: strip_height * cell }
    marks.push(strip_of(strip, lpi, dpi))
    marks.append(label_beside(strip, lpi, dpi))
    top += (strip_height + gap) * cell
  }

  Page { image: Image { width: left + width + gap * cell, height: top, dpi }, marks }
}
