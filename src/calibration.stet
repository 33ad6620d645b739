// The page of strips that's used to measure a lens sheet against a printer.

import ./page { Area, Mark, Page }
import ./stripes { Stripes }
import ./tiff { Image }
import ./units { Dpi, Lpi, LpiStep, Millimeters }

pub const instructions = """
  Print strips.tif at its actual size, with the printer and paper that the panels will
  use. Lay the lens sheet on it, with its ridges along the lines, and look with one eye
  from as far away as visitors will stand. Move your head from side to side, and find the
  strip that turns from black to white all at once. Its label is the number for --lpi.
  To narrow it down, calibrate again around that number with a smaller --step.

  """

// A thousand strips make a page ten meters long.
pub type StripCount = Int where 1 <= it <= 1000, "has to be from 1 to 1000"

// The layout, in cells.
const gap = 4
const strip_height = 15
const label_drop = 4

pub table BadStrips | message: Str {
  out_of_range      | "the strips would go outside 0.01 to 10000 lpi: use fewer, or a smaller step"
  too_short         | "the strips would be less than one dot long"
}

pub BadStrips is Shown {
  fn text(self) -> Text { @message }
}

// Returns `count` spacings that rise by `step`, with `middle` halfway along.
pub fn spacings_around(middle: Lpi, step: LpiStep, count: StripCount) -> List<Lpi> {
  List.filled_by(count, index => {
    Lpi.of(middle + step * (index - count / 2)) else fail BadStrips.out_of_range
  })
}

pub fn strips_page(spacings: [Lpi], length: Millimeters, dpi: Dpi) -> Page {
  width = units.whole_dots_in(length, dpi)
  if width == 0 { fail BadStrips.too_short }

  cell = page.cell_size(dpi)
  labels = spacings.map(lpi => lpi.text().without_trailing_zeros())
  widest = labels.map(text => page.label_width(text, cell)).max() else panic("there's a strip")
  left = widest + 2 * gap * cell

  var marks = List<Mark>(), top = gap * cell
  for index, lpi in spacings {
    // With two views, a center line covers half of its lens.
    stripes = Stripes(units.pitch_of_lpi(lpi, dpi), 2)
    strip = Area { left, top, width, height: strip_height * cell }
    marks.push(Mark.lines(strip, x => stripes.is_on_center_line(x - left)))
    marks.append(page.label(labels[index], gap * cell, top + label_drop * cell, cell))
    top += (strip_height + gap) * cell
  }

  Page { image: Image { width: left + width + gap * cell, height: top, dpi }, marks }
}
