// The page that the installers work from: the job's measurements, and the order of its panels and
// views.

import unicode
import ./aim { Aim, Distance, ticks_per_millimeter }
import ./panel_page
import ./stripes { Pitch }
import ./units { Dots, Dpi, RoundedMillimeters, millimeters }
import ./wall { Panel, Wall }

type RoundedDots = Decimal(4)
type RoundedLpi = Decimal(4)

// Such as "r1c3", for the third panel in the bottom row.
pub fn panel_name(panel: Panel) -> Text { "r{panel.row + 1}c{panel.column + 1}" }

pub fn describe(wall: Wall) -> Text {
  (width, height, dpi) = (wall.width(), wall.height, wall.dpi)
  sheet = sheet_size(wall)
  aiming = if wall.aim is some(aim) { describe_aim(aim, wall.stripes.pitch, dpi) } else { "" }
  bleed = if wall.bleed > 0 { describe_bleed(wall.bleed, dpi) } else { "" }
  """
    Picture  {millimeters(width, dpi)} x {millimeters(height, dpi)} mm, {width} x {height} dots at {dpi} dpi
    Lenses   {wall.lenses}, each {dots_text(wall.stripes.pitch, 1)} dots wide
    Views    {wall.stripes.views}, each with {dots_text(wall.stripes.pitch, wall.stripes.views)} dots per lens
    {aiming}{bleed}Order    sheets of at least {sheet.width} x {sheet.height} mm, with the ridges upright

    Mount the panels in this order. Lengths are in mm, after trimming. Measure each
    position from the wall's bottom left corner, and not from the panel before it.

    {order_table(wall)}
    """
}

fn describe_aim(aim: Aim, pitch: Pitch, dpi: Dpi) -> Text {
  spot = rounded<RoundedMillimeters>(aim.spot, ticks_per_millimeter(dpi))
  lpi = rounded<RoundedLpi>(aim.eye_to_print() * dpi * pitch.lenses, aim.eye_to_lens() * pitch.dots)

  // An inch is 254/10 mm.
  walk = rounded<RoundedMillimeters>(
    aim.eye_to_lens() * pitch.dots * 254,
    aim.lens_to_print() * pitch.lenses * dpi * 10,
  )
  """
    Visitor  {aim.distance}.00 mm from the wall, {spot} mm from its left edge
    Sheet    {lpi} lpi
    Walk     {walk} mm shows every view once

    """
}

fn describe_bleed(bleed: Dots, dpi: Dpi) -> Text {
  "Bleed    {millimeters(bleed, dpi)} mm past each seam\n"
}

// In whole millimeters.
data SheetSize { width: Int, height: Int }

// The whole dots that are left of a length after `dots` of it. An inch is 254/10 mm.
spec fn dots_to_spare(mm: Int, dots: Int, dpi: Dpi) -> Int { (mm * 10 * dpi).floor_div(254) - dots }

// The spare lens lets a sheet slide into step.
fn sheet_size(wall: Wall) -> SheetSize {
  // It covers any panel's whole frame, with a lens to spare across.
  claim every panel in wall.mounting_order() {
    frame = panel_page.framed_area(panel, wall.dpi)
    pitch = wall.stripes.pitch
    dots_to_spare(result.width, frame.width, wall.dpi) * pitch.lenses >= pitch.dots
      and dots_to_spare(result.height, frame.height, wall.dpi) >= 0
  }

  frames = wall.mounting_order().map(panel => panel_page.framed_area(panel, wall.dpi))
  widest = frames.map(frame => frame.width).max() else panic("there's a panel")
  tallest = frames.map(frame => frame.height).max() else panic("there's a panel")
  lens = wall.stripes.pitch.dots.ceil_div(wall.stripes.pitch.lenses)
  SheetSize {
    width: units.millimeters_to_cover(widest + lens, wall.dpi),
    height: units.millimeters_to_cover(tallest, wall.dpi),
  }
}

fn rounded<D: Decimal>(numerator: i128, denominator: i128) -> D {
  scaled =
    numerator.mul_div(10.pow(D.places), denominator, :half_up) else panic("no figure is over 10^12")
  D.units(Int(scaled))
}

pub fn list_views(names: [Text]) -> Text {
  var list =
    "The views, as a visitor sees them from left to right. Check this order before printing.\n"
  for index, name in names { list.add("view {index + 1}: {quoted(name)}\n") }
  list
}

// Quotes a name as a file's error does. It goes a character at a time, because `quoted_line` drops
// the end of a long path, and that's the part that tells one view from another.
fn quoted(name: Str) -> Text {
  var escaped = ""
  for char in name.chars { escaped.add("{quoted_line("{char}")}".trim_chars("\"")) }
  "\"{escaped}\""
}

const bleed_warning =
  "The margin starts where the bleed ends, so find the cuts by the crop marks alone."

pub fn instructions(dpi: Dpi, aim: Aim?, bleed: Dots) -> Text {
  margin = panel_page.margin(dpi)
  warning = if bleed > 0 { "\n   {bleed_warning}" } else { "" }
  """
    1. Print each panel at its actual size, with no scaling or smoothing. Its picture has
       a margin of {millimeters(margin, dpi)} mm ({margin} dots), where the marks are.{warning}
    {bonding_instruction(aim?.bench)}
    3. Copy the label to the back. It has the panel's name and step, and its arrow points up.
    4. Trim along the inner edges of the crop marks, and mount the panels with no gaps.

    """
}

fn bonding_instruction(bench: Distance?) -> Text {
  if bench is some(mm) {
    """
      2. Lay the lens sheet over the picture and its frame of lines. With one eye {mm} mm
         straight in front of the picture's middle, turn and slide the sheet until the
         whole frame looks black, and then bond it.
      """
  } else {
    """
      2. Lay the lens sheet over the picture and its frame of lines. Turn and slide it until
         the whole frame looks black from straight ahead, and then bond it.
      """
  }
}

// One of `shares` equal parts of a lens, as an exact fraction and then roughly.
fn dots_text(pitch: Pitch, shares: Int) -> Text {
  divisor = pitch.dots.gcd(pitch.lenses * shares)
  (numerator, denominator) = (pitch.dots / divisor, pitch.lenses * shares / divisor)
  if denominator == 1 { return "{numerator}" }
  "{numerator}/{denominator} ({rounded<RoundedDots>(numerator, denominator)})"
}

fn order_table(wall: Wall) -> Text {
  var rows: List<List<Text>> = [["step", "panel", "left", "bottom", "width", "height", "lenses"]]
  for step, panel in wall.mounting_order() {
    var cells: List<Text> = ["{step + 1}", panel_name(panel)]
    for dots in [panel.across.start, panel.up.start, panel.across.size(), panel.up.size()] {
      cells.push("{millimeters(dots, wall.dpi)}")
    }

    cells.push("{panel.lenses}")
    rows.push(cells)
  }

  unicode.format_table(rows, [:right, :left, :right, :right, :right, :right, :right])
}
