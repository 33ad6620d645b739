// The plan: a wall's measurements, and the order in which its panels are mounted.

import unicode
import ./aim { Aim, ticks_per_millimeter }
import ./sheets
import ./stripes { Pitch }
import ./units { Dots, Dpi, RoundedMillimeters, millimeters }
import ./wall { Panel, Wall }

type RoundedDots = Decimal(4)
type RoundedLpi = Decimal(4)

// Such as "r1c3", for the third panel in the bottom row.
pub fn panel_name(panel: Panel) -> Text { "r{panel.row + 1}c{panel.column + 1}" }

pub fn describe(wall: Wall) -> Text {
  (width, height, dpi) = (wall.width(), wall.height, wall.dpi)
  sheet = sheets.size_to_order(wall)
  aiming = if wall.aim is some(aim) { describe_aim(aim, wall.stripes.pitch, dpi) } else { "" }
  bleed = if wall.bleed > 0 { describe_bleed(wall.bleed, dpi) } else { "" }
  """
    Picture  {millimeters(width, dpi)} x {millimeters(height, dpi)} mm, {width} x {height} dots at {dpi} dpi
    Lenses   {wall.lenses}, each {dots_text(wall.stripes.pitch, 1)} dots wide
    Views    {wall.stripes.views}, each with {dots_text(wall.stripes.pitch, wall.stripes.views)} dots per lens
    {aiming}{bleed}Order    sheets of at least {sheet.width} x {sheet.height} mm, with the ridges upright

    Mount the panels in this order. Lengths are in mm, after trimming. Measure each
    position from the wall's bottom left corner, and not from the panel before it.

    {order_table(wall)}
    """
}

fn describe_aim(aim: Aim, pitch: Pitch, dpi: Dpi) -> Text {
  spot = rounded<RoundedMillimeters>(aim.spot, ticks_per_millimeter(dpi))
  lpi = rounded<RoundedLpi>(aim.eye_to_print() * dpi * pitch.lenses, aim.eye_to_lens() * pitch.dots)

  // An inch is 254/10 mm.
  walk = rounded<RoundedMillimeters>(
    aim.eye_to_lens() * pitch.dots * 254,
    aim.lens_to_print() * pitch.lenses * dpi * 10,
  )
  """
    Visitor  {aim.distance}.00 mm from the wall, {spot} mm from its left edge
    Sheet    {lpi} lpi
    Walk     {walk} mm shows every view once

    """
}

fn describe_bleed(bleed: Dots, dpi: Dpi) -> Text {
  "Bleed    {millimeters(bleed, dpi)} mm past each seam\n"
}

fn rounded<D: Decimal>(numerator: i128, denominator: i128) -> D {
  scaled =
    numerator.mul_div(10.pow(D.places), denominator, :half_up) else panic("no figure is over 10^12")
  D.units(Int(scaled))
}

// One of `shares` equal parts of a lens, as an exact fraction and then roughly.
fn dots_text(pitch: Pitch, shares: Int) -> Text {
  divisor = pitch.dots.gcd(pitch.lenses * shares)
  (numerator, denominator) = (pitch.dots / divisor, pitch.lenses * shares / divisor)
  if denominator == 1 { return "{numerator}" }
  "{numerator}/{denominator} ({rounded<RoundedDots>(numerator, denominator)})"
}

fn order_table(wall: Wall) -> Text {
  var rows: List<List<Text>> = [["step", "panel", "left", "bottom", "width", "height", "lenses"]]
  for step, panel in wall.mounting_order() {
    var cells: List<Text> = ["{step + 1}", panel_name(panel)]
    for dots in [panel.across.start, panel.up.start, panel.across.size(), panel.up.size()] {
      cells.push("{millimeters(dots, wall.dpi)}")
    }

    cells.push("{panel.lenses}")
    rows.push(cells)
  }

  unicode.format_table(rows, [:right, :left, :right, :right, :right, :right, :right])
}
