// The plan: a wall's measurements, and the order in which its panels are mounted.

import unicode
import ./aim { Aim }
import ./sheets
import ./stripes { Pitch }
import ./units { Dpi, RoundedMillimeters, millimeters, ticks_per_dot, ticks_per_millimeter }
import ./wall { Panel, Wall }

type RoundedDots = Decimal(4)
type RoundedLpi = Decimal(4)

// Such as "r1c3", for the third panel in the bottom row.
pub fn panel_name(panel: Panel) -> Text { "r{panel.row + 1}c{panel.column + 1}" }

pub fn describe(wall: Wall) -> Text {
  """
    {measurement_lines(wall).join("\n")}

    Mount the panels in this order. Lengths are in mm, after trimming. Measure each
    position from the wall's bottom left corner, and not from the panel before it.

    {order_table(wall)}
    """
}

fn measurement_lines(wall: Wall) -> List<Text> {
  (width, height, dpi) = (wall.width(), wall.height, wall.dpi)
  (pitch, views) = (wall.stripes.pitch, wall.stripes.views)
  size = "{millimeters(width, dpi)} x {millimeters(height, dpi)} mm"
  var lines: List<Text> = [
    "Picture  {size}, {width} x {height} dots at {dpi} dpi",
    "Lenses   {wall.lenses}, each {dots_text(pitch, 1)} dots wide",
    "Views    {views}, each with {dots_text(pitch, views)} dots per lens",
  ]

  if wall.aim is some(aim) { lines.append(aim_lines(aim, pitch, dpi)) }
  if wall.bleed > 0 {
    lines.push("Bleed    {millimeters(wall.bleed, dpi)} mm past each seam")
  }

  sheet = sheets.size_to_order(wall)
  lines + ["Order    sheets of at least {sheet.width} x {sheet.height} mm, with the ridges upright"]
}

fn aim_lines(aim: Aim, pitch: Pitch, dpi: Dpi) -> List<Text> {
  spot = rounded<RoundedMillimeters>(aim.spot, ticks_per_millimeter(dpi))
  lpi = rounded<RoundedLpi>(aim.eye_to_print() * dpi * pitch.lenses, aim.eye_to_lens() * pitch.dots)
  walk = rounded<RoundedMillimeters>(
    aim.eye_to_lens() * pitch.dots * ticks_per_dot,
    aim.lens_to_print() * pitch.lenses * ticks_per_millimeter(dpi),
  )

  [
    "Visitor  {aim.distance}.00 mm from the wall, {spot} mm from its left edge",
    "Sheet    {lpi} lpi",
    "Walk     {walk} mm shows every view once",
  ]
}

fn rounded<D: Decimal>(numerator: i128, denominator: i128) -> D {
  scaled =
    numerator.mul_div(10.pow(D.places), denominator, :half_up) else panic("no figure is over 10^12")
  D.units(Int(scaled))
}

// One of `shares` equal parts of a lens, as an exact fraction and then roughly.
fn dots_text(pitch: Pitch, shares: Int) -> Text {
  divisor = pitch.dots.gcd(pitch.lenses * shares)
  (numerator, denominator) = (pitch.dots / divisor, pitch.lenses * shares / divisor)
  if denominator == 1 { return "{numerator}" }
  "{numerator}/{denominator} ({rounded<RoundedDots>(numerator, denominator)})"
}

fn order_table(wall: Wall) -> Text {
  var rows: List<List<Text>> = [["step", "panel", "left", "bottom", "width", "height", "lenses"]]
  for step, panel in wall.mounting_order() {
    var cells: List<Text> = ["{step + 1}", panel_name(panel)]
    for dots in [panel.across.start, panel.up.start, panel.across.size(), panel.up.size()] {
      cells.push("{millimeters(dots, wall.dpi)}")
    }

    cells.push("{panel.lenses}")
    rows.push(cells)
  }

  unicode.format_table(rows, [:right, :left, :right, :right, :right, :right, :right])
}
