// mounting.txt, which the installers work from: the plan, the views and the instructions.

import ./aim { Aim, Distance }
import ./panel_page
import ./plan
import ./units { Dots, Dpi, millimeters }
import ./wall { Wall }

pub const file_name = "mounting.txt"

// `view_names` are as they were typed. Each part ends its last line, so a blank one divides them.
pub fn text(wall: Wall, view_names: [Text]) -> Text {
  parts = [
    plan.describe(wall),
    list_views(view_names),
    instructions(wall.dpi, wall.aim, wall.bleed),
  ]
  parts.join("\n")
}

fn list_views(names: [Text]) -> Text {
  var list =
    "The views, as a visitor sees them from left to right. Check this order before printing.\n"
  for index, name in names { list.add("view {index + 1}: {quoted(name)}\n") }
  list
}

// Quotes a name as a file's error does. It goes a character at a time, because `quoted_line` drops
// the end of a long path, and that's the part that tells one view from another.
fn quoted(name: Str) -> Text {
  var escaped = ""
  for char in name.chars { escaped.add("{quoted_line("{char}")}".trim_chars("\"")) }
  "\"{escaped}\""
}

const bleed_warning =
  "   The margin starts where the bleed ends, so find the cuts by the crop marks alone."

pub fn instructions(dpi: Dpi, aim: Aim?, bleed: Dots) -> Text {
  """
    {printing_instruction(dpi, bleed)}
    {bonding_instruction(aim?.bench)}
    3. Copy the label to the back. It has the panel's name and step, and its arrow points up.
    4. Trim along the inner edges of the crop marks, and mount the panels with no gaps.

    """
}

fn printing_instruction(dpi: Dpi, bleed: Dots) -> Text {
  margin = panel_page.margin(dpi)
  var lines: List<Text> = [
    "1. Print each panel at its actual size, with no scaling or smoothing. Its picture has",
    "   a margin of {millimeters(margin, dpi)} mm ({margin} dots), where the marks are.",
  ]

  if bleed > 0 { lines.push(bleed_warning) }
  lines.join("\n")
}

fn bonding_instruction(bench: Distance?) -> Text {
  if bench is some(mm) {
    """
      2. Lay the lens sheet over the picture and its frame of lines. With one eye {mm} mm
         straight in front of the picture's middle, turn and slide the sheet until the
         whole frame looks black, and then bond it.
      """
  } else {
    """
      2. Lay the lens sheet over the picture and its frame of lines. Turn and slide it until
         the whole frame looks black from straight ahead, and then bond it.
      """
  }
}
