// The size of the lens sheets to order for a wall.

import ./panel_page
import ./units { Dpi }
import ./wall { Wall }

// In whole millimeters.
pub data SheetSize { width: Int, height: Int }

// The whole dots that are left of a length after `dots` of it. An inch is 254/10 mm.
spec fn dots_to_spare(mm: Int, dots: Int, dpi: Dpi) -> Int { (mm * 10 * dpi).floor_div(254) - dots }

// The spare lens lets a sheet slide into step.
pub fn size_to_order(wall: Wall) -> SheetSize {
  // It covers any panel's whole frame, with a lens to spare across.
  claim every panel in wall.mounting_order() {
    frame = panel_page.framed_area(panel, wall.dpi)
    pitch = wall.stripes.pitch
    dots_to_spare(result.width, frame.width, wall.dpi) * pitch.lenses >= pitch.dots
      and dots_to_spare(result.height, frame.height, wall.dpi) >= 0
  }

  frames = wall.mounting_order().map(panel => panel_page.framed_area(panel, wall.dpi))
  widest = frames.map(frame => frame.width).max() else panic("there's a panel")
  tallest = frames.map(frame => frame.height).max() else panic("there's a panel")
  lens = wall.stripes.pitch.dots.ceil_div(wall.stripes.pitch.lenses)
  SheetSize {
    width: units.millimeters_to_cover(widest + lens, wall.dpi),
    height: units.millimeters_to_cover(tallest, wall.dpi),
  }
}
