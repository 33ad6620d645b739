// The page that a panel is printed on. Two of its areas have names:
//
//   woven   the panel's part of the wall's picture, and any bleed
//   trim    the part of that which is between the cuts
//
// Around the woven area is a margin. Going outward, it has a frame of alignment lines, and then the
// crop marks and a label.

import ./page { Area, Mark, Page }
import ./tiff { Image }
import ./units { Dpi }
import ./wall { Panel, Wall }

// Distances from the woven area, in cells.
const frame_start = 1
const frame_end = 13
const crop_mark_start = 15
const label_top = 23
const margin_cells = 24

// The distance from the crop mark on the label's left.
const label_indent = 3

pub fn margin(dpi: Dpi) -> Size { margin_cells * page.cell_size(dpi) }

pub fn woven_area(panel: Panel, dpi: Dpi) -> Area {
  (width, height) = (panel.printed_across.size(), panel.printed_up.size())
  Area { left: margin(dpi), top: margin(dpi), width, height }
}

pub fn trim_area(panel: Panel, dpi: Dpi) -> Area {
  Area {
    left: margin(dpi) + panel.across.start - panel.printed_across.start,
    top: margin(dpi) + panel.printed_up.end - panel.up.end,
    width: panel.across.size(),
    height: panel.up.size(),
  }
}

// All that's inside the frame's outer edge. A lens sheet has to cover it to be aligned.
pub fn framed_area(panel: Panel, dpi: Dpi) -> Area {
  woven_area(panel, dpi).grown(frame_end * page.cell_size(dpi))
}

// A page's marks, sorted by what they're for.
pub data Layout {
  image: Image,
  woven: Area,
  trim: Area,
  frame: List<Mark>,
  crop_marks: List<Mark>,
  label: List<Mark>,
}

pub fn Layout.page(take self) -> Page {
  claim result.image == old @image and result.marks == old @frame + old @crop_marks + old @label

  Page { image: @image, marks: @frame + @crop_marks + @label }
}

// `step` is the panel's place in the mounting order, counted from 0.
pub fn lay_out(wall: Wall, panel: Panel, step: Int) -> Layout {
  // Every panel of a wall is within these, which leave room for the frame's positions.
  require 0 <= panel.printed_across.start <= panel.printed_across.end <= 1 << 53
  require wall.aim is none or panel.printed_across.end <= 1 << 30
  claim result.woven == woven_area(panel, wall.dpi) and result.trim == trim_area(panel, wall.dpi)

  // Everything is on the page, and no mark is on the woven area.
  claim result.page().contains(result.woven) and result.image.dpi == wall.dpi
  claim every mark in result.page().marks {
    result.page().contains(mark.area) and not mark.area.overlaps(result.woven)
  }

  // The frame's lines are in step with the lenses of the whole wall.
  claim result.frame.size == 4
  claim every side in result.frame { spans(side.area, result.woven) }
  claim every side in result.frame { side.area.is_within(framed_area(panel, wall.dpi)) }
  claim every side in result.frame {
    every x in 0..side.area.width {
      dot = panel.across.start + side.area.left + x - result.trim.left
      side.inks(x)
        == if wall.aim is some(aim) {
          aim.has_line_at(wall.stripes, panel.across.start, panel.across.end, dot)
        } else {
          wall.stripes.is_centered(dot, wall.stripes.pitch.lens_over(dot))
        }
    }
  }

  // Each crop mark is along a cut, and each cut has one.
  claim result.crop_marks.size == 8
  claim every mark in result.crop_marks { is_along_a_cut(mark.area, result.trim) }
  claim every cut: Cut {
    any mark in result.crop_marks { is_along(mark.area, cut, result.trim) }
  }

  cell = page.cell_size(wall.dpi)
  (woven, trim) = (woven_area(panel, wall.dpi), trim_area(panel, wall.dpi))

  // One of the frame's lines is seen through the center of each lens, so when a sheet is square on
  // the print and in step with it, the whole frame looks black.
  aimed_lines = wall.aim.map(aim => aim.lines(wall.stripes, panel.across.start, panel.across.end))
  frame = frame_areas(woven, cell).map(area => Mark.lines(area, x => {
    dot = panel.across.start + x - trim.left
    if aimed_lines is some(lines) { lines.has(dot) } else { wall.stripes.is_on_center_line(dot) }
  }))

  crop_marks = crop_mark_areas(woven, trim, cell).map(area => Mark.solid(area))

  // If a label is too long to go between the top crop marks, it goes after them.
  text = "^ R{panel.row + 1}C{panel.column + 1}  {step + 1}/{wall.grid.columns * wall.grid.rows}"
  label_room = label_indent * cell + page.label_width(text, cell)
  label_start = if label_room <= trim.width { trim.left } else { trim.right() }
  label = page.label(text, label_start + label_indent * cell, woven.top - label_top * cell, cell)

  image = Image {
    width: max(woven.right() + margin(wall.dpi), label_start + label_room),
    height: woven.bottom() + margin(wall.dpi),
    dpi: wall.dpi,
  }

  Layout { image, woven, trim, frame, crop_marks, label }
}

// Whether an area is off the woven one but within its margin.
spec fn is_in_margin(area: Area, woven: Area, cell: Int) -> Bool {
  (left, top, room) = (area.left - woven.left, area.top - woven.top, margin_cells * cell)
  not area.overlaps(woven)
    and -room <= left <= woven.width + room - area.width
    and -room <= top <= woven.height + room - area.height
}

// Whether an area isn't empty, and runs the whole length of one of the woven area's sides.
spec fn spans(area: Area, woven: Area) -> Bool {
  is_across = area.left < woven.left and woven.left + woven.width < area.left + area.width
  is_down = area.top < woven.top and woven.top + woven.height < area.top + area.height
  area.width > 0 and area.height > 0 and (is_across or is_down)
}

fn frame_areas(woven: Area, cell: Int) -> [Area; 4] {
  require cell >= 1
  claim every area in result { is_in_margin(area, woven, cell) and spans(area, woven) }

  (inner, outer) = (woven.grown(frame_start * cell), woven.grown(frame_end * cell))
  thickness = inner.left - outer.left
  [
    Area { ..outer, height: thickness },
    Area { ..outer, top: inner.bottom(), height: thickness },
    Area { ..outer, width: thickness },
    Area { ..outer, left: inner.right(), width: thickness },
  ]
}

type Cut = left | right | top | bottom

spec fn is_along(area: Area, cut: Cut, trim: Area) -> Bool {
  area.width > 0 and area.height > 0 and match cut {
    :left => area.left + area.width == trim.left
    :right => area.left == trim.left + trim.width
    :top => area.top + area.height == trim.top
    :bottom => area.top == trim.top + trim.height
  }
}

spec fn is_along_a_cut(area: Area, trim: Area) -> Bool {
  any cut: Cut { is_along(area, cut, trim) }
}

// Each crop mark lies just outside the line of a cut, so that its inner edge is that line.
fn crop_mark_areas(woven: Area, trim: Area, cell: Int) -> List<Area> {
  require cell >= 1
  require woven.left <= trim.left, trim.right() <= woven.right()
  require woven.top <= trim.top, trim.bottom() <= woven.bottom()
  claim every area in result { is_in_margin(area, woven, cell) }
  claim result.size == 8 and every area in result { is_along_a_cut(area, trim) }
  claim every cut: Cut {
    any area in result { is_along(area, cut, trim) }
  }

  (inner, outer) = (woven.grown(crop_mark_start * cell), woven.grown(margin_cells * cell))
  (length, thickness) = (inner.left - outer.left, cell.ceil_div(3))

  var areas = List<Area>()
  for left in [trim.left - thickness, trim.right()] {
    for top in [outer.top, inner.bottom()] {
      areas.push(Area { left, top, width: thickness, height: length })
    }
  }

  for top in [trim.top - thickness, trim.bottom()] {
    for left in [outer.left, inner.right()] {
      areas.push(Area { left, top, width: length, height: thickness })
    }
  }

  areas
}
