// The page that a panel is printed on: its picture, in a margin that's trimmed off. Going out from
// the picture, the margin has a frame of alignment lines, and then the crop marks and a label.
//
// The picture includes any bleed, and its trim is the part that's between the cuts.

import ./page { Area, Mark, Page }
import ./tiff { Image }
import ./units { Dpi }
import ./wall { Panel, Wall }

// Distances from the picture, in cells.
const frame_start = 1
const frame_end = 13
const crop_mark_start = 15
const label_top = 23
const margin_cells = 24

// The distance from the crop mark on the label's left.
const label_indent = 3

pub fn margin(dpi: Dpi) -> Size { margin_cells * page.cell_size(dpi) }

pub fn picture_area(panel: Panel, dpi: Dpi) -> Area {
  (width, height) = (panel.printed_across.size(), panel.printed_up.size())
  Area { left: margin(dpi), top: margin(dpi), width, height }
}

pub fn trim_area(panel: Panel, dpi: Dpi) -> Area {
  Area {
    left: margin(dpi) + panel.across.start - panel.printed_across.start,
    top: margin(dpi) + panel.printed_up.end - panel.up.end,
    width: panel.across.size(),
    height: panel.up.size(),
  }
}

// All that's inside the frame's outer edge. A lens sheet has to cover it to be aligned.
pub fn framed_area(panel: Panel, dpi: Dpi) -> Area {
  picture_area(panel, dpi).grown(frame_end * page.cell_size(dpi))
}

// `step` is the panel's place in the mounting order, counted from 0.
pub fn lay_out(wall: Wall, panel: Panel, step: Int) -> Page {
  // Every panel of a wall is within these, which leave room for the frame's positions.
  require 0 <= panel.printed_across.start <= panel.printed_across.end <= 1 << 53
  require wall.aim is none or panel.printed_across.end <= 1 << 30

  // Everything is on the page, and no mark is on the picture.
  spec clear = picture_area(panel, wall.dpi)
  claim result.contains(clear) and result.image.dpi == wall.dpi
  claim every mark in result.marks { result.contains(mark.area) and not mark.area.overlaps(clear) }

  // The first four marks are the frame, whose lines are in step with the lenses of the whole wall.
  spec kept = trim_area(panel, wall.dpi)
  claim result.marks.size >= 12
  claim every side in result.marks[..4] { spans(side.area, clear) }
  claim every side in result.marks[..4] { side.area.is_within(framed_area(panel, wall.dpi)) }
  claim every side in result.marks[..4] {
    every x in 0..side.area.width {
      dot = panel.across.start + side.area.left + x - kept.left
      side.inks(x)
        == if wall.aim is some(aim) {
          aim.has_line_at(wall.stripes, panel.across.start, panel.across.end, dot)
        } else {
          wall.stripes.is_centered(dot, wall.stripes.pitch.lens_over(dot))
        }
    }
  }

  // The next eight are the crop marks.
  claim every mark in result.marks[4..12] { is_along_a_cut(mark.area, kept) }
  claim every cut: Cut {
    any mark in result.marks[4..12] { is_along(mark.area, cut, kept) }
  }

  cell = page.cell_size(wall.dpi)
  (picture, trim) = (picture_area(panel, wall.dpi), trim_area(panel, wall.dpi))

  // One of the frame's lines is seen through the center of each lens, so when a sheet is square on
  // the print and in step with it, the whole frame looks black.
  aimed_lines = wall.aim.map(aim => aim.lines(wall.stripes, panel.across.start, panel.across.end))
  var marks = frame_areas(picture, cell).map(area => Mark.lines(area, x => {
    dot = panel.across.start + x - trim.left
    if aimed_lines is some(lines) { lines.has(dot) } else { wall.stripes.is_on_center_line(dot) }
  }))

  marks.append(crop_mark_areas(picture, trim, cell).map(area => Mark.solid(area)))

  // If a label is too long to go between the top crop marks, it goes after them.
  text = "^ R{panel.row + 1}C{panel.column + 1}  {step + 1}/{wall.grid.columns * wall.grid.rows}"
  label_room = label_indent * cell + page.label_width(text, cell)
  label_start = if label_room <= trim.width { trim.left } else { trim.right() }
  marks.append(
    page.label(text, label_start + label_indent * cell, picture.top - label_top * cell, cell)
  )

  image = Image {
    width: max(picture.right() + margin(wall.dpi), label_start + label_room),
    height: picture.bottom() + margin(wall.dpi),
    dpi: wall.dpi,
  }

  Page { image, marks }
}

// Whether an area is off the picture but within its margin.
spec fn is_in_margin(area: Area, picture: Area, cell: Int) -> Bool {
  (left, top, room) = (area.left - picture.left, area.top - picture.top, margin_cells * cell)
  not area.overlaps(picture)
    and -room <= left <= picture.width + room - area.width
    and -room <= top <= picture.height + room - area.height
}

// Whether an area isn't empty, and runs the whole length of one of the picture's sides.
spec fn spans(area: Area, picture: Area) -> Bool {
  is_across = area.left < picture.left and picture.left + picture.width < area.left + area.width
  is_down = area.top < picture.top and picture.top + picture.height < area.top + area.height
  area.width > 0 and area.height > 0 and (is_across or is_down)
}

fn frame_areas(picture: Area, cell: Int) -> [Area; 4] {
  require cell >= 1
  claim every area in result { is_in_margin(area, picture, cell) and spans(area, picture) }

  (inner, outer) = (picture.grown(frame_start * cell), picture.grown(frame_end * cell))
  thickness = inner.left - outer.left
  [
    Area { ..outer, height: thickness },
    Area { ..outer, top: inner.bottom(), height: thickness },
    Area { ..outer, width: thickness },
    Area { ..outer, left: inner.right(), width: thickness },
  ]
}

type Cut = left | right | top | bottom

spec fn is_along(area: Area, cut: Cut, trim: Area) -> Bool {
  area.width > 0 and area.height > 0 and match cut {
    :left => area.left + area.width == trim.left
    :right => area.left == trim.left + trim.width
    :top => area.top + area.height == trim.top
    :bottom => area.top == trim.top + trim.height
  }
}

spec fn is_along_a_cut(area: Area, trim: Area) -> Bool {
  any cut: Cut { is_along(area, cut, trim) }
}

// Each crop mark lies just outside the line of a cut, so that its inner edge is that line.
fn crop_mark_areas(picture: Area, trim: Area, cell: Int) -> List<Area> {
  require cell >= 1
  require picture.left <= trim.left, trim.right() <= picture.right()
  require picture.top <= trim.top, trim.bottom() <= picture.bottom()
  claim every area in result { is_in_margin(area, picture, cell) }
  claim result.size == 8 and every area in result { is_along_a_cut(area, trim) }
  claim every cut: Cut {
    any area in result { is_along(area, cut, trim) }
  }

  (inner, outer) = (picture.grown(crop_mark_start * cell), picture.grown(margin_cells * cell))
  (length, thickness) = (inner.left - outer.left, cell.ceil_div(3))

  var areas = List<Area>()
  for left in [trim.left - thickness, trim.right()] {
    for top in [outer.top, inner.bottom()] {
      areas.push(Area { left, top, width: thickness, height: length })
    }
  }

  for top in [trim.top - thickness, trim.bottom()] {
    for left in [outer.left, inner.right()] {
      areas.push(Area { left, top, width: length, height: thickness })
    }
  }

  areas
}
