// A white page with black marks on it. A page can be gigabytes, so it's only ever painted a row at
// a time. Positions are in dots, from its top left corner.

import bitset { BitSet }
import ./font
import ./tiff { Image, bytes_per_dot }
import ./units { Dpi }

const black: u8 = 0
const white: u8 = 255

// Marks are laid out in cells of about half a millimeter. This returns a cell's size in dots.
pub fn cell_size(dpi: Dpi) -> Int { dpi.ceil_div(50) }

pub data Area { left: Int, top: Int, width: Size, height: Size }

pub fn Area.right(self) -> Int { @left + @width }
pub fn Area.bottom(self) -> Int { @top + @height }

pub spec fn Area.has(self, x: Int, y: Int) -> Bool {
  @left <= x < @left + @width and @top <= y < @top + @height
}

pub spec fn Area.overlaps(self, other: Area) -> Bool {
  @left < other.left + other.width
    and other.left < @left + @width
    and @top < other.top + other.height
    and other.top < @top + @height
}

pub spec fn Area.is_within(self, other: Area) -> Bool {
  other.left <= @left <= other.left + other.width - @width
    and other.top <= @top <= other.top + other.height - @height
}

pub fn Area.grown(self, dots: Size) -> Area {
  Area {
    left: @left - dots,
    top: @top - dots,
    width: @width + 2 * dots,
    height: @height + 2 * dots,
  }
}

// Every row of a mark is the same, so it only holds which columns are inked, from its left edge.
pub type Mark { pub readonly area: Area, inked: BitSet }

pub spec fn Mark.inks(self, offset: Size) -> Bool { @inked.has(offset) }

// Upright lines, in those of the page's columns for which `is_inked` is true.
pub fn Mark.lines(area: Area, is_inked: fn(Int) -> Bool) -> Mark {
  claim result.area == area
  claim every x in 0..area.width { result.inks(x) == is_inked(area.left + x) }

  var inked = BitSet()
  for x in 0..area.width {
    if is_inked(area.left + x) { inked.add(x) }
  }

  Mark { area, inked }
}

pub fn Mark.solid(area: Area) -> Mark { Mark.lines(area, _ => true) }

const cells_per_character = font.width + 1

pub fn label_width(text: Str, cell: Int) -> Size { text.size * cells_per_character * cell }

pub fn label(text: Str, left: Int, top: Int, cell: Int) -> List<Mark> {
  claim result.size == font.height
  claim every row, mark in result {
    mark.area.left == left
      and mark.area.width == label_width(text, cell)
      and mark.area.top == top + row * cell
      and mark.area.height == cell
  }

  List.filled_by(font.height, row => {
    area = Area { left, top: top + row * cell, width: label_width(text, cell), height: cell }
    Mark.lines(area, x => {
      cells = (x - left) / cell
      column = cells % cells_per_character
      column < font.width and font.is_inked(text[cells / cells_per_character], column, row)
    })
  })
}

pub data Page { image: Image, marks: List<Mark> }

pub spec fn Page.contains(self, area: Area) -> Bool {
  0 <= area.left <= @image.width - area.width and 0 <= area.top <= @image.height - area.height
}

// Whether a mark begins or ends just above row `y`.
pub spec fn Page.has_edge_at(self, y: Int) -> Bool {
  any mark in @marks { y == mark.area.top or y == mark.area.top + mark.area.height }
}

pub spec fn Page.is_marked(self, x: Int, y: Int) -> Bool {
  any mark in @marks { mark.area.has(x, y) }
}

pub fn Page.blank_row(self) -> List<u8> { List.filled(@image.row_bytes(), white) }

fn Page.paint_row(self, y: Int, edit row: [u8]) {
  // Outside the marks, nothing is left of what the row held.
  claim every at, byte in row { byte == white or @is_marked(at / bytes_per_dot, y) }

  row.fill(white)
  @paint_marks(y, edit row)
}

// Paints a row, apart from the dots in `spared`, which are the caller's to fill.
pub fn Page.paint_around(self, spared: Area, y: Int, edit row: [u8]) {
  claim every at, byte in row {
    x = at / bytes_per_dot
    @is_marked(x, y) or byte == if spared.has(x, y) { (old row)[at] } else { white }
  }

  if spared.top <= y < spared.bottom() {
    row[..spared.left * bytes_per_dot].fill(white)
    row[spared.right() * bytes_per_dot..].fill(white)
    @paint_marks(y, edit row)
  } else {
    @paint_row(y, edit row)
  }
}

fn Page.paint_marks(self, y: Int, edit row: [u8]) {
  claim every at, byte in row { byte == (old row)[at] or @is_marked(at / bytes_per_dot, y) }

  for mark in @marks {
    if not (mark.area.top <= y < mark.area.bottom()) { continue }
    edit dots = row[mark.area.left * bytes_per_dot..mark.area.right() * bytes_per_dot]
    dots.fill(white)
    mark.inked.each_in(0, mark.area.width, x => {
      for color in 0..bytes_per_dot { dots[x * bytes_per_dot + color] = black }
    })
  }
}

// Only these rows can differ from the one above, so only they need painting.
pub fn Page.edges(self) -> Set<Int> {
  claim every y: Int { result.has(y) == @has_edge_at(y) }

  Set.of(@marks.flat_map(mark => [mark.area.top, mark.area.bottom()]))
}

// Passes the page to `add` as a TIFF file.
pub fn Page.write<E>(self, add: fn([u8]) fails E) {
  add(@image.header())
  edges = @edges()
  var row = @blank_row()
  for y in 0..@image.height {
    if edges.has(y) { @paint_row(y, edit row) }
    add(row)
  }
}
