// The wall, how it's divided into panels, and the order in which they're mounted.

import ./aim { Aim, lens_starts_in_the_picture, lenses_start_apart }
import ./stripes { Lens, Pitch, Stripes, is_nearest }
import ./units { Dots, Dpi, Millimeters, ticks_per_dot, whole_dots_in, whole_lenses_in }

pub type Count = Int where it >= 1

pub data WallSize { width: Millimeters, height: Millimeters }

pub WallSize is Shown, FromText {
  misfit = "must be a size in mm such as 6000x2400, with no side over 1000000"

  fn text(self) -> Text { "{@width}x{@height}" }

  fn read(text: Str) -> WallSize? {
    (width, height) = text.cut('x')
    WallSize {
      width: try units.read_millimeters(width),
      height: try units.read_millimeters(try height),
    }
  }
}

pub data Grid { columns: Count, rows: Count }

pub Grid is Shown, FromText {
  misfit = "must be columns and rows, such as 5x2"

  fn text(self) -> Text { "{@columns}x{@rows}" }

  fn read(text: Str) -> Grid? {
    (columns, rows) = text.cut('x')
    Grid { columns: try read_count(columns), rows: try read_count(try rows) }
  }
}

fn read_count(text: Str) -> Count? { Count.of(try text.to_int()) }

// The dots from `start` up to, but not including, `end`.
pub data Span { start: Int, end: Int }

pub fn Span.size(self) -> Int { @end - @start }

spec fn Span.has(self, dot: Int) -> Bool { @start <= dot < @end }

// Whether a dot is in the span, or is one of the `reach` dots on either side of it.
spec fn Span.is_near(self, dot: Int, reach: Int) -> Bool { @start - reach <= dot < @end + reach }

// Goes on for `dots` past both ends, but no further than 0 and `limit`.
fn Span.grown(self, dots: Dots, limit: Int) -> Span {
  Span { start: max(@start - dots, 0), end: min(@end + dots, limit) }
}

// A panel's column counts from the left and its row from the floor, as installers count them. So do
// its dots: `across` starts at the wall's left edge, and `up` at its bottom edge.
pub data Panel {
  column: Size,
  row: Size,
  lenses: Int,

  // The dots between its cuts.
  across: Span,
  up: Span,

  // Those, and its bleed.
  printed_across: Span,
  printed_up: Span,
}
  where printed_across.start <= across.start <= across.end <= printed_across.end,
    printed_up.start <= up.start <= up.end <= printed_up.end

pub type TooSmall = narrow(lenses: Int) | low(dots: Int)

pub TooSmall is Shown {
  fn text(self) -> Text {
    match self {
      :narrow(lenses) => "a panel would have no whole lens: the wall only has {lenses} in all"
      :low(dots) => "a panel would have no row of dots: the wall only has {dots} in all"
    }
  }
}

pub type Wall {
  pub readonly stripes: Stripes,
  pub readonly dpi: Dpi,
  pub readonly lenses: Lens,
  pub readonly height: Dots,
  pub readonly grid: Grid,
  pub readonly bleed: Dots,
  pub readonly aim: Aim? = none,
}
  claim @grid.columns <= @lenses and @grid.rows <= @height
  claim if @aim is some(aim) { is_aimable(@stripes, @lenses, aim) }

// Aiming empties no panel if a lens has two dots, and the spot is at most a lens beyond the
// picture, as anywhere on the wall is.
pub spec fn is_aimable(stripes: Stripes, lenses: Int, aim: Aim) -> Bool {
  stripes.views >= 2
    and aim.spot * stripes.pitch.lenses <= (lenses + 1) * stripes.pitch.dots * ticks_per_dot
}

// An inch is 25,400,000 of a length's units.
pub spec fn dots_fit(dots: Int, length: Millimeters, dpi: Dpi) -> Bool {
  dots * 25_400_000 <= length.units * dpi
}

pub spec fn lenses_fit(lenses: Int, pitch: Pitch, length: Millimeters, dpi: Dpi) -> Bool {
  lenses * pitch.dots * 25_400_000 <= length.units * dpi * pitch.lenses
}

pub fn Wall.new(stripes: Stripes, dpi: Dpi, size: WallSize, grid: Grid, bleed: Dots = 0) -> Wall {
  // A wall is refused exactly when it can't give each column a lens, and each row a dot.
  spec is_wide_enough = lenses_fit(grid.columns, stripes.pitch, size.width, dpi)
  claim succeeds == (is_wide_enough and dots_fit(grid.rows, size.height, dpi))
  claim (fails TooSmall.narrow(_)) == not is_wide_enough

  // It has all the whole lenses and rows of dots that fit.
  claim if succeeds {
    lenses_fit(result.lenses, stripes.pitch, size.width, dpi)
      and not lenses_fit(result.lenses + 1, stripes.pitch, size.width, dpi)
      and dots_fit(result.height, size.height, dpi)
      and not dots_fit(result.height + 1, size.height, dpi)
  }

  claim if succeeds {
    result.stripes == stripes
      and result.dpi == dpi
      and result.grid == grid
      and result.bleed == bleed
      and result.aim is none
  }

  lenses = whole_lenses_in(size.width, stripes.pitch, dpi)
  height = whole_dots_in(size.height, dpi)
  if lenses < grid.columns { fail TooSmall.narrow(lenses) }
  if height < grid.rows { fail TooSmall.low(height) }
  Wall { stripes, dpi, lenses, height, grid, bleed }
}

pub fn Wall.aimed(self, aim: Aim) -> Wall {
  proved require is_aimable(@stripes, @lenses, aim)
  claim result.aim == aim and result.dpi == @dpi and result.grid == @grid and result.bleed == @bleed

  // These are all that the unsplit picture depends on.
  claim result.stripes == @stripes and result.lenses == @lenses and result.height == @height

  Wall { ..self, aim }
}

pub fn Wall.width(self) -> Int { @stripes.pitch.lens_start(@lenses) }

// Returns where a part starts, if `total` things are shared among `parts` as evenly as they can be.
fn share_start(index: Size, parts: Count, total: Size) -> Size {
  require index <= parts
  claim result * parts <= total * index < (result + 1) * parts
  claim result <= total

  total.mul_div(index, parts, :floor) else never
}

fn Wall.first_lens(self, column: Size) -> Lens {
  require column <= @grid.columns

  share_start(column, @grid.columns, @lenses)
}

// Whether a column should start at `dot`, which is the one nearest to its first lens's boundary.
// Aiming moves the cuts between columns, but not the picture's outer edges.
spec fn Wall.is_column_start(self, column: Size, dot: Int) -> Bool {
  require column <= @grid.columns

  (pitch, lens) = (@stripes.pitch, @first_lens(column))
  if @aim is some(aim) and 0 < column < @grid.columns {
    aim.boundary(pitch, lens).rounds_to(dot)
  } else {
    is_nearest(dot, lens * pitch.dots, pitch.lenses)
  }
}

fn Wall.column_start(self, column: Size) -> Int {
  require column <= @grid.columns

  lens = @first_lens(column)
  if @aim is some(aim) and 0 < column < @grid.columns {
    aim.lens_start(@stripes.pitch, lens)
  } else {
    @stripes.pitch.lens_start(lens)
  }
}

proof fn no_column_is_empty(wall: Wall, column: Size) {
  require column < wall.grid.columns
  claim 0 <= wall.column_start(column) < wall.column_start(column + 1) <= wall.width()

  (first, next) = (wall.first_lens(column), wall.first_lens(column + 1))
  prove if column == 0 { wall.column_start(column) == 0 }
  if wall.aim is some(aim) {
    pitch = wall.stripes.pitch

    // Each of at least two views has a dot.
    prove pitch.dots >= 2 * pitch.lenses
    lenses_start_apart(aim, pitch, first, next)
    lens_starts_in_the_picture(aim, pitch, first, wall.lenses)
    if next < wall.lenses { lens_starts_in_the_picture(aim, pitch, next, wall.lenses) }
  }
}

pub fn Wall.panel(self, column: Size, row: Size) -> Panel {
  require column < @grid.columns, row < @grid.rows
  claim result.column == column and result.row == row

  // Both sides are cut at the dot that's nearest to a lens boundary.
  claim @is_column_start(column, result.across.start)
  claim @is_column_start(column + 1, result.across.end)

  // No panel is empty, or goes beyond the picture.
  claim 0 <= result.across.start < result.across.end <= @width()
  claim 0 <= result.up.start < result.up.end <= @height

  // It's less than one lens, and one row of dots, from an equal share of the wall.
  claim result.lenses == @first_lens(column + 1) - @first_lens(column)
  claim (result.lenses - 1) * @grid.columns < @lenses < (result.lenses + 1) * @grid.columns
  claim (result.up.size() - 1) * @grid.rows < @height < (result.up.size() + 1) * @grid.rows

  // It's printed with just those of the picture's dots that are within the bleed of it.
  claim every x: Int {
    result.printed_across.has(x) == (0 <= x < @width() and result.across.is_near(x, @bleed))
  }

  claim every y: Int {
    result.printed_up.has(y) == (0 <= y < @height and result.up.is_near(y, @bleed))
  }

  claim if @bleed == 0 {
    result.printed_across == result.across and result.printed_up == result.up
  }

  proof no_column_is_empty(self, column)
  (first, next) = (@first_lens(column), @first_lens(column + 1))
  across = Span { start: @column_start(column), end: @column_start(column + 1) }
  up = Span {
    start: share_start(row, @grid.rows, @height),
    end: share_start(row + 1, @grid.rows, @height),
  }

  Panel {
    column,
    row,
    lenses: next - first,
    across,
    up,
    printed_across: across.grown(@bleed, @width()),
    printed_up: up.grown(@bleed, @height),
  }
}

// The panels cover the wall from edge to edge, with no gap and no overlap.
pub proof fn panels_tile_the_wall(wall: Wall, column: Size, row: Size) {
  require column < wall.grid.columns, row < wall.grid.rows

  spec panel = wall.panel(column, row)
  claim panel.across.start == if column == 0 { 0 } else { wall.panel(column - 1, row).across.end }
  claim panel.up.start == if row == 0 { 0 } else { wall.panel(column, row - 1).up.end }
  claim if column == wall.grid.columns - 1 { panel.across.end == wall.width() }
  claim if row == wall.grid.rows - 1 { panel.up.end == wall.height }

  // Each seam is straight.
  claim panel.across == wall.panel(column, 0).across and panel.up == wall.panel(0, row).up
}

pub spec fn differ_only_in_bleed(a: Wall, b: Wall) -> Bool { a == Wall { ..b, bleed: a.bleed } }

pub proof fn a_bleed_moves_no_cut(wall: Wall, other: Wall, column: Size, row: Size) {
  require differ_only_in_bleed(wall, other), column < wall.grid.columns, row < wall.grid.rows

  spec (a, b) = (wall.panel(column, row), other.panel(column, row))
  claim a.across == b.across and a.up == b.up and a.lenses == b.lenses
}

// The bottom row comes first, from left to right, so that each panel can rest on the one below it
// and butt against the one on its left.
pub fn Wall.mounting_order(self) -> List<Panel> {
  claim result.size == @grid.columns * @grid.rows
  claim every step, panel in result {
    panel.column < @grid.columns
      and panel.row < @grid.rows
      and panel == @panel(panel.column, panel.row)
      and step == panel.row * @grid.columns + panel.column
  }

  columns = @grid.columns
  List.filled_by(columns * @grid.rows, step => @panel(step % columns, step / columns))
}

// No panel is left out, and none has to be slid in below or to the left of one that's mounted.
pub proof fn every_panel_is_mounted_once(wall: Wall, column: Size, row: Size) {
  require column < wall.grid.columns, row < wall.grid.rows

  spec order = wall.mounting_order()
  spec step = row * wall.grid.columns + column
  claim step < order.size and order[step] == wall.panel(column, row)
  claim every earlier in 0..step { order[earlier].column < column or order[earlier].row < row }
}
