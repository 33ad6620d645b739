// Weaves the rows of one panel from the rows of the views.
//
// Each view is stretched over the whole wall. A lens can only show one color of a view in a row, so
// its stripe takes the pixel that's at the lens's center. Colors are moved, and never mixed.

import ./ppm { Dimensions, Side, bytes_per_pixel }
import ./shuffle { Pattern }
import ./wall { Span, Wall }

// Returns the pixel at the center of one of `parts` equal parts of a picture's side.
fn pixel_at(index: Size, parts: Size, side: Side) -> Size {
  require index < parts
  claim result < side
  claim 2 * result * parts <= (2 * index + 1) * side < 2 * (result + 1) * parts

  side.mul_div(2 * index + 1, 2 * parts, :floor) else never
}

// The piece of one view's row that the panel shows.
type Piece {
  first_column: Size,
  view_height: Side,
  place: Span,  // its bytes in the weaver's source
  loaded_row: Size? = none,
}

pub type Weaver {
  wall_height: Size,
  pattern: Pattern,
  pieces: List<Piece>,
  source: List<u8>,  // the pieces, end to end
}

pub fn Weaver.new(wall: Wall, across: Span, views: [Dimensions]) -> Weaver {
  require views.size == wall.stripes.views

  var pieces = List<Piece>(), start = 0
  for view in views {
    first_column = column_at(wall, across.start, view)
    end = start + (column_at(wall, across.end - 1, view) - first_column + 1) * bytes_per_pixel
    pieces.push(Piece { first_column, view_height: view.height, place: Span { start, end } })
    start = end
  }

  pattern = Pattern(across.size() * bytes_per_pixel, at => {
    (dot, color) = (across.start + at / bytes_per_pixel, at % bytes_per_pixel)
    view = wall.stripes.view_at(dot)
    columns = column_at(wall, dot, views[view]) - pieces[view].first_column
    pieces[view].place.start + columns * bytes_per_pixel + color
  })

  source = List.filled(pattern.source_size, u8(0))
  Weaver { wall_height: wall.height, pattern, pieces, source }
}

fn column_at(wall: Wall, dot: Int, view: Dimensions) -> Size {
  pixel_at(wall.stripes.lens_at(dot), wall.lenses, view.width)
}

// Fills `dots` with the panel's part of the row that's `y` dots from the top of the wall. They
// have to be as the last call left them, since they aren't touched if the row is the same.
// `read_pixels(view, row, column, pixels)` has to fill `pixels` from that place in that view.
pub fn Weaver.paint_row<E>(
  edit self,
  y: Size,
  edit dots: [u8],
  read_pixels: fn(Int, Int, Int, edit [u8]) fails E,
) {
  // A pixel is usually many dots high, and so most rows are the same as the one before.
  var has_changed = false
  for view, edit piece in @pieces {
    row = pixel_at(y, @wall_height, piece.view_height)
    if piece.loaded_row == row { continue }
    read_pixels(view, row, piece.first_column, edit @source[piece.place.start..piece.place.end])
    piece.loaded_row = row
    has_changed = true
  }

  if has_changed { @pattern.apply(@source, edit dots) }
}
