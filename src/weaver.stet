// Weaves the rows of one panel from the rows of the views.
//
// Each view is stretched over the whole wall. A lens can only show one color of a view in a row, so
// its stripe takes the pixel that's at the lens's center. Colors are moved, and never mixed.

part proofs/weaver

import ./ppm { Dimensions, Side, bytes_per_pixel }
import ./shuffle { Pattern }
import ./stripes { Position }
import ./unsplit { Files, are_held, center_pixel, is_row_from }
import ./view_file { ViewFile }
import ./wall { Span, Wall }

// Returns the pixel at the center of one of `parts` equal parts of a view's side.
fn pixel_at(index: Size, parts: Size, side: Side) -> Size {
  require index < parts
  claim result < side
  claim 2 * result * parts <= (2 * index + 1) * side < 2 * (result + 1) * parts
  claim result == center_pixel(index, parts, side)

  side.mul_div(2 * index + 1, 2 * parts, :floor) else never
}

// The piece of one view's row that the panel shows.
type Piece {
  view: Dimensions,
  first_column: Size,
  place: Span,  // its bytes in the weaver's source
  loaded_row: Size? = none,
}

pub type Weaver {
  pub readonly wall: Wall,
  pub readonly across: Span,
  pattern: Pattern,
  pieces: List<Piece>,
  source: List<u8>,  // the pieces, end to end
}
  claim are_apart(@pieces)

  // Wherever the cuts fall, the source has room for every piece, and for all that the pattern
  // reads.
  claim every piece in @pieces { 0 <= piece.place.start <= piece.place.end <= @source.size }
  claim @pattern.source_size <= @source.size
  claim every at, source in @pattern.sources {
    is_source(source, @wall, @pieces, @across.start + at / 3, at % 3)
  }

pub fn Weaver.new(wall: Wall, across: Span, views: [ViewFile]) -> Weaver {
  require views.size == wall.stripes.views, across.start < across.end
  claim result.wall == wall and result.across == across and result.is_new(views)

  var pieces = List<Piece>(), start = 0
  for done, view in views {
    invariant pieces.size == done and are_apart(pieces) and start >= 0
    invariant every index, piece in pieces {
      0 <= piece.place.start <= piece.place.end <= start
        and piece.covers(wall, across)
        and piece.loaded_row is none
        and piece.view == views[index].header.dimensions
    }

    size = view.header.dimensions
    first_column = column_at(wall, across.start, size)
    end = start + (column_at(wall, across.end - 1, size) - first_column + 1) * bytes_per_pixel
    proof columns_never_go_back(wall, across.start, across.end - 1, size.width)
    pieces.push(Piece { view: size, first_column, place: Span { start, end } })
    start = end
  }

  pattern = Pattern(across.size() * bytes_per_pixel, at => source_of(at, wall, across, pieces))

  // An aimed panel can be too narrow to show every view, so the pattern may not reach every piece.
  source = List.filled(max(start, pattern.source_size), u8(0))
  Weaver { wall, across, pattern, pieces, source }
}

// Returns where in the pieces a byte of the panel's row comes from.
fn source_of(at: Int, wall: Wall, across: Span, pieces: [Piece]) -> Size {
  claim if 0 <= at < (across.end - across.start) * 3
      and every piece in pieces { piece.covers(wall, across) } {
    is_source(result, wall, pieces, across.start + at / 3, at % 3)
  }

  (dot, color) = (across.start + at / bytes_per_pixel, at % bytes_per_pixel)
  piece = pieces[wall.stripes.view_at(dot)]
  proof columns_never_go_back(wall, across.start, dot, piece.view.width)
  proof columns_never_go_back(wall, dot, across.end - 1, piece.view.width)
  columns = column_at(wall, dot, piece.view) - piece.first_column
  piece.place.start + columns * bytes_per_pixel + color
}

fn column_at(wall: Wall, dot: Int, view: Dimensions) -> Size {
  claim is_position(dot) and result == column_of(wall, dot, view.width)

  pixel_at(wall.stripes.lens_at(dot), wall.lenses, view.width)
}

// Fills `dots` with the panel's part of the row that's `y` dots from the top of the wall. They
// have to be as the last call left them, since they aren't touched if the row is the same.
pub fn Weaver.paint_row(edit self, y: Size, edit dots: [u8], views: [ViewFile]) {
  claim never uses files except [files.read]
  claim @wall == old @wall and @across == old @across
  claim every files: Files {
    if succeeds and are_held(views, files) and (old self).is_ready(old dots, views, files) {
      is_row_from(dots, @wall, views, files, @across.start, y) and @is_ready(dots, views, files)
    }
  }

  // A pixel is usually many dots high, and so most rows are the same as the one before.
  if @load_pieces(y, views) { @pattern.apply(@source, edit dots) }
}

// Returns whether any piece had to be read.
fn Weaver.load_pieces(edit self, y: Size, views: [ViewFile]) -> Bool {
  claim @wall == old @wall and @across == old @across and identical(@pattern, old @pattern)
  claim @pieces.size == old @pieces.size
  claim if succeeds and not result { @source == old @source and @pieces == old @pieces }
  claim if succeeds {
    every piece in @pieces { piece.is_at(@wall, y) }
  }

  claim every files: Files {
    if succeeds and are_held(views, files) and are_copies(old @pieces, old @source, views, files) {
      are_copies(@pieces, @source, views, files)
    }
  }

  var has_changed = false
  for view in 0..@pieces.size {
    invariant @source.size == old @source.size and are_placed_alike(@pieces, old @pieces)
    invariant has_changed or (@source == old @source and @pieces == old @pieces)

    edit piece = @pieces[view]
    row = pixel_at(y, @wall.height, piece.view.height)
    if piece.loaded_row == row { continue }
    views[view].read(row, piece.first_column, edit @source[piece.place.start..piece.place.end])
    piece.loaded_row = row
    has_changed = true
  }

  has_changed
}
