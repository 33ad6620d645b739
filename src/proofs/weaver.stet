// The terms and the lemma that weaver.stet's proofs use.

part of weaver

spec fn is_position(dot: Int) -> Bool { 0 <= dot <= 1 << 54 }

spec fn column_of(wall: Wall, dot: Position, width: Int) -> Int {
  center_pixel(wall.stripes.lens_at(dot), wall.lenses, width)
}

// So the columns at a panel's two edges enclose all that it shows.
proof fn columns_never_go_back(wall: Wall, left: Int, right: Int, width: Side) {
  claim if is_position(left) and is_position(right) and left <= right {
    column_of(wall, left, width) <= column_of(wall, right, width)
  }
}

spec fn Piece.covers(self, wall: Wall, across: Span) -> Bool {
  is_position(across.start)
    and is_position(across.end - 1)
    and @first_column == column_of(wall, across.start, @view.width)
    and @place.end - @place.start
      == (column_of(wall, across.end - 1, @view.width) - @first_column + 1) * 3
}

spec fn Piece.is_at(self, wall: Wall, y: Int) -> Bool {
  @loaded_row is some(row) and row == center_pixel(y, wall.height, @view.height)
}

spec fn are_apart(pieces: [Piece]) -> Bool {
  every later in 0..pieces.size {
    every earlier in 0..later { pieces[earlier].place.end <= pieces[later].place.start }
  }
}

spec fn are_placed_alike(pieces: [Piece], others: [Piece]) -> Bool {
  pieces.size == others.size and every index in 0..pieces.size {
    pieces[index] == Piece { ..others[index], loaded_row: pieces[index].loaded_row }
  }
}

// Whether `source` is where a dot's own view keeps that color of the dot's pixel.
spec fn is_source(source: Int, wall: Wall, pieces: [Piece], dot: Int, color: Int) -> Bool {
  is_position(dot)
    and pieces.get(wall.stripes.view_at(dot)) is some(piece)
    and piece.place.start <= source < piece.place.end
    and source - piece.place.start
      == (column_of(wall, dot, piece.view.width) - piece.first_column) * 3 + color
}

// Whether each piece that's loaded has what its view's file has there.
spec fn are_copies(pieces: [Piece], source: [u8], views: [ViewFile], files: Files) -> Bool {
  pieces.size == views.size and files.size == views.size and every index, piece in pieces {
    piece.view == views[index].header.dimensions
      and if piece.loaded_row is some(row) {
        start = views[index].header.offset_of(row, piece.first_column)
        every at in piece.place.start..piece.place.end {
          0 <= at < source.size and files[index].get(start + at - piece.place.start) == source[at]
        }
      }
  }
}

pub spec fn Weaver.is_new(self, views: [ViewFile]) -> Bool {
  @pieces.size == views.size and views.size > 0 and every index, piece in @pieces {
    piece.loaded_row is none and piece.view == views[index].header.dimensions
  }
}

// Whether neither cache is stale: the pieces match the files, and `dots` match the pieces unless
// there's one still to be loaded.
pub spec fn Weaver.is_ready(self, dots: [u8], views: [ViewFile], files: Files) -> Bool {
  are_copies(@pieces, @source, views, files)
    and ((@pieces.size > 0 and @pieces[0].loaded_row is none)
      or (dots.size == @pattern.sources.size
        and every at, byte in dots { @source.get(@pattern.sources[at]) == byte }))
}
