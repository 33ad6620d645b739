// The unsplit picture, as the claims define it. Nothing here knows about panels.

import ./aim { Aim }
import ./view_file { ViewFile }
import ./wall { Wall, differ_only_in_bleed, is_aimable }

// What each view's file holds.
pub type Files = List<List<u8>>

// Whether every read of the views has agreed with `files`, as it does if nobody changes them.
pub spec fn are_held(views: [ViewFile], files: Files) -> Bool {
  files.size == views.size and every index in 0..views.size { views[index].holds(files[index]) }
}

// The pixel at the center of one of `parts` equal parts of a view's side.
pub spec fn center_pixel(index: Int, parts: Int, side: Int) -> Int {
  opaque
  if parts <= 0 { 0 } else { (2 * index + 1) * side / (2 * parts) }
}

// One color of the dot that's `x` from the wall's left edge and `y` from its top. It's from the
// view whose stripe the dot is in, at the center of the dot's lens and of its row.
pub spec fn color_at(
  wall: Wall,
  views: [ViewFile],
  files: Files,
  x: Int,
  y: Int,
  color: Int,
) -> u8? {
  if not (0 <= x <= 1 << 54) { return none }
  view = wall.stripes.view_at(x)
  if view >= views.size or view >= files.size { return none }
  header = views[view].header
  column = center_pixel(wall.stripes.lens_at(x), wall.lenses, header.dimensions.width)
  row = center_pixel(y, wall.height, header.dimensions.height)
  files[view].get(header.offset_of(row, column) + color)
}

pub proof fn aiming_keeps_the_picture(
  wall: Wall,
  aim: Aim,
  views: [ViewFile],
  files: Files,
  x: Int,
  y: Int,
  color: Int,
) {
  require is_aimable(wall.stripes, wall.lenses, aim)

  spec aimed = wall.aimed(aim)
  claim aimed.width() == wall.width() and aimed.height == wall.height
  claim color_at(aimed, views, files, x, y, color) == color_at(wall, views, files, x, y, color)
}

pub proof fn a_bleed_keeps_the_picture(
  wall: Wall,
  other: Wall,
  views: [ViewFile],
  files: Files,
  x: Int,
  y: Int,
  color: Int,
) {
  require differ_only_in_bleed(wall, other)
  claim other.width() == wall.width() and other.height == wall.height
  claim color_at(other, views, files, x, y, color) == color_at(wall, views, files, x, y, color)
}

// Whether `dots` are those of row `y`, from the dot `left` on.
pub spec fn is_row_from(
  dots: [u8],
  wall: Wall,
  views: [ViewFile],
  files: Files,
  left: Int,
  y: Int,
) -> Bool {
  every at, byte in dots {
    color_at(wall, views, files, left + at / 3, y, at % 3) == byte
  }
}
