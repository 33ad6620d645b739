import ./aim { close_up }
import ./stripes { Pitch }

// At 254 dpi a dot is a tenth of a millimeter, so each of these lenses is 0.45 mm wide.
fn small_wall(
  width: Millimeters,
  height: Millimeters,
  columns: Count,
  rows: Count,
  bleed: Dots = 0,
) -> Wall {
  stripes = Stripes(Pitch { dots: 9, lenses: 2 }, 3)
  Wall(stripes, 254, WallSize { width, height }, Grid { columns, rows }, bleed)
}

test "the picture has as many whole lenses as fit" {
  expect small_wall(4.5, 1, 1, 1).lenses == 10
  expect small_wall(4.499999, 1, 1, 1).lenses == 9
}

test "ten lenses in three columns, worked by hand" {
  // The seams are 3 and 6 lenses along, at 13.5 and 27 dots.
  panels = small_wall(4.5, 1.1, 3, 2).mounting_order()
  expect panels.map(panel => (panel.across.start, panel.across.end, panel.lenses))
    == [(0, 13, 3), (13, 27, 3), (27, 45, 4), (0, 13, 3), (13, 27, 3), (27, 45, 4)]
  expect panels.map(panel => (panel.up.start, panel.up.end))
    == [(0, 5), (0, 5), (0, 5), (5, 11), (5, 11), (5, 11)]
}

test "a panel needs a whole lens and a row of dots" {
  expect small_wall(4.5, 1, 10, 10).mounting_order().size == 100
  expect small_wall(4.5, 1, 11, 10) fails TooSmall.narrow(10)
  expect small_wall(4.5, 1, 10, 11) fails TooSmall.low(10)
  expect small_wall(0.1, 1, 1, 1) fails TooSmall.narrow(0)
}

test "each panel is mounted once, after those below it and to its left" {
  (columns, rows) = (each(1..5), each(1..5))
  var mounted = Set<(Int, Int)>()
  for panel in small_wall(4.5, 1, columns, rows).mounting_order() {
    expect not mounted.has((panel.column, panel.row))
    expect panel.column == 0 or mounted.has((panel.column - 1, panel.row))
    expect panel.row == 0 or mounted.has((panel.column, panel.row - 1))
    mounted.add((panel.column, panel.row))
  }

  expect mounted.size == columns * rows
}

test "aiming moves the cuts, but not the outer edges or the shares of lenses" {
  // From the right edge, the seams at 13.5 and 27 dots move to 18.75 and 30.
  panels = small_wall(4.5, 1, 3, 1).aimed(close_up(45)).mounting_order()
  expect panels.map(panel => (panel.across.start, panel.across.end, panel.lenses))
    == [(0, 19, 3), (19, 30, 3), (30, 45, 4)]
}

test "no aimed panel is empty, even with one narrow lens and the spot beyond the picture" {
  // A lens has from two to three dots, and the wall has 30.
  dots = each(20..=30)
  grid = Grid { columns: 300 / dots, rows: 1 }
  wall = Wall(Stripes(Pitch { dots, lenses: 10 }, 2), 254, WallSize { width: 3, height: 1 }, grid)
  for spot in 0..=30 {
    var edge = 0
    for panel in wall.aimed(close_up(spot)).mounting_order() {
      expect panel.across.start == edge and panel.across.end > edge
      edge = panel.across.end
    }

    expect edge == wall.width()
  }
}

test "a bleed goes past each cut, even through the next panel, but not past the picture" {
  // The cuts are 13 and 27 dots across, of 45, and 3 and 7 dots up, of 11.
  diagonal = small_wall(4.5, 1.1, 3, 3, bleed: 5).mounting_order().filter(at => at.column == at.row)
  expect diagonal.map(panel => (panel.printed_across.start, panel.printed_across.end))
    == [(0, 18), (8, 32), (22, 45)]
  expect diagonal.map(panel => (panel.printed_up.start, panel.printed_up.end))
    == [(0, 8), (0, 11), (2, 11)]
}
