import ./stripes { Pitch }

// At 254 dpi a dot is a tenth of a millimeter, so each of these lenses is 0.45 mm wide.
fn small_wall(width: Millimeters, height: Millimeters, columns: Count, rows: Count) -> Wall {
  stripes = Stripes(Pitch { dots: 9, lenses: 2 }, 3)
  Wall(stripes, 254, WallSize { width, height }, Grid { columns, rows })
}

test "the picture has as many whole lenses as fit" {
  expect small_wall(4.5, 1, 1, 1).lenses == 10
  expect small_wall(4.499999, 1, 1, 1).lenses == 9
}

test "ten lenses in three columns, worked by hand" {
  // The seams are 3 and 6 lenses along, at 13.5 and 27 dots.
  panels = small_wall(4.5, 1.1, 3, 2).mounting_order()
  expect panels.map(panel => (panel.across.start, panel.across.end, panel.lenses))
    == [(0, 13, 3), (13, 27, 3), (27, 45, 4), (0, 13, 3), (13, 27, 3), (27, 45, 4)]
  expect panels.map(panel => (panel.up.start, panel.up.end))
    == [(0, 5), (0, 5), (0, 5), (5, 11), (5, 11), (5, 11)]
}

test "a panel needs a whole lens and a row of dots" {
  expect small_wall(4.5, 1, 10, 10).mounting_order().size == 100
  expect small_wall(4.5, 1, 11, 10) fails TooSmall.narrow(10)
  expect small_wall(4.5, 1, 10, 11) fails TooSmall.low(10)
  expect small_wall(0.1, 1, 1, 1) fails TooSmall.narrow(0)
}

test "each panel is mounted once, after those below it and to its left" {
  (columns, rows) = (each(1..5), each(1..5))
  var mounted = Set<(Int, Int)>()
  for panel in small_wall(4.5, 1, columns, rows).mounting_order() {
    expect not mounted.has((panel.column, panel.row))
    expect panel.column == 0 or mounted.has((panel.column - 1, panel.row))
    expect panel.row == 0 or mounted.has((panel.column, panel.row - 1))
    mounted.add((panel.column, panel.row))
  }

  expect mounted.size == columns * rows
}
