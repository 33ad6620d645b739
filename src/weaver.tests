import sim
import system { FakeDisk }
import ./model { Model, View, noise }
import ./stripes { Pitch, Stripes }
import ./units { Exact }
import ./view_file { open_all }
import ./wall { Grid, WallSize }

with Fs, Disk, FileInfo, FileControl = FakeDisk.new()

// At 254 dpi, a dot is a tenth of a millimeter.
fn wall_of(stripes: Stripes, dots_across: Int, dots_up: Int, columns: Int) -> Wall {
  dot: Exact = 0.1
  Wall(
    stripes,
    254,
    WallSize { width: dot * dots_across, height: dot * dots_up },
    Grid { columns, rows: 1 },
  )
}

// Weaves each panel by itself, and puts their rows side by side.
fn rejoined_rows(wall: Wall, views: [View]) -> List<List<u8>> {
  view_files = open_all(views)
  var rows = List.filled(wall.height, List<u8>())
  for panel in wall.mounting_order() {
    var weaver = Weaver(wall, panel.across, view_files)
    var dots = List.filled(panel.across.size() * 3, u8(0))
    for y, edit joined in rows {
      weaver.paint_row(y, edit dots, view_files)
      joined.extend(dots)
    }
  }

  rows
}

test "two views under two lenses, worked by hand" {
  left = View { width: 2, height: 1, pixels: "aaabbb".bytes }
  right = View { width: 1, height: 2, pixels: "XXXYYY".bytes }
  wall = wall_of(Stripes(Pitch { dots: 5, lenses: 2 }, 2), 5, 2, each(1, 2))
  expect rejoined_rows(wall, [left, right]).map(row => row.utf8_lossy())
    == ["XXXaaaXXXXXXbbb", "YYYaaaYYYYYYbbb"]
}

type Few = Int where 1 <= it <= 5
type Several = Int where 1 <= it <= 20

test "the panels rejoin into the model's unsplit picture" (
  view_count: Several,
  denominator: Several,
  spare: u8,
  columns: Few,
  height: Few,
) {
  numerator = view_count * denominator + spare
  lenses = columns + Sim.below(20)
  views = List.filled_by(view_count, seed => noise(1 + Sim.below(60), 1 + Sim.below(7), seed))
  stripes = Stripes(Pitch { dots: numerator, lenses: denominator }, view_count)
  wall = wall_of(stripes, (lenses * numerator).ceil_div(denominator), height, columns)
  unsplit = Model { views, numerator, denominator, lenses, height }
  expect rejoined_rows(wall, views) == List.filled_by(height, y => unsplit.row(y))
}

test "any run of a row's dots can be woven by itself, even within one lens" (
  view_count: Several,
  spare: Few,
) {
  views = List.filled_by(view_count, seed => noise(1 + Sim.below(60), 1, seed))
  view_files = open_all(views)
  numerator = 3 * view_count + spare
  wall = wall_of(Stripes(Pitch { dots: numerator, lenses: 3 }, view_count), numerator, 1, 1)
  row = Model { views, numerator, denominator: 3, lenses: 3, height: 1 }.row(0)
  start = Sim.below(numerator)
  for end in start + 1..=numerator {
    var weaver = Weaver(wall, Span { start, end }, view_files)
    var dots = List.filled((end - start) * 3, u8(0))
    weaver.paint_row(0, edit dots, view_files)
    expect dots == row[start * 3..end * 3]
  }
}
