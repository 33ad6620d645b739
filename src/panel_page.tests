import ./aim { close_up }
import ./page { print_of }
import ./stripes { Pitch, Stripes }
import ./units { Dots, Millimeters }
import ./wall { Grid, WallSize }

// Three views under lenses of four and a half dots, on two panels.
fn small_wall(dpi: Dpi, width: Millimeters) -> Wall {
  stripes = Stripes(Pitch { dots: 9, lenses: 2 }, 3)
  Wall(stripes, dpi, WallSize { width, height: 2 }, Grid { columns: 2, rows: 1 })
}

// The same lenses, on nine panels. The middle one has a bleed on every side.
fn nine_panels(dpi: Dpi, width: Millimeters, bleed: Dots) -> Wall {
  stripes = Stripes(Pitch { dots: 9, lenses: 2 }, 3)
  Wall(stripes, dpi, WallSize { width, height: 6 }, Grid { columns: 3, rows: 3 }, bleed)
}

fn sketch(wall: Wall, column: Int) -> List<Text> {
  print_of(lay_out(wall, wall.panel(column, 0), column).page()).sketch()
}

fn areas_of(marks: [Mark]) -> List<Area> { marks.map(mark => mark.area) }

test "no mark touches the picture, however narrow it is" {
  (wall, column) = (small_wall(each(50, 72), each(5, 100)), each(0, 1))
  rows = sketch(wall, column)
  band = woven_area(wall.panel(column, 0), wall.dpi).grown(1)
  for y in band.top..band.bottom() {
    expect rows[y][band.left..band.right()] == ".".repeat(band.width)
  }
}

test "at a printer's resolution, a clear band runs between the picture and its frame" {
  (wall, column) = (small_wall(each(300, 600, 601, 720, 1440), each(1, 100)), each(0, 1))
  panel = wall.panel(column, 0)
  band = woven_area(panel, wall.dpi).grown(page.cell_size(wall.dpi))
  blank = List.filled(band.width * 3, u8(255))
  print = print_of(lay_out(wall, panel, column).page())
  for y in band.top..band.bottom() { expect print.dots(y, band.left, band.right()) == blank }
}

test "the frame's lines continue the middle view's stripes, on all four sides" {
  // This panel starts half a dot before its first lens does.
  wall = small_wall(50, 100)
  expect wall.panel(1, 0).across.start == 94
  rows = sketch(wall, 1)
  lines =
    List.filled_by(125, x => if wall.stripes.view_at(81 + x) == 1 { "#" } else { "." }).join("")
  for y in [11, 22, 28, 39] { expect rows[y][11..136] == lines }
  expect rows[25][11..23] == lines[..12] and rows[25][124..136] == lines[113..]
}

test "the lines stay in step beyond the wall's left edge" {
  // These are the nine dots on each side of it. Nine dots are exactly two lenses.
  expect sketch(small_wall(50, 100), 0)[11][15..33] == ".##...#..".repeat(2)
}

test "lines of one dot keep their spacing across the wall's left edge" {
  // As for 12 views at 720 dpi and 60 lpi, each lens's center is just between two dots.
  stripes = Stripes(Pitch { dots: 12, lenses: 1 }, 12)
  wall = Wall(stripes, 50, WallSize { width: 100, height: 2 }, Grid { columns: 1, rows: 1 })
  expect sketch(wall, 0)[11][12..48] == ".....#......".repeat(3)
}

test "an aimed panel's frame has lines of its own on all four sides, and its crop marks move" {
  stripes = Stripes(Pitch { dots: 12, lenses: 1 }, 4)
  wall = Wall(stripes, 50, WallSize { width: 50, height: 2 }, Grid { columns: 2, rows: 1 })
    .aimed(close_up(0))

  // The cut moves from dot 48 to 40, so the middles are at 20 and 68. Lens 0's line is then at 2 on
  // the first panel, and at -7.6 on the second. The frames start at dots -13 and 27.
  (column, width, period) = each((0, 40, ".###........"), (1, 56, "###........."))
  rows = sketch(wall, column)
  lines = period.repeat(7)[..width + 26]
  for y in [11, 22, 28, 39] { expect rows[y][11..width + 37] == lines }
  expect rows[25][11..23] == lines[..12] and rows[25][width + 25..width + 37] == lines[width + 14..]
  expect rows[0].trim_chars(".") == "#{".".repeat(width)}#" and rows[0].find('#') == 23
}

test "the crop marks enclose exactly the picture" {
  // The trim is 99 dots by 3.
  rows = sketch(small_wall(50, 100), 1)
  upright = "{".".repeat(23)}#{".".repeat(99)}#{".".repeat(23)}"
  expect rows[0] == upright and rows.last() == upright
  for x in [0, 146] {
    expect rows.map(row => row[x..x + 1]).join("") == "{".".repeat(23)}#...#{".".repeat(23)}"
  }
}

test "the label gives the panel's place and its step" {
  wall = small_wall(50, 100)
  marks = lay_out(wall, wall.panel(1, 0), 1).page().marks
  expect page.label("^ R1C2  2/2", 27, 1, 1).all(mark => marks.has(mark))
}

test "the label covers no other mark, whether or not it fits between the crop marks" {
  wall = small_wall(each(50, 600, 1440), each(5, 40, 68, 72, 76, 200))
  layout = lay_out(wall, wall.panel(0, 0), 0)
  for row in areas_of(layout.label) {
    for other in areas_of(layout.frame + layout.crop_marks) {
      expect row.bottom() <= other.top or row.right() <= other.left or other.right() <= row.left
    }
  }
}

test "with a bleed, the marks leave a clear band around it, and the label covers none of them" {
  wall = nine_panels(each(50, 600), each(8, 60, 102, 108, 114, 300), each(1, 3, 20, 237))
  panel = wall.panel(each(0..3), each(0..3))
  band = woven_area(panel, wall.dpi).grown(page.cell_size(wall.dpi))
  layout = lay_out(wall, panel, 0)
  expect areas_of(layout.page().marks).all(area => are_apart(area, band))

  // Only the frame's four sides meet each other.
  var placed = areas_of(layout.frame)
  for area in areas_of(layout.crop_marks + layout.label) {
    expect placed.all(other => are_apart(area, other))
    placed.push(area)
  }
}

fn are_apart(a: Area, b: Area) -> Bool {
  a.right() <= b.left or b.right() <= a.left or a.bottom() <= b.top or b.bottom() <= a.top
}

test "a bleed moves no alignment line against the cuts, even if it's on only one side" {
  (is_aimed, column) = (each(false, true), each(0..3))
  frames = [0, 7].map(bleed => {
    wall = nine_panels(50, 100, bleed)
    rows = sketch(if is_aimed { wall.aimed(close_up(0)) } else { wall }, column)
    (some(left), some(right)) =
      (rows[0].find('#'), rows[0].find_last('#')) else panic("no crop marks")
    copy rows[11][left - 12..right + 13]
  })

  expect frames[0] == frames[1]
}
