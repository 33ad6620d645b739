import ./prints { Print }

type Few = Int where 0 <= it <= 5

// Writes a page, and reads it back.
pub fn print_of(page: Page) -> Print {
  var file = List<u8>()
  page.write(bytes => file.extend(bytes))
  Print(file)
}

fn sketch(width: Int, height: Int, marks: [Mark]) -> List<Text> {
  print_of(Page { image: Image { width, height, dpi: 50 }, marks }).sketch()
}

test "marks are painted in their areas and nowhere else" {
  block = Mark.solid(Area { left: 1, top: 0, width: 2, height: 2 })
  lines = Mark.lines(Area { left: 3, top: 1, width: 4, height: 2 }, x => x % 2 == 0)
  expect sketch(7, 4, [block, lines]) == [".##....", ".##.#.#", "....#.#", "......."]
}

test "painting around an area leaves its dots, and nothing else of what the row held" {
  marks = [Mark.solid(Area { left: 0, top: 0, width: 1, height: 3 })]
  page = Page { image: Image { width: 5, height: 3, dpi: 50 }, marks }
  var bytes = List.filled(5 * 3 * 3, u8(7))
  for y in 0..3 {
    page.paint_around(Area { left: 2, top: 1, width: 2, height: 1 }, y, edit bytes[y * 15..][..15])
  }

  expect Print { width: 5, height: 3, dpi: 50, bytes }.sketch() == ["#....", "#.oo.", "#...."]
}

test "a label can be read" {
  expected = """
    ..#......#.........###..
    .###....##........#...#.
    #####..#.#............#.
    ..#...#..#...........#..
    ..#...#####.........#...
    ..#......#...##....#....
    ..#......#...##...#####.
    """
  expect sketch(24, 7, label("^4.2", 0, 0, 1)).join("\n") == expected
}

test "so can the font's other characters" {
  expected = """
    .###....#...####..#####...##..#####..###...###..####...###......#.
    #...#..##.......#.#......#........#.#...#.#...#.#...#.#...#.....#.
    #...#...#.......#.####..#........#..#...#.#...#.#...#.#........#..
    #...#...#....###......#.####....#....###...####.####..#.......#...
    #...#...#.......#.....#.#...#..#....#...#.....#.#.#...#......#....
    #...#...#.......#.#...#.#...#..#....#...#....#..#..#..#...#.#.....
    .###...###..####...###...###...#.....###...##...#...#..###..#.....
    """
  expect sketch(66, 7, label("01356789RC/", 0, 0, 1)).join("\n") == expected
}

test "a label in larger cells is the same label, enlarged" {
  cell = each(2, 12)
  small = sketch(12, 7, label("R4", 0, 0, 1))
  for y, row in sketch(12 * cell, 7 * cell, label("R4", 0, 0, cell)) {
    expect row.bytes == List.filled_by(12 * cell, x => small[y / cell][x / cell])
  }
}

// The plain version asks every mark about every dot.
test "marks that overlap match the plain version" (corners: List<(Few, Few, Few, Few)>) {
  areas = corners.map(((left, top, width, height)) => Area { left, top, width, height })
  plain = List.filled_by(
    10,
    y => List
      .filled_by(10, x => {
        last =
          areas.last_where(area => area.left <= x < area.right() and area.top <= y < area.bottom())
        if last is some(area) and (x + area.top) % 3 > 0 { "#" } else { "." }
      })
      .join(""),
  )

  expect sketch(10, 10, areas.map(area => Mark.lines(area, x => (x + area.top) % 3 > 0))) == plain
}
