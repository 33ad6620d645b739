import ./prints { Print }

fn sketch(width: Int, height: Int, marks: [Mark]) -> List<Text> {
  var file = List<u8>()
  Page { image: Image { width, height, dpi: 50 }, marks }.write(
    bytes => file.extend(bytes),
    (_, _) => {},
  )
  Print(file).sketch()
}

test "marks are painted in their areas and nowhere else" {
  block = Mark.solid(Area { left: 1, top: 0, width: 2, height: 2 })
  lines = Mark.lines(Area { left: 3, top: 1, width: 4, height: 2 }, x => x % 2 == 0)
  expect sketch(7, 4, [block, lines]) == [".##....", ".##.#.#", "....#.#", "......."]
}

test "a label can be read" {
  expected = """
    ..#......#.........###..
    .###....##........#...#.
    #####..#.#............#.
    ..#...#..#...........#..
    ..#...#####.........#...
    ..#......#...##....#....
    ..#......#...##...#####.
    """
  expect sketch(24, 7, label("^4.2", 0, 0, 1)).join("\n") == expected
}
