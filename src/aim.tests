// The thickest sheet, from as near as can be. Its lenses are 5/6 as wide as their stripes, which is
// as far as aiming can move a cut.
pub fn close_up(spot_dot: Int) -> Aim {
  Aim { distance: 100, spot: spot_dot * ticks_per_dot, thickness: 20, index: 1, bench: 100 }
}

fn starts(aim: Aim) -> List<Int> {
  List.filled_by(5, lens => aim.lens_start(Pitch { dots: 9, lenses: 1 }, lens))
}

test "real lenses close in on the spot, and a tie goes left" {
  // They're 7.5 dots wide.
  expect starts(close_up(0)) == [0, 7, 15, 22, 30]
  expect starts(close_up(18)) == [3, 10, 18, 25, 33]
  expect starts(close_up(36)) == [6, 13, 21, 28, 36]
  expect starts(Aim { ..close_up(0), spot: 1 }) == [0, 8, 15, 23, 30]
}

test "a higher index makes a sheet seem thinner" {
  // The depth is 10 mm, so they're 90/11 dots wide.
  expect starts(Aim { ..close_up(0), index: 2 }) == [0, 8, 16, 25, 33]
}

// Draws the dots from -12 to 23, for a panel from 0 to `right`. A stripe is three dots wide.
fn sketch(aim: Aim, right: Dots) -> Text {
  lines = aim.lines(Stripes(Pitch { dots: 12, lenses: 1 }, 4), 0, right)
  List.filled_by(36, x => if lines.has(x - 12) { "#" } else { "." }).join("")
}

test "if the bench is where the visitor stands, the lines are in the middle of the stripes" {
  // Dots 4 and 7 are each just half a stripe from there.
  expect sketch(close_up(10), 20) == "....###.....".repeat(3)
  expect sketch(Aim { ..close_up(0), spot: 21 * ticks_per_half_dot }, 21)
    == "....###.....".repeat(3)
}

test "the lines move toward the spot, by a fifth of its distance from the panel's middle" {
  expect sketch(close_up(0), 20) == "..###.......".repeat(3)
  expect sketch(close_up(30), 20) == "........###.".repeat(3)
  expect sketch(close_up(10), 19) == ".....###....".repeat(3)
}

test "from a farther bench, the lines are closer together" {
  // The lenses' centers are at -5, 5, 15 and 25, and their lines' at -6.5, 4.5, 15.5 and 26.5.
  expect sketch(Aim { ..close_up(0), bench: 200 }, 20) == "....###........###........###......."
}

test "the lines are exact at the end of a kilometer, with numbers that are near their limits" {
  aim = Aim { distance: 99_991, spot: 700_000, thickness: 19.997, index: 1.999, bench: 99_989 }
  stripes = Stripes(Pitch { dots: 10_000_000_000, lenses: 4_001_234_567 }, 2)
  lines = aim.lines(stripes, 262_000_000, 393_700_785)

  // These were worked out with Python's fractions. The print would be terabytes.
  expect List.filled_by(80, x => if lines.has(393_700_745 + x) { "#" } else { "." }).join("")
    == ".##.#.##.#.##.#.##.#.##.#.##.#.##.#.##.#.##.#.##.#.##.#.##.#.##.#.##.#.##.#.##.#"
}
