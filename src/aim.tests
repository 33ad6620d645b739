// The thickest sheet, from as near as can be. Its lenses are 5/6 as wide as their stripes.
fn close_up(spot_dot: Int) -> Aim {
  Aim { distance: 100, spot: spot_dot * ticks_per_dot, thickness: 20, index: 1, bench: 100 }
}

fn starts(aim: Aim) -> List<Int> {
  List.filled_by(5, lens => aim.lens_start(Pitch { dots: 9, lenses: 1 }, lens))
}

test "real lenses close in on the spot, and a tie goes left" {
  // They're 7.5 dots wide.
  expect starts(close_up(0)) == [0, 7, 15, 22, 30]
  expect starts(close_up(18)) == [3, 10, 18, 25, 33]
  expect starts(close_up(36)) == [6, 13, 21, 28, 36]
  expect starts(Aim { ..close_up(0), spot: 1 }) == [0, 8, 15, 23, 30]
}

test "a higher index makes a sheet seem thinner" {
  // The depth is 10 mm, so they're 90/11 dots wide.
  expect starts(Aim { ..close_up(0), index: 2 }) == [0, 8, 16, 25, 33]
}
