type Small = Int where 1 <= it <= 40

test "three views under lenses of four and a half dots, worked by hand" {
  stripes = Stripes(Pitch { dots: 9, lenses: 2 }, 3)
  expect List.filled_by(9, dot => stripes.view_at(dot)) == [2, 1, 1, 0, 2, 2, 1, 0, 0]
  expect List.filled_by(9, dot => stripes.lens_at(dot)) == [0, 0, 0, 0, 1, 1, 1, 1, 1]
  expect List.filled_by(5, lens => stripes.pitch.lens_start(lens)) == [0, 4, 9, 13, 18]
}

test "one dot for each view is enough, and a hair less isn't" {
  expect Stripes(Pitch { dots: 600, lenses: 50 }, 12).view_at(12) == 11
  expect Stripes(Pitch { dots: 600_000_000, lenses: 50_000_001 }, 12) fails TooManyViews { .. }
}

test "the millionth lens is where the ratio puts it" {
  // At 720 dpi and 40.12 lenses to the inch, that's 17,946,161.52 dots along.
  stripes = Stripes(Pitch { dots: 720_000_000, lenses: 40_120_000 }, 12)
  expect stripes.pitch.lens_start(1_000_000) == 17_946_162
  expect stripes.view_at(17_946_161) == 0 and stripes.view_at(17_946_162) == 11
}

test "each lens has every view once, in reverse" (
  views: Small,
  lenses: Small,
  spare: u8,
  lens: u32,
) {
  stripes = Stripes(Pitch { dots: views * lenses + spare, lenses }, views)
  var seen = List<Int>()
  for dot in stripes.pitch.lens_start(lens)..stripes.pitch.lens_start(Int(lens) + 1) {
    seen.push(stripes.view_at(dot))
  }

  seen.dedup()
  expect seen.reversed() == List.filled_by(views, view => view)
}
