import sim
import ./plan
import ./random_walls { random_wall }
import ./wall { Panel }

// Reads the width and height in mm that a plan says to order.
fn read_size(plan: Str) -> (Int, Int) {
  (_, some(line)) = plan.cut_text("sheets of at least ") else panic("no size to order")
  words = line.words().list()
  (words[0].to_int() else panic("no width"), words[2].to_int() else panic("no height"))
}

// Measures around the four sides of the frame that's printed on a panel.
fn frame_size(wall: Wall, panel: Panel) -> (Int, Int) {
  sides = panel_page.lay_out(wall, panel, 0).frame.map(mark => mark.area)
  xs = sides.flat_map(side => [side.left, side.right()]).sorted()
  ys = sides.flat_map(side => [side.top, side.bottom()]).sorted()
  (xs[7] - xs[0], ys[7] - ys[0])
}

test "the size to order is the least that covers every frame, with a lens to spare across" (
  dpi: Dpi,
  bleed: u8,
  is_aimed: Bool,
) {
  wall = random_wall(dpi, 2 + Sim.below(20), bleed, is_aimed)
  (width, height) = read_size(plan.describe(wall))
  frames = wall.mounting_order().map(panel => frame_size(wall, panel))

  // A mm is dpi / 25.4 dots, and only whole ones count.
  pitch = wall.stripes.pitch
  expect frames.all(frame => (width * dpi * 10 / 254 - frame.0) * pitch.lenses >= pitch.dots)
  expect frames.any(frame => ((width - 1) * dpi * 10 / 254 - frame.0) * pitch.lenses < pitch.dots)
  expect frames.all(frame => height * dpi * 10 / 254 >= frame.1)
  expect frames.any(frame => (height - 1) * dpi * 10 / 254 < frame.1)
}
