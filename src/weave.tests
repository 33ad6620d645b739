import io
import sim
import system { FakeDisk }
import unix { FakeProcess, Process }
import ./model { Model, noise }
import ./page { print_of }
import ./prints { Print }
import ./random_walls { random_wall }
import ./stripes { Pitch, Stripes }
import ./view_file { open_all }
import ./wall { Grid, WallSize }

with Fs, Disk, FileInfo, FileControl = FakeDisk.new(), Process = FakeProcess.new()

// This covers cells of one to four dots.
type LowDpi = Int where 20 <= it <= 160

// The plain version pastes each of the model's rows into a page that has only its marks.
test "a print is its marks and the model's picture, and nothing else" (dpi: LowDpi, bleed: u8) {
  views = List.filled_by(2 + Sim.below(3), seed => noise(1 + Sim.below(30), 1 + Sim.below(9), seed))
  pitch = Pitch { dots: 7 * views.size + Sim.below(20), lenses: 7 }
  size = WallSize { width: 20, height: 5 }
  wall = Wall(Stripes(pitch, views.size), dpi, size, Grid { columns: 2, rows: 2 }, bleed)
  step = Sim.below(4)
  panel = wall.mounting_order()[step]

  var plain = print_of(panel_page.lay_out(wall, panel, step).page())
  unsplit = Model {
    views,
    numerator: pitch.dots,
    denominator: 7,
    lenses: wall.lenses,
    height: wall.height,
  }

  margin = panel_page.margin(dpi)
  for y in 0..panel.printed_up.size() {
    row = unsplit.row(wall.height - panel.printed_up.end + y)
    dots = row[panel.printed_across.start * 3..panel.printed_across.end * 3]
    start = ((margin + y) * plain.width + margin) * 3
    plain.bytes[start..start + dots.size].copy_from(dots)
  }

  var file = List<u8>()
  write_print(wall, panel, step, open_all(views), bytes => file.extend(bytes))
  expect Print(file) == plain
}

type ViewCount = Int where 2 <= it <= 60
type FewDots = Int where 0 <= it <= 5

test "wherever a wall's cuts fall, every panel is printed with its part of the picture" (
  view_count: ViewCount,
  bleed: FewDots,
) {
  wall = random_wall(50, view_count, each(0, bleed), each(true, false))
  views = List.filled_by(view_count, seed => noise(1 + Sim.below(60), 1 + Sim.below(3), seed))
  view_files = open_all(views)
  (pitch, margin) = (wall.stripes.pitch, panel_page.margin(50))
  unsplit = Model {
    views,
    numerator: pitch.dots,
    denominator: pitch.lenses,
    lenses: wall.lenses,
    height: wall.height,
  }

  for step, panel in wall.mounting_order() {
    var file = List<u8>()
    write_print(wall, panel, step, view_files, bytes => file.extend(bytes))
    (print, across, up) = (Print(file), panel.printed_across, panel.printed_up)
    for y in 0..up.size() {
      expect print.dots(margin + y, margin, margin + across.size())
        == unsplit.row(wall.height - up.end + y)[across.start * 3..across.end * 3]
    }
  }
}

test "a view that's cut short in mid-job fails the job" {
  out: Path = if each(true, false) { "job" } else { "./{"x".repeat(250)}" }
  io.save("view.ppm", "P6 2 1 255 aaabbb")
  views = [ViewFile.open("view.ppm"), ViewFile.open("view.ppm")]
  io.open_to_write("view.ppm").resize(16)
  stripes = Stripes(Pitch { dots: 5, lenses: 2 }, 2)
  wall = Wall(stripes, 50, WallSize { width: 20, height: 5 }, Grid { columns: 2, rows: 1 })
  expect draft.save(
    out,
    system.TreeOptions { max_total_bytes: 1_000_000 },
    (edit folder) => add_job(edit folder, wall, views, ["view.ppm", "view.ppm"]),
  ) fails view_file.BadView { problem: :cut_short, .. }
  expect io.list_names(".") == ["view.ppm"]
}

test "a view that's overwritten in mid-job fails the job" {
  io.save("view.ppm", "P6 2 1 255 aaabbb")
  views = [ViewFile.open("view.ppm"), ViewFile.open("view.ppm")]
  Disk.time += 1_000_000_000
  io.open_to_write("view.ppm").write_at(11, "cccddd")
  stripes = Stripes(Pitch { dots: 5, lenses: 2 }, 2)
  wall = Wall(stripes, 50, WallSize { width: 20, height: 5 }, Grid { columns: 2, rows: 1 })
  expect draft.save(
    "job",
    system.TreeOptions { max_total_bytes: 1_000_000 },
    (edit folder) => add_job(edit folder, wall, views, ["view.ppm", "view.ppm"]),
  ) fails io.Error { reason: :changed, .. }
  expect io.list_names(".") == ["view.ppm"]
}

type Disturbance = overwritten | rewritten_larger | cut_short | replaced | removed

fn disturb(path: Path, how: Disturbance) {
  Disk.time += 1_000_000_000
  match how {
    :overwritten => io.open_to_write(path).write_at(0, noise(20, 50, 7).file())
    :rewritten_larger => io.open_to_write(path).write_at(0, noise(21, 50, 7).file())
    :cut_short => io.open_to_write(path).resize(1500)
    :replaced => io.save(path, noise(20, 50, 7).file())
    :removed => io.remove(path)
  }
}

test "whatever happens to a view, and whenever, a finished print shows it as it was opened" {
  (how, victim, moment) = (each(Disturbance.all), each(0..2), each(0..4))
  views = open_all([noise(20, 50, 0), noise(20, 50, 1)])

  // This print is written in four blocks.
  stripes = Stripes(Pitch { dots: 5, lenses: 2 }, 2)
  wall = Wall(stripes, 50, WallSize { width: 170, height: 170 }, Grid { columns: 1, rows: 1 })
  var undisturbed = List<u8>(), file = List<u8>()
  write_print(wall, wall.panel(0, 0), 0, views, bytes => undisturbed.extend(bytes))
  expect undisturbed.size.ceil_div(block_bytes) == 4

  write_print(wall, wall.panel(0, 0), 0, views, bytes => {
    if file.size == moment * block_bytes {
      disturb("./{victim}.ppm", how) catch e { panic("the fake disk works: {e}") }
    }

    file.extend(bytes)
  }) catch e {
    // An open file is the same whatever becomes of its name, so that's no reason to fail.
    expect how is :overwritten | :rewritten_larger | :cut_short
    expect "{e}".contains("{victim}.ppm")
    return
  }

  expect file == undisturbed
}
