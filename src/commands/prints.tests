// What's on the prints that `weave` saves.

import server/scenarios { CommandResult, read_file_bytes, run_command, write_file }
import ../font
import ../main {
  bytes_at, cap_disk, close_up, files_on_disk, print_at, sample_views, small_job, trimmed,
  with_tool,
}
import ../model { Model }

fn lettering(text: Str) -> List<Text> {
  List.filled_by(7, y => {
    var row = ""
    for x in 0..6 * text.size {
      row.push(if x % 6 < 5 and font.is_inked(text[x / 6], x % 6, y) { '#' } else { '.' })
    }

    row
  })
}

table Sliver | views: Int | columns: Int | width: Int | height: Int | job: Str {
  six        | 12         | 6            | 90         | 47          | "--dpi 600 --lpi 40.12 --wall 4x2 --panels 6x1 --distance 100 --thickness 20"
  eight      | 6          | 8            | 108        | 10          | "--dpi 254 --pitch 1.2 --wall 10.8x1 --panels 8x1 --distance 100 --thickness 20 --index 1 --spot 1 --bleed 0"
}

test "an aimed panel can be too narrow to show every view" with scenarios {
  wall = each(Sliver.all)
  with_tool(() => {
    cap_disk()
    write_file("a.ppm", "P6 1 1 255 abc")
    expect run_command("weave {"a.ppm ".repeat(wall.views)}{wall.job} --out job")
      == CommandResult {}
    expect files_on_disk().count(name => name.ends_with(".tif")) == wall.columns

    panels = List.filled_by(wall.columns, column => trimmed(print_at("job/r1c{column + 1}.tif")))
    for y in 0..wall.height {
      expect panels.flat_map(panel => panel[y]) == "abc".repeat(wall.width).bytes
    }

    expect panels.all(panel => panel.size == wall.height)
  })
}

test "however the wall is divided, its trimmed panels are the unsplit picture" with scenarios {
  (columns, rows) = each((1, 1), (3, 2), (17, 1), (1, 11))
  aiming: Text = each("", "{close_up}", "{close_up} --spot 0", "{close_up} --spot 40 --bench 900")
  with_tool(() => {
    expect run_command("weave a b c {small_job} --panels {columns}x{rows} {aiming} -o job")
      == CommandResult {}

    var picture = List<List<u8>>()
    for row in reverse 0..rows {
      panels =
        List.filled_by(columns, column => trimmed(print_at("job/r{row + 1}c{column + 1}.tif")))
      for y in 0..panels[0].size { picture.push(panels.flat_map(panel => panel[y])) }
    }

    unsplit = Model {
      views: sample_views(),
      numerator: 500,
      denominator: 113,
      lenses: 17,
      height: 11,
    }

    expect picture == List.filled_by(11, y => unsplit.row(y))
  })
}

test "each print goes on past its cuts with the unsplit picture, and no further" with scenarios {
  (columns, rows) = each((3, 3), (17, 1), (1, 11))
  (mm, bleed) = each(("0.001", 1), ("1.1", 3), ("10", 20))
  aiming: Text = each("", "{close_up} --spot 0")
  unsplit = Model {
    views: sample_views(),
    numerator: 500,
    denominator: 113,
    lenses: 17,
    height: 11,
  }

  with_tool(() => {
    job = "weave a b c {small_job} --panels {columns}x{rows} {aiming}"
    expect run_command("{job} -o plain") == CommandResult {}
    expect run_command("{job} --bleed {mm} -o job") == CommandResult {}

    var top = 0
    for row in reverse 1..=rows {
      var left = 0
      height = trimmed(print_at("plain/r{row}c1.tif")).size
      for column in 1..=columns {
        print = print_at("job/r{row}c{column}.tif")
        kept = trimmed(print_at("plain/r{row}c{column}.tif"))
        expect trimmed(print) == kept

        // The picture is 75 dots by 11, and the margin is 24.
        width = kept[0].size / 3
        (from_x, to_x) = (max(left - bleed, 0), min(left + width + bleed, 75))
        (from_y, to_y) = (max(top - bleed, 0), min(top + height + bleed, 11))
        expect print.height == to_y - from_y + 48
        for y in from_y..to_y {
          expect print.dots(24 + y - from_y, 24, 24 + to_x - from_x)
            == unsplit.row(y)[from_x * 3..to_x * 3]
        }

        expect print.sketch().sum(line => line.count("o")) == (to_x - from_x) * (to_y - from_y)
        left += width
      }

      top += height
    }
  })
}

test "a bleed is whole beside the crop marks, where the views' rows don't change" with scenarios {
  with_tool(() => {
    cap_disk()
    write_file("a.ppm", "P6 1 1 255 z00")
    write_file("b.ppm", "P6 1 1 255 00z")
    job = "--dpi 254 --pitch 1 --wall 20x10 --panels 2x2 --bleed 0.4"
    expect run_command("weave a.ppm b.ppm {job} --out job") == CommandResult {}

    // Each picture is 104 dots by 54, in a margin of 144.
    unsplit = ("00z".repeat(5) + "z00".repeat(5)).repeat(20)
    for (name, left) in [("r1c1", 0), ("r1c2", 96), ("r2c1", 0), ("r2c2", 96)] {
      print = print_at("job/{name}.tif")
      for y in 144..198 {
        expect print.dots(y, 144, 248) == unsplit.bytes[left * 3..(left + 104) * 3]
      }

      for y in [143, 198] { expect print.dots(y, 144, 248).all(byte => byte == 255) }
    }
  })
}

test "a bleed changes no print if it's 0, or if there's no seam" with scenarios {
  (columns, bleed) = each((2, 0), (1, 10))
  with_tool(() => {
    job = "weave a b c {small_job} --panels {columns}x1"
    expect run_command("{job} -o plain") == CommandResult {}
    expect run_command("{job} --bleed {bleed} -o job") == CommandResult {}
    for column in 1..=columns {
      expected = bytes_at("plain/r1c{column}.tif")
      expect read_file_bytes("job/r1c{column}.tif") == expected
    }
  })
}

test "each print is labeled with its own name and step" with scenarios {
  // With the long name, the unfinished folder isn't in its usual place.
  out: Text = if each(true, false) { "job" } else { "x".repeat(250) }
  with_tool(() => {
    expect run_command("weave a b --dpi 50 --lpi 10 --wall 150x2 --panels 3x2 -o {out}")
      == CommandResult {}
    for step, name in ["r1c1", "r1c2", "r1c3", "r2c1", "r2c2", "r2c3"] {
      label = print_at("{out}/{name}.tif").sketch()[1..8].map(row => copy row[27..93])
      expect label == lettering("^ {name.upper_ascii()}  {step + 1}/6")
    }
  })
}
