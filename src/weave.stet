// Fills a job's folder with a print for each panel, and the page that says how to mount them.

import ./blocks { Blocks, block_bytes }
import ./draft/draft { Draft }
import ./draft/writers { writer_count }
import ./mounting
import ./page { Area, Page }
import ./panel_page
import ./plan
import ./tiff { bytes_per_dot }
import ./unsplit { Files, are_held, is_row_from }
import ./view_file { ViewFile }
import ./wall { Panel, Wall }
import ./weaver { Weaver }

// `names` has each view's name as it was typed, which its Path doesn't always keep.
pub fn add_job(edit folder: Draft, wall: Wall, views: [ViewFile], names: [Text]) {
  require names.size == views.size

  text = mounting.text(wall, names)
  folder.add_file(mounting.file_name, (edit file) => file.add(text))

  panels = wall.mounting_order()
  writers = writer_count(panels.size, views.size)
  folder.add_files(panels.map(print_name), writers, (step, edit file) => {
    write_print(wall, panels[step], step, views, bytes => file.add(bytes))
  })
}

fn print_name(panel: Panel) -> Text { "{plan.panel_name(panel)}.tif" }

// What was passed to `write`, and the same bytes cut into the page's rows.
spec data Printed { file: List<u8>, rows: List<List<u8>> }

fn write_print<E>(
  wall: Wall,
  panel: Panel,
  step: Int,
  views: [ViewFile],
  write: fn([u8]) fails E,
) -> ignorable ProofOnly<Printed> {
  spec layout = panel_page.lay_out(wall, panel, step)

  // The file is a header and every row of the page.
  claim if succeeds {
    result.file == layout.image.header() + result.rows.flat_map(row => row)
      and result.rows.size == layout.image.height
      and every row in result.rows { row.size == layout.image.width * 3 }
  }

  // It has the panel's part of the unsplit picture and its bleed, dot for dot.
  claim layout.page().contains(layout.woven)
    and layout.woven.width == panel.printed_across.size()
    and layout.woven.height == panel.printed_up.size()
  claim every files: Files {
    if succeeds and are_held(views, files) {
      shows_panel(result.rows, layout.woven, wall, panel, views, files)
    }
  } except [write]

  // Trimming it leaves just the panel's part.
  claim panel.printed_across.start + layout.trim.left - layout.woven.left == panel.across.start
    and panel.printed_up.end - (layout.trim.top - layout.woven.top) == panel.up.end
    and layout.trim.width == panel.across.size()
    and layout.trim.height == panel.up.size()

  // None of the picture gets into the margin.
  claim if succeeds {
    every y, row in result.rows { has_clean_margin(row, y, layout.page(), layout.woven) }
  }

  page = panel_page.lay_out(wall, panel, step).page()
  woven = panel_page.woven_area(panel, wall.dpi)
  edges = page.edges()
  rows_above = wall.height - panel.printed_up.end
  var weaver = Weaver(wall, panel.printed_across, views)
  var output = Blocks(block_bytes), row = page.blank_row()
  spec var rows = List<List<u8>>()

  output.add(page.image.header(), write)
  for y in 0..page.image.height {
    invariant rows.size == y and output.added() == page.image.header() + rows.flat_map(done => done)
    invariant row.size == page.image.width * 3 and every done in rows { done.size == row.size }
    invariant every above, done in rows { has_clean_margin(done, above, page, woven) }
    invariant if y == 0 { row.all(byte => byte == 255) }
    invariant has_clean_margin(row, y - 1, page, woven)
    invariant weaver.wall == wall and weaver.across == panel.printed_across
    invariant if y <= woven.top { weaver.is_new(views) }

    // Within the woven area, the row above is as the weaver left it.
    invariant every files: Files {
      if are_held(views, files) and woven.top < y < woven.top + woven.height {
        weaver.is_ready(part_in(row, woven), views, files)
      }
    }

    invariant every files: Files {
      if are_held(views, files) { shows_panel(rows, woven, wall, panel, views, files) }
    }

    // There may be no edge just below the woven area, but its last row has to be painted out.
    if edges.has(y) or y == woven.bottom() { page.paint_around(woven, y, edit row) }
    if woven.top <= y < woven.bottom() {
      edit dots = row[woven.left * bytes_per_dot..woven.right() * bytes_per_dot]
      weaver.paint_row(rows_above + y - woven.top, edit dots, views)
    }

    output.add(row, write)
    spec rows = rows + [row]
  }

  for view in views { view.check_unchanged() }
  file = output.finish(write)
  proof_only(Printed { file, rows })
}

// Whether a page's first `rows` have the panel's part of the unsplit picture and its bleed, as far
// as they go.
spec fn shows_panel(
  rows: [List<u8>],
  woven: Area,
  wall: Wall,
  panel: Panel,
  views: [ViewFile],
  files: Files,
) -> Bool {
  every y, row in rows {
    wall_row = wall.height - panel.printed_up.end + y - woven.top
    if woven.top <= y < woven.top + woven.height {
      is_row_from(part_in(row, woven), wall, views, files, panel.printed_across.start, wall_row)
    }
  }
}

spec fn part_in(row: [u8], woven: Area) -> [u8] {
  (start, end) = (woven.left * 3, (woven.left + woven.width) * 3)
  if 0 <= start and end <= row.size { row[start..end] } else { [] }
}

// Whether a row is white wherever it's neither woven nor marked.
spec fn has_clean_margin(row: [u8], y: Int, page: Page, woven: Area) -> Bool {
  every at, byte in row {
    byte == 255 or woven.has(at / 3, y) or page.is_marked(at / 3, y)
  }
}
