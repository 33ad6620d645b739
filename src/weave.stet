// Fills a job's folder with a print for each panel, and the page that says how to mount them.

import file_trees { TreeWriter }
import ./blocks { Blocks, block_bytes }
import ./draft { Draft }
import ./panel_page
import ./picture { Picture }
import ./plan
import ./tiff { bytes_per_dot }
import ./wall { Panel, Wall }
import ./weaver { Weaver }

const mounting_name = "mounting.txt"

// `folder` is being saved as `out`.
pub fn add_job(edit folder: TreeWriter, out: Path, wall: Wall, views: [Picture]) {
  mounting = "{plan.describe(wall)}\n{plan.instructions(wall.dpi)}"
  panels = wall.mounting_order()
  if Draft.find(out, () => folder.add_file(mounting_name, add => add(mounting))) is some(found) {
    draft.write_together(panels.size, draft.writer_count(panels.size, views.size), step => {
      panel = panels[step]
      found.add_file(print_name(panel), write => write_print(wall, panel, step, views, write))
    })
  } else {
    for step, panel in panels {
      folder.add_file(print_name(panel), write => write_print(wall, panel, step, views, write))
    }
  }
}

fn print_name(panel: Panel) -> Text { "{plan.panel_name(panel)}.tif" }

fn write_print<E>(wall: Wall, panel: Panel, step: Int, views: [Picture], write: fn([u8]) fails E) {
  page = panel_page.lay_out(wall, panel, step)
  area = panel_page.picture_area(panel, wall.dpi)
  rows_above = wall.height - panel.up.end
  var weaver = Weaver(wall, panel.across, views)
  var output = Blocks(block_bytes)
  page.write(
    bytes => output.add(bytes, write),
    (y, edit page_row) => {
      // The crop marks end at the picture's top and begin at its bottom, and no mark does either in
      // between. So a row keeps what the weaver painted for exactly as long as it should.
      if y < area.top or y >= area.bottom() { return }
      weaver.paint_row(
        rows_above + y - area.top,
        edit page_row[area.left * bytes_per_dot..area.right() * bytes_per_dot],
        views,
      )
    },
  )

  output.finish(write)
}
