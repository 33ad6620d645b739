// Fills a job's folder with a print for each panel, and the page that says how to mount them.

import file_trees { TreeWriter }
import ./blocks { block_bytes }
import ./panel_page
import ./picture { Picture }
import ./plan
import ./tiff { bytes_per_dot }
import ./wall { Panel, Wall }
import ./weaver { Weaver }

pub fn add_job(edit folder: TreeWriter, wall: Wall, views: [Picture]) {
  for step, panel in wall.mounting_order() {
    folder.add_file("{plan.panel_name(panel)}.tif", write => {
      blocks.regroup(block_bytes, write, add => write_print(wall, panel, step, views, add))
    })
  }

  folder.add_file(
    "mounting.txt",
    add => add("{plan.describe(wall)}\n{plan.instructions(wall.dpi)}"),
  )
}

fn write_print<E>(wall: Wall, panel: Panel, step: Int, views: [Picture], add: fn([u8]) fails E) {
  page = panel_page.lay_out(wall, panel, step)
  area = panel_page.picture_area(panel, wall.dpi)
  rows_above = wall.height - panel.up.end
  var weaver = Weaver(wall, panel.across, views.map(view => view.header.dimensions))
  page.write(add, (y, edit page_row) => {
    if y < area.top or y >= area.bottom() { return }
    weaver.paint_row(
      rows_above + y - area.top,
      edit page_row[area.left * bytes_per_dot..area.right() * bytes_per_dot],
      (view, row, column, edit pixels) => views[view].read(row, column, edit pixels),
    )
  })
}
