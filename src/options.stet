// The command line. The comments beside the fields and cases are the text of --help.

import cli
import ./stripes { Stripes }
import ./units { Dpi, LensWidth, Lpi }
import ./wall { Grid, Wall, WallSize }

// Weaves pictures into stripes for a wall of lenticular panels.
pub type Command =
  | plan(Plan, Job)  // print the panels' sizes and mounting order, without any pictures

pub Command is cli.Cli

pub data Job {
  dpi: Dpi,                                     // the printer's dots per inch
  lpi: Lpi?,                                    // the measured spacing, in lenses per inch
  pitch: LensWidth?,                            // or as the width of one lens, in mm
  wall: WallSize,                               // the size of the whole wall, in mm
  panels: Grid = Grid { columns: 1, rows: 1 },  // how many panels there are across and up
} where (lpi is none) != (pitch is none), "give the spacing by either --lpi or --pitch"

pub Job is cli.Cli {
  lpi as "--lpi LPI",
  pitch as "--pitch MM",
  wall as "--wall WIDTHxHEIGHT",
  panels as "--panels COLUMNSxROWS"
}

pub data Plan {
  views: ViewCount,  // how many pictures there will be
}

pub Plan is cli.Cli

pub type ViewCount = Int where it >= 2, "has to be at least 2"

pub fn Job.lay_out(self, views: ViewCount) -> Wall {
  pitch = if @lpi is some(lpi) {
    units.pitch_of_lpi(lpi, @dpi)
  } else {
    units.pitch_of_width(@pitch else never, @dpi)
  }

  Wall(Stripes(pitch, views), @dpi, @wall, @panels)
}
