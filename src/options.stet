// The command line. The comments beside the fields and cases are the text of --help.

import cli
import ./aim { Distance, RefractiveIndex, Thickness }
import ./calibration { StripCount }
import ./units { Bleed, Dpi, LensWidth, Lpi, LpiStep, Millimeters }
import ./wall { Grid, WallSize }

// Weaves pictures into stripes for a wall of lenticular panels.
pub type Command =
  | calibrate(Calibrate)  // make a page of strips for measuring the lens spacing
  | plan(Plan, Job)       // print the panels' sizes and mounting order, without any pictures
  // make the panels from PPM pictures, listed as they're seen from left to right
  | weave(pictures: Pictures, Job, Weave)

pub Command is cli.Cli

pub data Calibrate {
  dpi: Dpi,                   // the printer's dots per inch
  lpi: Lpi,                   // the spacing that the sheet is sold as, in lenses per inch
  step: LpiStep = 0.02,       // the difference from one strip to the next
  strips: StripCount = 21,    // how many strips to make
  length: Millimeters = 150,  // the length of each strip
  out: cli.File,              // the folder to create
}

pub Calibrate is cli.Cli {
  lpi as "--lpi LPI", step as "--step LPI", length as "--length MM", out as "-o --out FOLDER"
}

pub data Job {
  dpi: Dpi,  // the printer's dots per inch
  lpi: Lpi?,  // the measured spacing, in lenses per inch
  pitch: LensWidth?,  // or as the width of one lens, in mm
  wall: WallSize,  // the size of the whole wall, in mm
  panels: Grid = Grid { columns: 1, rows: 1 },  // how many panels there are across and up
  bleed: Bleed = 0,  // how far to print past each seam, from 0 to 10 mm
  distance: Distance?,  // aim the wall at a visitor this far away, in whole mm
  thickness: Thickness?,  // the lens sheet's thickness, which aiming needs too
  index: RefractiveIndex?,  // the sheet's refractive index (1.56 by default)
  spot: Spot?,  // the visitor's place, from the left edge (the middle by default)
  bench: Distance?,  // the eye's distance while a sheet is bonded (--distance by default)
}
  where (lpi is none) != (pitch is none), "give the spacing by either --lpi or --pitch",
    (distance is not none and thickness is not none)
      or (distance is none
        and thickness is none
        and index is none
        and spot is none
        and bench is none), "aiming a wall needs both --distance and --thickness",
    if spot is some(mm) { mm * 1_000_000 <= wall.width.units },
    "--spot: has to be from 0 to the wall's width"

pub type Spot = Int where 0 <= it <= 1_000_000, "has to be from 0 to the wall's width"

pub Job is cli.Cli {
  lpi as "--lpi LPI",
  pitch as "--pitch MM",
  wall as "--wall WIDTHxHEIGHT",
  panels as "--panels COLUMNSxROWS",
  bleed as "--bleed MM",
  distance as "--distance MM",
  thickness as "--thickness MM",
  index as "--index N",
  spot as "--spot MM",
  bench as "--bench MM"
}

pub data Plan {
  views: ViewCount,  // how many pictures there will be
}

pub Plan is cli.Cli

pub type ViewCount = Int where it >= 2, "has to be at least 2"

pub type Pictures = List<cli.File> where it.size >= 2, "at least two are needed"

pub data Weave {
  out: cli.File,  // the folder to create
}

pub Weave is cli.Cli { out as "-o --out FOLDER" }
