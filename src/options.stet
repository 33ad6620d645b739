// The command line. The comments beside the fields and cases are the text of --help.

import cli
import ./aim { Aim, Distance, RefractiveIndex, Thickness }
import ./calibration { StripCount }
import ./stripes { Stripes, TooManyViews }
import ./units {
  Bleed, Dpi, LensWidth, Lpi, LpiStep, Millimeters, ticks_per_half_dot, ticks_per_millimeter,
}
import ./wall { Grid, Wall, WallSize, dots_fit, lenses_fit }

// Weaves pictures into stripes for a wall of lenticular panels.
pub type Command =
  | calibrate(Calibrate)  // make a page of strips for measuring the lens spacing
  | plan(Plan, Job)       // print the panels' sizes and mounting order, without any pictures
  // make the panels from PPM pictures, listed as they're seen from left to right
  | weave(pictures: Pictures, Job, Weave)

pub Command is cli.Cli

pub data Calibrate {
  dpi: Dpi,                   // the printer's dots per inch
  lpi: Lpi,                   // the spacing that the sheet is sold as, in lenses per inch
  step: LpiStep = 0.02,       // the difference from one strip to the next
  strips: StripCount = 21,    // how many strips to make
  length: Millimeters = 150,  // the length of each strip
  out: cli.File,              // the folder to create
}

pub Calibrate is cli.Cli {
  lpi as "--lpi LPI", step as "--step LPI", length as "--length MM", out as "-o --out FOLDER"
}

pub data Job {
  dpi: Dpi,  // the printer's dots per inch
  lpi: Lpi?,  // the measured spacing, in lenses per inch
  pitch: LensWidth?,  // or as the width of one lens, in mm
  wall: WallSize,  // the size of the whole wall, in mm
  panels: Grid = Grid { columns: 1, rows: 1 },  // how many panels there are across and up
  bleed: Bleed = 0,  // how far to print past each seam, from 0 to 10 mm
  distance: Distance?,  // aim the wall at a visitor this far away, in whole mm
  thickness: Thickness?,  // the lens sheet's thickness, which aiming needs too
  index: RefractiveIndex?,  // the sheet's refractive index (1.56 by default)
  spot: Spot?,  // the visitor's place, from the left edge (the middle by default)
  bench: Distance?,  // the eye's distance while a sheet is bonded (--distance by default)
}
  where (lpi is none) != (pitch is none), "give the spacing by either --lpi or --pitch",
    (distance is not none and thickness is not none)
      or (distance is none
        and thickness is none
        and index is none
        and spot is none
        and bench is none), "aiming a wall needs both --distance and --thickness",
    if spot is some(mm) { mm * 1_000_000 <= wall.width.units },
    "--spot: has to be from 0 to the wall's width"

pub type Spot = Int where 0 <= it <= 1_000_000, "has to be from 0 to the wall's width"

const default_index: RefractiveIndex = 1.56

pub Job is cli.Cli {
  lpi as "--lpi LPI",
  pitch as "--pitch MM",
  wall as "--wall WIDTHxHEIGHT",
  panels as "--panels COLUMNSxROWS",
  bleed as "--bleed MM",
  distance as "--distance MM",
  thickness as "--thickness MM",
  index as "--index N",
  spot as "--spot MM",
  bench as "--bench MM"
}

pub data Plan {
  views: ViewCount,  // how many pictures there will be
}

pub Plan is cli.Cli

pub type ViewCount = Int where it >= 2, "has to be at least 2"

pub type Pictures = List<cli.File> where it.size >= 2, "at least two are needed"

pub data Weave {
  out: cli.File,  // the folder to create
}

pub Weave is cli.Cli { out as "-o --out FOLDER" }

pub fn Job.lay_out(self, views: ViewCount) -> Wall {
  // As it was typed, a lens is `dots` / `lenses` dots wide, and the wall has exactly that ratio.
  spec dots = @dpi * if @pitch is some(width) { width.units } else { 1_000_000 }
  spec lenses = if @lpi is some(typed) { typed.units } else { 25_400_000 }
  claim if succeeds {
    result.stripes.pitch.dots * lenses == result.stripes.pitch.lenses * dots
  }

  // It's refused for its views exactly when each would get less than a dot.
  claim (fails TooManyViews) == (dots < views * lenses)

  claim if succeeds {
    result.stripes.views == views
      and result.dpi == @dpi
      and result.grid == @panels
      and lenses_fit(result.lenses, result.stripes.pitch, @wall.width, @dpi)
      and not lenses_fit(result.lenses + 1, result.stripes.pitch, @wall.width, @dpi)
      and dots_fit(result.height, @wall.height, @dpi)
      and not dots_fit(result.height + 1, @wall.height, @dpi)
  }

  // Its bleed is the fewest dots that cover what was typed. An inch is 25,400 of those units.
  claim if succeeds {
    (result.bleed - 1) * 25_400 < @bleed.units * @dpi <= result.bleed * 25_400
  }

  // It's aimed as it was typed, or by the defaults. A dot has 254 ticks, so an inch has 254 * dpi.
  claim if succeeds { (result.aim is none) == (@distance is none) }
  claim if succeeds and result.aim is some(aim) {
    aim.distance == @distance
      and aim.thickness == @thickness
      and aim.index == (@index else 1.56)
      and aim.bench == (@bench else aim.distance)
      and if @spot is some(mm) {
        aim.spot == mm * 10 * @dpi
      } else {
        2 * aim.spot == 254 * result.width()
      }
  }

  pitch = if @lpi is some(lpi) {
    units.pitch_of_lpi(lpi, @dpi)
  } else {
    units.pitch_of_width(@pitch else never, @dpi)
  }

  unaimed = Wall(Stripes(pitch, views), @dpi, @wall, @panels, units.dots_to_cover(@bleed, @dpi))
  distance = @distance else return unaimed
  spot = if @spot is some(mm) {
    mm * ticks_per_millimeter(@dpi)
  } else {
    unaimed.width() * ticks_per_half_dot
  }

  unaimed.aimed(Aim {
    distance,
    spot,
    thickness: @thickness else never,
    index: @index else default_index,
    bench: @bench else distance,
  })
}
