// Turns a job's options, as they were typed, into the wall that they describe.

import ./aim { Aim, RefractiveIndex }
import ./options { Job, ViewCount }
import ./stripes { Pitch, Stripes, TooManyViews }
import ./units { dots_to_cover, ticks_per_half_dot, ticks_per_millimeter }
import ./wall { Wall, dots_fit, lenses_fit }

const default_index: RefractiveIndex = 1.56

pub fn wall_for(job: Job, views: ViewCount) -> Wall {
  // As it was typed, a lens is `dots` / `lenses` dots wide, and the wall has exactly that ratio.
  spec dots = job.dpi * if job.pitch is some(width) { width.units } else { 1_000_000 }
  spec lenses = if job.lpi is some(typed) { typed.units } else { 25_400_000 }
  claim if succeeds {
    result.stripes.pitch.dots * lenses == result.stripes.pitch.lenses * dots
  }

  // It's refused for its views exactly when each would get less than a dot.
  claim (fails TooManyViews) == (dots < views * lenses)

  claim if succeeds {
    result.stripes.views == views
      and result.dpi == job.dpi
      and result.grid == job.panels
      and lenses_fit(result.lenses, result.stripes.pitch, job.wall.width, job.dpi)
      and not lenses_fit(result.lenses + 1, result.stripes.pitch, job.wall.width, job.dpi)
      and dots_fit(result.height, job.wall.height, job.dpi)
      and not dots_fit(result.height + 1, job.wall.height, job.dpi)
  }

  // Its bleed is the fewest dots that cover what was typed. An inch is 25,400 of those units.
  claim if succeeds {
    (result.bleed - 1) * 25_400 < job.bleed.units * job.dpi <= result.bleed * 25_400
  }

  // It's aimed as it was typed, or by the defaults. A dot has 254 ticks, so an inch has 254 * dpi.
  claim if succeeds { (result.aim is none) == (job.distance is none) }
  claim if succeeds and result.aim is some(aim) {
    aim.distance == job.distance
      and aim.thickness == job.thickness
      and aim.index == (job.index else 1.56)
      and aim.bench == (job.bench else aim.distance)
      and if job.spot is some(mm) {
        aim.spot == mm * 10 * job.dpi
      } else {
        2 * aim.spot == 254 * result.width()
      }
  }

  stripes = Stripes(pitch_of(job), views)
  unaimed = Wall(stripes, job.dpi, job.wall, job.panels, dots_to_cover(job.bleed, job.dpi))
  if aim_of(job, unaimed.width()) is some(aim) { unaimed.aimed(aim) } else { unaimed }
}

fn pitch_of(job: Job) -> Pitch {
  if job.lpi is some(lpi) { return units.pitch_of_lpi(lpi, job.dpi) }
  units.pitch_of_width(job.pitch else never, job.dpi)
}

// This is the only code that reads the five options for aiming, and the rest has the Aim. They
// can't be parsed straight into one, since the default spot depends on the picture's width in dots.
fn aim_of(job: Job, picture_width: Int) -> Aim? {
  (distance, thickness) = (try job.distance, try job.thickness)
  spot = if job.spot is some(mm) {
    mm * ticks_per_millimeter(job.dpi)
  } else {
    picture_width * ticks_per_half_dot
  }

  Aim {
    distance,
    spot,
    thickness,
    index: job.index else default_index,
    bench: job.bench else distance,
  }
}
