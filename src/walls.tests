// Small walls of every kind, for the tests that draw them.

import sim
import ./aim { Aim, ticks_per_dot }
import ./stripes { Pitch, Stripes }
import ./units { Dpi, Exact }
import ./wall { Grid, Wall, WallSize }

// A column often has just one lens, which aiming can then make narrower than its stripes.
pub fn draw_wall(dpi: Dpi, views: Int, bleed: Int, is_aimed: Bool) -> Wall {
  pitch = Pitch { dots: 7 * views + Sim.below(30), lenses: 7 }
  grid = Grid { columns: 1 + Sim.below(8), rows: 1 + Sim.below(3) }
  lenses = grid.columns + Sim.below(2) * Sim.below(10)
  size = WallSize {
    width: length_of((lenses * pitch.dots).ceil_div(7), dpi),
    height: length_of(grid.rows + Sim.below(10), dpi),
  }

  wall = Wall(Stripes(pitch, views), dpi, size, grid, bleed)
  if not is_aimed { return wall }
  spot = Sim.below(wall.width() + 1) * ticks_per_dot
  wall.aimed(Aim { distance: 100 + Sim.below(100), spot, thickness: 20, index: 1, bench: 100 })
}

fn length_of(dots: Int, dpi: Dpi) -> Exact { Exact.units((dots * 25_400_000).ceil_div(dpi)) }
