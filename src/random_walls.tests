// A helper for other tests, which picks a small wall of any kind at random.

import sim
import ./aim { Aim, close_up }
import ./stripes { Pitch, Stripes }
import ./units { Dpi, Exact }
import ./wall { Grid, Wall, WallSize }

// A column often has just one lens, which aiming can then make narrower than its stripes.
pub fn random_wall(dpi: Dpi, views: Int, bleed: Int, is_aimed: Bool) -> Wall {
  pitch = Pitch { dots: 7 * views + Sim.below(30), lenses: 7 }
  grid = Grid { columns: 1 + Sim.below(8), rows: 1 + Sim.below(3) }
  lenses = grid.columns + Sim.below(2) * Sim.below(10)
  size = WallSize {
    width: length_of((lenses * pitch.dots).ceil_div(7), dpi),
    height: length_of(grid.rows + Sim.below(10), dpi),
  }

  wall = Wall(Stripes(pitch, views), dpi, size, grid, bleed)
  if not is_aimed { return wall }
  spot = Sim.below(wall.width() + 1)
  wall.aimed(Aim { ..close_up(spot), distance: 100 + Sim.below(100) })
}

fn length_of(dots: Int, dpi: Dpi) -> Exact { Exact.units((dots * 25_400_000).ceil_div(dpi)) }
