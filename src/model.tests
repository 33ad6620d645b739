// The unsplit picture, made slowly from the spec's words. It calls nothing of the program's.

import random

pub data View { width: Int, height: Int, pixels: List<u8> }

pub fn noise(width: Int, height: Int, seed: Int) -> View {
  var rng = random.new(u64(seed))
  View { width, height, pixels: List.filled_by(width * height * 3, _ => u8(rng.below(256))) }
}

pub fn View.file(self) -> List<u8> { concat(["P6\n{@width} {@height}\n255\n", @pixels]) }

// A lens is numerator / denominator dots wide.
pub data Model { views: List<View>, numerator: Int, denominator: Int, lenses: Int, height: Int }

// Walks along the stripes, and gives each one the dots whose centers are before its right edge.
pub fn Model.row(self, y: Int) -> List<u8> {
  var bytes = List<u8>(), dots = 0, stripes = 0
  for lens in 0..@lenses {
    for view in reverse @views {
      stripes += 1
      row = (2 * y + 1) * view.height / (2 * @height)
      column = (2 * lens + 1) * view.width / (2 * @lenses)
      at = (row * view.width + column) * 3
      while (2 * dots + 1) * @views.size * @denominator < 2 * stripes * @numerator {
        bytes.extend(view.pixels[at..at + 3])
        dots += 1
      }
    }
  }

  bytes
}
