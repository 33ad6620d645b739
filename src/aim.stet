// Where the real lenses go, on a wall that's aimed at one visitor.
//
// The stripes lie a little behind the lenses, so the spacing that's measured by eye is the
// stripes', and the real lenses are narrower. Each one belongs on the line from the visitor's eye
// to its own stripes. Positions are in dots from the wall's left edge, and each is rounded once.

must not panic

part proofs/aim

import ./fraction { Fraction, ratio, whole }
import ./stripes { Lens, Pitch, Position, Stripes }
import ./units { Dots, Thousandths, Ticks, ticks_per_dot, ticks_per_half_dot }

// In millimeters.
pub type Distance = Int where 100 <= it <= 100_000, "has to be from 100 to 100000"
pub type Thickness = Thousandths where 0.001 <= it <= 20, "has to be from 0.001 to 20"

pub type RefractiveIndex = Thousandths where 1 <= it <= 2, "has to be from 1 to 2"

pub data Aim {
  distance: Distance,  // from the visitor to the wall
  spot: Ticks,         // from the wall's left edge to the visitor
  thickness: Thickness,
  index: RefractiveIndex,
  bench: Distance,  // from the eye to a sheet that's being bonded
}

// How far behind the lenses the stripes seem to be, in millimeters.
pub spec fn Aim.depth(self) -> Fraction { ratio(@thickness.units, @index.units) }

// The exact left edge of a real lens. Lenses go on beyond both ends of the wall.
pub spec fn Aim.boundary(self, pitch: Pitch, lens: Int) -> Fraction {
  (spot, spacing) = (ratio(@spot, ticks_per_dot), ratio(pitch.dots, pitch.lenses))
  distance = whole(@distance)
  spot.plus(whole(lens).times(spacing).minus(spot).times(distance).over(distance.plus(@depth())))
}

// The depth is thickness / index, so these lengths are all multiplied by the index to keep them
// whole. Only their ratios mean anything.
pub fn Aim.eye_to_lens(self) -> i128 { @distance * @index.units }
pub fn Aim.lens_to_print(self) -> i128 { @thickness.units }
pub fn Aim.eye_to_print(self) -> i128 { @eye_to_lens() + @lens_to_print() }

// Returns the first dot under a real lens.
pub fn Aim.lens_start(self, pitch: Pitch, lens: Lens) -> Position {
  claim @boundary(pitch, lens).rounds_to(result)

  // The boundary is a weighted mean of where the lens's stripes start, and the spot.
  numerator =
    @eye_to_lens() * lens * pitch.dots * ticks_per_dot + @lens_to_print() * @spot * pitch.lenses
  denominator = @eye_to_print() * pitch.lenses * ticks_per_dot
  prove lens * pitch.dots <= pitch.lenses * (1 << 52)
  Int(numerator.div_round(denominator, :half_down) else never)
}

pub spec fn Aim.lens_center(self, pitch: Pitch, lens: Int) -> Fraction {
  opaque

  @boundary(pitch, lens).plus(@boundary(pitch, lens + 1)).over(whole(2))
}

// The point of the print that's seen through a lens's center, from in front of the panel's middle.
spec fn Aim.seen_from_bench(self, center: Fraction, middle: Fraction) -> Fraction {
  opaque

  center.plus(center.minus(middle).times(@depth()).over(whole(@bench)))
}

// The exact center of a lens's alignment line, on the panel whose edges are `left` and `right`.
pub spec fn Aim.line_center(self, pitch: Pitch, left: Int, right: Int, lens: Int) -> Fraction {
  @seen_from_bench(@lens_center(pitch, lens), ratio(left + right, 2))
}

// Whether a dot's center is within half a stripe of a point. Of two dots that are just that far,
// it's the left one.
pub spec fn is_within_half_stripe(dot: Int, point: Fraction, stripes: Stripes) -> Bool {
  opaque

  center = ratio(2 * dot + 1, 2)
  half_stripe = ratio(stripes.pitch.dots, 2 * stripes.views * stripes.pitch.lenses)
  not center.is_below(point.minus(half_stripe)) and center.is_below(point.plus(half_stripe))
}

// Any lens at all. An `any` over Int would stop at 64 bits.
spec data AnyLens { number: Int }

pub spec fn Aim.has_line_at(self, stripes: Stripes, left: Int, right: Int, dot: Int) -> Bool {
  opaque

  any lens: AnyLens {
    is_within_half_stripe(dot, @line_center(stripes.pitch, left, right, lens.number), stripes)
  }
}

// Evenly spaced lines, of which line n begins at start + n * period. The lengths are in a unit
// that's small enough to make them all whole.
pub type Lines { half_dot: i128, start: i128, period: i128, width: i128 }
  where 0 < half_dot <= 3 << 94, -(1 << 120) <= start <= 1 << 120, period > 0

// A frame reaches a little beyond its panel, and so beyond both ends of the wall.
pub type FrameDot = Int where -(5 << 28) <= it <= 5 << 28

pub fn Lines.has(self, dot: FrameDot) -> Bool {
  (@half_dot * (2 * dot + 1) - @start).floor_mod(@period) < @width
}

// Returns the alignment lines of the panel whose edges are `left` and `right`.
pub fn Aim.lines(self, stripes: Stripes, left: Dots, right: Dots) -> Lines {
  claim every dot: FrameDot { result.has(dot) == @has_line_at(stripes, left, right, dot) }

  pitch = stripes.pitch
  bench_to_lens: i128 = @bench * @index.units
  bench_to_print = bench_to_lens + @lens_to_print()
  scale = @eye_to_print() * bench_to_lens * ticks_per_half_dot

  // This is `line_center` for lens 0, multiplied out.
  half_period = @eye_to_lens() * bench_to_print * ticks_per_half_dot * pitch.dots
  middle = (left + right) * ticks_per_half_dot
  center = half_period
    + (bench_to_print * @spot - @eye_to_print() * middle) * @lens_to_print() * pitch.lenses

  // Half a stripe needn't be whole, but a dot's center is, so rounding these changes no dot.
  before = scale * pitch.dots / stripes.views
  after = (scale * pitch.dots).div_round(stripes.views, :ceiling) else never
  lines = Lines {
    half_dot: scale * pitch.lenses,
    start: center - before,
    period: 2 * half_period,
    width: before + after,
  }

  prove every dot: FrameDot { lines.has(dot) == @has_line_at(stripes, left, right, dot) } by {
    lines_are_exact(self, stripes, left, right, lines, dot)
  }

  lines
}

// A sheet is bonded with each lens's center between the bench's eye and that lens's line. Through
// that center, a visitor at the spot sees the exact middle of the lens's stripes, on any panel.
pub proof fn the_visitor_sees_the_middle_stripe(
  aim: Aim,
  pitch: Pitch,
  left: Int,
  right: Int,
  lens: Int,
) {
  spec (bench, distance) = (whole(aim.bench), whole(aim.distance))
  spec line = aim.line_center(pitch, left, right, lens)
  spec bonded = along_ray(ratio(left + right, 2), line, bench.plus(aim.depth()), bench)
  spec seen =
    along_ray(ratio(aim.spot, ticks_per_dot), bonded, distance, distance.plus(aim.depth()))
  claim bonded.equals(aim.lens_center(pitch, lens))
  claim seen.equals(ratio((2 * lens + 1) * pitch.dots, 2 * pitch.lenses))

  center_multiplied_out(aim, pitch, lens)
  bonding_finds_the_center(aim, aim.lens_center(pitch, lens), left + right)
  equal_fractions(bonded, aim.lens_center(pitch, lens), aim.short_center(pitch, lens))
  ray_finds_the_middle(aim, pitch, lens, bonded)
}

// A straight ray from `eye` is at `point` when it has gone `from` toward the print. This is where
// it is when it has gone `to`.
spec fn along_ray(eye: Fraction, point: Fraction, from: Fraction, to: Fraction) -> Fraction {
  opaque

  eye.plus(point.minus(eye).times(to).over(from))
}
