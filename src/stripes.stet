// Where the lenses and the stripes fall among the printer's dots.
//
// Dots, stripes and lenses are all counted from 0 at the left edge of the wall, and never from the
// edge of a panel. Each position comes straight from an exact ratio and is rounded once, so no
// error is carried from one lens to the next. A dot belongs to the stripe that its center lies in.

must not panic

// These ranges keep the arithmetic within an Int, and are far beyond any wall.
pub type Term = Int where 1 <= it <= 1 << 48
pub type Position = Int where 0 <= it <= 1 << 54
pub type SignedPosition = Int where -(1 << 54) <= it <= 1 << 54
pub type Lens = Int where 0 <= it <= 1 << 32

// The width of a lens: so many dots are exactly as wide as so many lenses.
pub data Pitch { dots: Term, lenses: Term } where dots / lenses < 1 << 20, lenses <= 10_000_000_000

// Returns the first dot under a lens.
pub fn Pitch.lens_start(self, lens: Lens) -> Position {
  claim is_nearest(result, lens * @dots, @lenses)

  lens.mul_div(@dots, @lenses, :half_down) else never
}

// The lens that a dot's center is under. Beyond the wall's left edge, both are negative.
pub spec fn Pitch.lens_over(self, dot: Int) -> Int {
  opaque

  claim 2 * result * @dots <= (2 * dot + 1) * @lenses < 2 * (result + 1) * @dots

  ((2 * dot + 1) * @lenses).floor_div(2 * @dots)
}

// Whether `whole` is within a half of the fraction, and is the lower number if two are.
pub spec fn is_nearest(whole: Int, numerator: Int, denominator: Int) -> Bool {
  -denominator <= 2 * (whole * denominator - numerator) < denominator
}

pub data TooManyViews { views: Int, room: Int }

pub TooManyViews is Shown {
  fn text(self) -> Text {
    "each of {@views} views would get less than one dot per lens: there's only room for {@room}"
  }
}

// Lenses that are each divided into one stripe for every view.
pub type Stripes { pub readonly pitch: Pitch, pub readonly views: Term }
  claim @views * @pitch.lenses <= @pitch.dots

pub fn Stripes.new(pitch: Pitch, views: Int) -> Stripes {
  require views >= 1

  // A job is refused exactly when a view's share of a lens is less than a dot.
  claim fails == (pitch.dots < views * pitch.lenses)
  claim if succeeds { result.pitch == pitch and result.views == views }

  room = pitch.dots / pitch.lenses
  if views > room { fail TooManyViews { views, room } }
  Stripes { pitch, views }
}

fn Stripes.stripe_at(self, dot: Position) -> Position {
  // The dot's center lies between the exact edges of the stripe.
  claim 2 * result * @pitch.dots <= (2 * dot + 1) * @views * @pitch.lenses
  claim (2 * dot + 1) * @views * @pitch.lenses < 2 * (result + 1) * @pitch.dots

  (2 * dot + 1).mul_div(@views * @pitch.lenses, 2 * @pitch.dots, :floor) else never
}

pub fn Stripes.lens_at(self, dot: Position) -> Position {
  // The dot's center lies between the exact edges of the lens.
  claim 2 * result * @pitch.dots <= (2 * dot + 1) * @pitch.lenses < 2 * (result + 1) * @pitch.dots

  @stripe_at(dot) / @views
}

// View 0 is the one that's seen from the left. A lens reverses what's under it, so that view has
// the rightmost stripe.
pub fn Stripes.view_at(self, dot: Position) -> Position {
  claim result < @views
  claim @stripe_at(dot) == (@lens_at(dot) + 1) * @views - 1 - result

  @views - 1 - @stripe_at(dot) % @views
}

// Whether a dot is on the line that runs down the middle of its lens, and is as wide as one stripe.
// The lines go on beyond the wall's left edge, as a lens sheet does before it's trimmed.
pub fn Stripes.is_on_center_line(self, dot: SignedPosition) -> Bool {
  claim result == @is_centered(dot, @pitch.lens_over(dot))

  half_stripes = (2 * dot + 1).mul_div(@views * @pitch.lenses, @pitch.dots, :floor) else never
  spec lens = @pitch.lens_over(dot)
  prove 2 * lens * @views <= half_stripes < 2 * (lens + 1) * @views
  prove half_stripes.floor_mod(2 * @views) == half_stripes - 2 * lens * @views
  @views - 1 <= half_stripes.floor_mod(2 * @views) <= @views
}

// Whether a dot's center is within half a stripe of a lens's exact center. Of two dots that are
// just that far, it's the left one.
pub spec fn Stripes.is_centered(self, dot: Int, lens: Int) -> Bool {
  distance = (2 * dot + 1) * @pitch.lenses - (2 * lens + 1) * @pitch.dots
  -@pitch.dots <= distance * @views < @pitch.dots
}

// However narrow the stripes are, no lens is left without its line.
pub proof fn every_lens_has_a_center_line(stripes: Stripes, lens: Lens) {
  claim any dot: Position {
    stripes.lens_at(dot) == lens and stripes.is_on_center_line(dot)
  }

  denominator = stripes.views * stripes.pitch.lenses
  edge = ((2 * lens + 1) * stripes.views - 1) * stripes.pitch.dots
  start = (edge + denominator - 1) / (2 * denominator)
  prove 0 <= edge <= (2 * lens + 1) * denominator * (1 << 20)
  prove stripes.is_centered(start, lens)
  prove stripes.lens_at(start) == lens and stripes.is_on_center_line(start)
}

// Every stripe is printed from the dot that's nearest to its exact edge.
pub proof fn stripes_never_drift(stripes: Stripes, stripe: Int, start: Int, dot: Position) {
  require is_nearest(start, stripe * stripes.pitch.dots, stripes.views * stripes.pitch.lenses)

  claim (stripes.stripe_at(dot) >= stripe) == (dot >= start)
}

// A cut at the start of a lens leaves all of each lens's dots on one side.
pub proof fn cuts_keep_lenses_whole(stripes: Stripes, lens: Lens, dot: Position) {
  claim (stripes.lens_at(dot) >= lens) == (dot >= stripes.pitch.lens_start(lens))

  // A lens starts where its first stripe does.
  stripes_never_drift(stripes, lens * stripes.views, stripes.pitch.lens_start(lens), dot)
}

// However the rounding falls, no view is missing from any lens.
pub proof fn every_lens_has_every_view(stripes: Stripes, lens: Lens, view: Int) {
  require 0 <= view < stripes.views

  claim any dot: Position {
    stripes.lens_at(dot) == lens and stripes.view_at(dot) == view
  }

  stripe = (lens + 1) * stripes.views - 1 - view
  denominator = stripes.views * stripes.pitch.lenses
  start = (2 * stripe * stripes.pitch.dots + denominator - 1) / (2 * denominator)
  prove is_nearest(start, stripe * stripes.pitch.dots, denominator)
  prove 0 <= start <= 1 << 54
  prove stripes.stripe_at(start) == stripe
}

// Under one lens the views only count down, so each has a single, unbroken stripe.
pub proof fn views_are_in_order(stripes: Stripes, left: Position, right: Position) {
  require left <= right, stripes.lens_at(left) == stripes.lens_at(right)

  claim stripes.view_at(left) >= stripes.view_at(right)
}
