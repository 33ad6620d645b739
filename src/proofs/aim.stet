// The lemmas that take aim.stet's formulas to whole numbers.
//
// An unreduced fraction's terms grow quickly, so each lemma cancels one operation's factors, and
// the next starts from any fraction that equals its result.

part of aim

// A real lens is at least 5/6 as wide as its stripes, so it has a dot of its own.
pub proof fn lenses_start_apart(aim: Aim, pitch: Pitch, lens: Lens, later: Lens) {
  require pitch.dots >= 2 * pitch.lenses, lens < later
  claim aim.lens_start(pitch, lens) < aim.lens_start(pitch, later)

  (near, thickness) = (aim.distance * aim.index.units, aim.thickness.units)
  denominator = (near + thickness) * pitch.lenses
  mul_monotonic(lens + 1, later, near * pitch.dots)
  mul_monotonic(2 * pitch.lenses, pitch.dots, near)
  mul_monotonic(5 * thickness, near, pitch.lenses)
  scaling_keeps_order(aim.lens_start(pitch, lens), aim.lens_start(pitch, later), denominator)
}

// A spot that's up to a lens beyond the picture doesn't draw the last lens out of it.
pub proof fn lens_starts_in_the_picture(aim: Aim, pitch: Pitch, lens: Lens, lenses: Lens) {
  require pitch.dots >= 2 * pitch.lenses, lens < lenses
  require aim.spot * pitch.lenses <= (lenses + 1) * pitch.dots * ticks_per_dot
  claim aim.lens_start(pitch, lens) < pitch.lens_start(lenses)

  (near, thickness) = (aim.distance * aim.index.units, aim.thickness.units)
  denominator = (near + thickness) * pitch.lenses
  width = pitch.lens_start(lenses)
  mul_monotonic(lens + 1, lenses, near * pitch.dots)
  mul_monotonic(aim.spot * pitch.lenses, (lenses + 1) * pitch.dots * ticks_per_dot, thickness)
  mul_monotonic(2 * pitch.lenses, pitch.dots, near - thickness)
  mul_monotonic(5 * thickness, near, pitch.lenses)
  scaling_keeps_order(aim.lens_start(pitch, lens), width, denominator)
}

// If a point is `center` units along, and half a dot is `scale * lenses` of them, it can be
// compared with a dot without any fractions.
proof fn half_stripe_in_units(
  dot: Int,
  point: Fraction,
  stripes: Stripes,
  center: Int,
  scale: Int,
) {
  require point.denominator > 0, scale > 0
  require point.numerator * 2 * scale * stripes.pitch.lenses == center * point.denominator

  spec (dots, lenses, views) = (stripes.pitch.dots, stripes.pitch.lenses, stripes.views)
  spec offset = scale * lenses * (2 * dot + 1) - center
  claim is_within_half_stripe(dot, point, stripes)
    == (-scale * dots <= offset * views < scale * dots)

  exact = ((2 * dot + 1) * point.denominator - 2 * point.numerator) * views * lenses
  multiply_both_sides(point.numerator * 2 * scale * lenses, center * point.denominator, views)

  // The two ways to measure the dot's distance differ only by positive factors.
  prove exact * scale == offset * views * point.denominator
  prove is_within_half_stripe(dot, point, stripes)
    == (-dots * point.denominator <= exact < dots * point.denominator)
}

// Whether line number `line` has a dot's center.
spec fn Lines.covers(self, line: Int, dot: Int) -> Bool {
  0 <= @half_dot * (2 * dot + 1) - @start - line * @period < @width
}

// The last line that begins at or before a dot's center.
spec fn Lines.latest(self, dot: Int) -> AnyLens {
  AnyLens { number: Int(@half_dot * (2 * dot + 1) - @start).floor_div(Int(@period)) }
}

proof fn only_the_latest_line_matters(lines: Lines, line: Int, dot: FrameDot) {
  claim lines.has(dot) == lines.covers(lines.latest(dot).number, dot)
  claim if lines.covers(line, dot) { lines.has(dot) }
}

// `lens_center`, with its common factors canceled.
spec fn Aim.short_center(self, pitch: Pitch, lens: Int) -> Fraction {
  (near, thickness) = (@distance * @index.units, @thickness.units)
  ratio(
    (2 * lens + 1) * 127 * pitch.dots * near + @spot * thickness * pitch.lenses,
    254 * pitch.lenses * (near + thickness),
  )
}

// In the unit that Lines has, half a dot is this many times the pitch's `lenses`.
spec fn Aim.scale(self) -> Int {
  (@distance * @index.units + @thickness.units) * @bench * @index.units * 127
}

// `line_center`, in that unit.
spec fn Aim.line_in_units(self, pitch: Pitch, left: Int, right: Int, lens: Int) -> Int {
  (near, bench, thickness) = (@distance * @index.units, @bench * @index.units, @thickness.units)
  @short_center(pitch, lens).numerator * (bench + thickness)
    - 127 * (left + right) * thickness * pitch.lenses * (near + thickness)
}

proof fn equal_fractions(a: Fraction, b: Fraction, c: Fraction) {
  require a.equals(b), b.equals(c)
  claim a.equals(c)
}

proof fn midpoint_multiplied_out(a: Fraction, b: Fraction, middle: Fraction, half: Int) {
  require a.equals(ratio(middle.numerator - half, middle.denominator))
  require b.equals(ratio(middle.numerator + half, middle.denominator))
  claim a.plus(b).over(whole(2)).equals(middle)

  multiply_both_sides(
    a.numerator * middle.denominator,
    (middle.numerator - half) * a.denominator,
    b.denominator,
  )
}

proof fn center_multiplied_out(aim: Aim, pitch: Pitch, lens: Int) {
  claim aim.lens_center(pitch, lens).equals(aim.short_center(pitch, lens))

  half = 127 * pitch.dots * aim.distance * aim.index.units
  midpoint_multiplied_out(
    aim.boundary(pitch, lens),
    aim.boundary(pitch, lens + 1),
    aim.short_center(pitch, lens),
    half,
  )
}

proof fn projection_multiplied_out(
  aim: Aim,
  center: Fraction,
  edges: Int,
  numerator: Int,
  half_dot: Int,
) {
  require center.equals(ratio(numerator, 2 * half_dot))

  spec (bench, thickness) = (aim.bench * aim.index.units, aim.thickness.units)
  claim aim.seen_from_bench(center, ratio(edges, 2)).equals(
    ratio(numerator * (bench + thickness) - edges * thickness * half_dot, 2 * half_dot * bench)
  )

  multiply_both_sides(
    center.numerator * 2 * half_dot,
    numerator * center.denominator,
    2 * center.denominator * (bench + thickness),
  )
}

proof fn line_multiplied_out(aim: Aim, pitch: Pitch, left: Int, right: Int, lens: Int) {
  claim aim.line_center(pitch, left, right, lens)
    .equals(ratio(aim.line_in_units(pitch, left, right, lens), 2 * aim.scale() * pitch.lenses))

  half_dot = 127 * pitch.lenses * (aim.distance * aim.index.units + aim.thickness.units)
  center_multiplied_out(aim, pitch, lens)
  projection_multiplied_out(
    aim,
    aim.lens_center(pitch, lens),
    left + right,
    aim.short_center(pitch, lens).numerator,
    half_dot,
  )
}

// Whether these are the numbers that `Aim.lines` works out.
spec fn Lines.are_for(self, aim: Aim, stripes: Stripes, left: Int, right: Int) -> Bool {
  (pitch, views) = (stripes.pitch, stripes.views)
  (half_spacing, first) = (aim.scale() * pitch.dots, aim.line_in_units(pitch, left, right, 0))
  before = first - @start
  after = @width - before
  @half_dot == aim.scale() * pitch.lenses
    and @period == aim.line_in_units(pitch, left, right, 1) - first
    and before * views <= half_spacing < (before + 1) * views
    and (after - 1) * views < half_spacing <= after * views
}

proof fn line_is_exact(
  aim: Aim,
  stripes: Stripes,
  left: Int,
  right: Int,
  lines: Lines,
  lens: Int,
  dot: Int,
) {
  require lines.are_for(aim, stripes, left, right)

  spec line = aim.line_center(stripes.pitch, left, right, lens)
  claim lines.covers(lens, dot) == is_within_half_stripe(dot, line, stripes)

  center = aim.line_in_units(stripes.pitch, left, right, lens)
  first = aim.line_in_units(stripes.pitch, left, right, 0)
  prove center == first + lens * lines.period
  line_multiplied_out(aim, stripes.pitch, left, right, lens)
  half_stripe_in_units(dot, line, stripes, center, aim.scale())
  offset = aim.scale() * stripes.pitch.lenses * (2 * dot + 1) - center
  before = first - lines.start
  rounding_changes_no_dot(
    offset,
    aim.scale() * stripes.pitch.dots,
    stripes.views,
    before,
    lines.width - before,
  )
}

proof fn rounding_changes_no_dot(
  offset: Int,
  half_spacing: Int,
  views: Int,
  before: Int,
  after: Int,
) {
  require views > 0
  require before * views <= half_spacing < (before + 1) * views
  require (after - 1) * views < half_spacing <= after * views
  claim (-half_spacing <= offset * views < half_spacing) == (-before <= offset < after)
}

proof fn lines_are_exact(
  aim: Aim,
  stripes: Stripes,
  left: Int,
  right: Int,
  lines: Lines,
  dot: FrameDot,
) {
  require lines.are_for(aim, stripes, left, right)
  claim lines.has(dot) == aim.has_line_at(stripes, left, right, dot)

  prove every lens: AnyLens {
    if is_within_half_stripe(
      dot,
      aim.line_center(stripes.pitch, left, right, lens.number),
      stripes,
    ) {
      lines.has(dot)
    }
  } by {
    line_is_exact(aim, stripes, left, right, lines, lens.number, dot)
    only_the_latest_line_matters(lines, lens.number, dot)
  }

  latest = lines.latest(dot)
  line_is_exact(aim, stripes, left, right, lines, latest.number, dot)
  only_the_latest_line_matters(lines, latest.number, dot)
}

proof fn bonding_finds_the_center(aim: Aim, center: Fraction, edges: Int) {
  require center.denominator > 0

  spec (middle, bench) = (ratio(edges, 2), whole(aim.bench))
  claim along_ray(middle, aim.seen_from_bench(center, middle), bench.plus(aim.depth()), bench)
    .equals(center)
}

proof fn ray_finds_the_middle(aim: Aim, pitch: Pitch, lens: Int, slit: Fraction) {
  require slit.equals(aim.short_center(pitch, lens))

  spec distance = whole(aim.distance)
  claim along_ray(ratio(aim.spot, ticks_per_dot), slit, distance, distance.plus(aim.depth()))
    .equals(ratio((2 * lens + 1) * pitch.dots, 2 * pitch.lenses))

  short = aim.short_center(pitch, lens)
  multiply_both_sides(slit.numerator * short.denominator, short.numerator * slit.denominator, 508)
}
