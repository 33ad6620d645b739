// The installers' measurements, and what they come to in dots. They're all exact decimals, so a
// spacing that's typed as 40.12 is used as 4012/100.

must not panic

import ./stripes { Lens, Pitch }

const million = 1_000_000
const micrometers_per_inch = 25_400
const nanometers_per_inch = 25_400_000

pub type Exact = Decimal(6)
pub type Thousandths = Decimal(3)

// The ranges here are only to keep the arithmetic within an Int.
pub type Dpi = Int where 1 <= it <= 10_000, "has to be from 1 to 10000"

// Its `units` are nanometers.
pub type Millimeters = Exact where 0 < it <= 1_000_000, "has to be above 0, and at most 1000000"
pub type LensWidth = Exact where 0 < it <= 1000, "has to be above 0, and at most 1000"

// Lenses per inch.
pub type Lpi = Exact where 0.01 <= it <= 10_000, "has to be from 0.01 to 10000"
pub type LpiStep = Exact where 0 < it <= 10_000, "has to be above 0, and at most 10000"

// In millimeters, so its `units` are micrometers.
pub type Bleed = Thousandths where 0 <= it <= 10, "has to be from 0 to 10"

pub type Dots = Int where 0 <= it <= 1 << 30

// A tick is a unit for going between dots and millimeters without rounding. Half a dot is a whole
// number of ticks, and so is a millimeter at any resolution.
pub const ticks_per_half_dot = 127
pub const ticks_per_dot = 2 * ticks_per_half_dot
pub type Ticks = Int where 0 <= it <= 1 << 38

pub fn ticks_per_millimeter(dpi: Dpi) -> Int { 10 * dpi }

pub fn read_millimeters(text: Str) -> Millimeters? { Millimeters.of(try Exact.read(text)) }

pub fn pitch_of_lpi(lpi: Lpi, dpi: Dpi) -> Pitch {
  // dots / lenses is exactly dpi / lpi.
  claim result.dots * lpi.units == result.lenses * dpi * 1_000_000

  Pitch { dots: dpi * million, lenses: lpi.units }
}

pub fn pitch_of_width(width: LensWidth, dpi: Dpi) -> Pitch {
  // dots / lenses is exactly dpi * width / 25.4.
  claim result.dots * 25_400_000 == result.lenses * dpi * width.units

  Pitch { dots: dpi * width.units, lenses: nanometers_per_inch }
}

pub fn whole_dots_in(length: Millimeters, dpi: Dpi) -> Dots {
  claim result * 25_400_000 <= length.units * dpi < (result + 1) * 25_400_000

  length.units * dpi / nanometers_per_inch
}

pub fn dots_to_cover(bleed: Bleed, dpi: Dpi) -> Dots {
  (bleed.units * dpi).ceil_div(micrometers_per_inch)
}

pub fn millimeters_to_cover(dots: Dots, dpi: Dpi) -> Int {
  claim (result - 1) * 10 * dpi < dots * 254 <= result * 10 * dpi

  (dots * micrometers_per_inch).ceil_div(1000 * dpi)
}

pub fn whole_lenses_in(length: Millimeters, pitch: Pitch, dpi: Dpi) -> Lens {
  require pitch.lenses <= pitch.dots
  claim result * pitch.dots * 25_400_000 <= length.units * dpi * pitch.lenses
  claim length.units * dpi * pitch.lenses < (result + 1) * pitch.dots * 25_400_000

  ((length.units * dpi).mul_div(pitch.lenses, pitch.dots, :floor) else never) / nanometers_per_inch
}

// A length for people to read.
pub type RoundedMillimeters = Decimal(2)

pub fn millimeters(dots: Dots, dpi: Dpi) -> RoundedMillimeters {
  RoundedMillimeters.units((dots * 2540 + dpi / 2) / dpi)
}

expect pitch_of_lpi(40.12, 720).lens_start(1003) == 18_000
expect pitch_of_width(0.635, 600).lens_start(40) == 600
expect whole_dots_in(25.4, 600) == 600 and whole_dots_in(25.399, 600) == 599
expect dots_to_cover(0.3, 254) == 3 and dots_to_cover(0.301, 254) == 4
expect dots_to_cover(0, 10_000) == 0 and dots_to_cover(0.001, 1) == 1
expect millimeters(600, 600) == 25.40 and millimeters(1, 720) == 0.04
