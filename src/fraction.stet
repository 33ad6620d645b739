// Exact fractions, so that a claim can give a formula as it's written on paper. They're never
// reduced, their denominators have to be positive, and none of this is built into the program.

pub spec data Fraction { numerator: Int, denominator: Int }

pub spec fn ratio(numerator: Int, denominator: Int) -> Fraction {
  Fraction { numerator, denominator }
}

pub spec fn whole(number: Int) -> Fraction { ratio(number, 1) }

pub spec fn Fraction.plus(self, other: Fraction) -> Fraction {
  ratio(
    @numerator * other.denominator + other.numerator * @denominator,
    @denominator * other.denominator,
  )
}

pub spec fn Fraction.minus(self, other: Fraction) -> Fraction {
  @plus(ratio(-other.numerator, other.denominator))
}

pub spec fn Fraction.times(self, other: Fraction) -> Fraction {
  ratio(@numerator * other.numerator, @denominator * other.denominator)
}

pub spec fn Fraction.over(self, other: Fraction) -> Fraction {
  @times(ratio(other.denominator, other.numerator))
}

// Whether `number` is the nearest whole one, and the lower if two are.
pub spec fn Fraction.rounds_to(self, number: Int) -> Bool {
  -@denominator <= 2 * (number * @denominator - @numerator) < @denominator
}

pub spec fn Fraction.is_below(self, other: Fraction) -> Bool { @minus(other).numerator < 0 }

pub spec fn Fraction.equals(self, other: Fraction) -> Bool {
  @denominator > 0 and other.denominator > 0 and @minus(other).numerator == 0
}
