// Exact numbers of seconds. A decimal Period start plus ticks of a 32-bit clock rate can outgrow
// 128 bits when it's compared with another, so both parts are big integers.
import big { Integer }

// It isn't kept in lowest terms, so compare values with `equals` and not with `==`.
pub type Fraction { pub readonly numerator: Integer, pub readonly denominator: Integer }
  claim @denominator.value() > 0

pub spec fn Fraction.top(self) -> Int { @numerator.value() }
pub spec fn Fraction.bottom(self) -> Int { @denominator.value() }

// Whether the fraction's value is exactly `top / bottom`.
pub spec fn Fraction.has_value(self, top: Int, bottom: Int) -> Bool {
  @top() * bottom == top * @bottom()
}

pub spec fn Fraction.precedes(self, other: Fraction) -> Bool {
  @top() * other.bottom() < other.top() * @bottom()
}

pub fn Fraction.new(numerator: i128, denominator: i128 = 1) -> Fraction {
  require denominator > 0
  claim result.top() == numerator and result.bottom() == denominator

  Fraction { numerator: Integer.from_i128(numerator), denominator: Integer.from_i128(denominator) }
}

pub fn Fraction.plus(self, other: Fraction) -> Fraction {
  claim result.top() == @top() * other.bottom() + other.top() * @bottom()
  claim result.bottom() == @bottom() * other.bottom()

  Fraction {
    numerator: @numerator.mul(other.denominator).add(other.numerator.mul(@denominator)),
    denominator: @denominator.mul(other.denominator),
  }
}

pub fn Fraction.minus(self, other: Fraction) -> Fraction {
  claim result.top() == @top() * other.bottom() - other.top() * @bottom()
  claim result.bottom() == @bottom() * other.bottom()

  @plus(Fraction { numerator: other.numerator.neg(), denominator: other.denominator })
}

pub fn Fraction.distance_to(self, other: Fraction) -> Fraction {
  claim result.top() == (@top() * other.bottom() - other.top() * @bottom()).abs()
  claim result.bottom() == @bottom() * other.bottom()

  difference = @minus(other)
  Fraction { numerator: difference.numerator.abs(), denominator: difference.denominator }
}

pub fn Fraction.times(self, factor: Int) -> Fraction {
  claim result.top() == @top() * factor and result.bottom() == @bottom()

  Fraction { numerator: @numerator.mul_int(factor), denominator: @denominator }
}

pub fn Fraction.floor(self) -> Integer {
  claim result.value() * @bottom() <= @top() < (result.value() + 1) * @bottom()

  divide(@numerator, @denominator).quotient
}

pub fn Fraction.is_before(self, other: Fraction) -> Bool {
  claim result == @precedes(other)

  @numerator.mul(other.denominator).compare(other.numerator.mul(@denominator)) < 0
}

pub fn Fraction.equals(self, other: Fraction) -> Bool {
  claim result == @has_value(other.top(), other.bottom())

  @numerator.mul(other.denominator).compare(other.numerator.mul(@denominator)) == 0
}

pub fn Fraction.earlier(self, other: Fraction) -> Fraction {
  if other.is_before(self) { other } else { self }
}

pub fn Fraction.later(self, other: Fraction) -> Fraction {
  if @is_before(other) { other } else { self }
}

pub fn earliest(times: [Fraction]) -> Fraction? {
  claim (result is none) == times.is_empty()
  claim if result is some(first) {
    times.has(first) and every time in times { not time.precedes(first) }
  }

  var found = try times.first()
  for time in times { found = found.earlier(time) }
  found
}

pub fn latest(times: [Fraction]) -> Fraction? {
  claim (result is none) == times.is_empty()
  claim if result is some(last) {
    times.has(last) and every time in times { not last.precedes(time) }
  }

  var found = try times.first()
  for time in times { found = found.later(time) }
  found
}

pub fn Fraction.in_lowest_terms(self) -> Fraction {
  claim result.has_value(@top(), @bottom())

  // Each gap is reduced anew in every refresh that has it, and Ints are much quicker.
  if (@numerator.to_int(), @denominator.to_int()) is (some(above), some(below)) and above >= 0 {
    factor = above.gcd(below)
    return Fraction(above / factor, below / factor)
  }

  common = @numerator.magnitude.gcd(@denominator.magnitude).to_integer()
  (top, bottom) = (divide(@numerator, common), divide(@denominator, common))
  if not top.remainder.is_zero() or not bottom.remainder.is_zero() {
    panic("a common divisor leaves no remainder")
  }

  Fraction { numerator: top.quotient, denominator: bottom.quotient }
}

fn divide(dividend: Integer, divisor: Integer) -> big.Division {
  dividend.div_rem_floor(divisor) else panic("the divisor is positive")
}

// Reads digits with an optional decimal point, such as 12, 12.5 or .5.
pub fn Fraction.parse_decimal(text: Str) -> Fraction? {
  (whole, rest) = text.cut('.')
  places = rest else ""
  numerator = try big.Nat.parse_decimal("{whole}{places}")
  var denominator = Integer.from_int(1)
  for _ in 0..places.size { denominator = denominator.mul_int(10) }
  Fraction { numerator: numerator.to_integer(), denominator }
}

// Reads what `text` writes: a decimal or a ratio of whole numbers, with or without the final s.
pub fn Fraction.parse(text: Str) -> Fraction? {
  (top, rest) = text.trim_suffix("s").cut('/')
  bottom = rest else return Fraction.parse_decimal(top)
  numerator = try big.Nat.parse_decimal(top)
  denominator = (try big.Nat.parse_decimal(bottom)).to_integer()
  if denominator.sign() <= 0 { return none }
  Fraction { numerator: numerator.to_integer(), denominator }
}

// Writes `units / 10^places`, without trailing zeros.
fn decimal_text(units: Integer, places: Size) -> Text {
  digits = units.magnitude.decimal().pad_start(places + 1, '0')
  var text = "{digits[..digits.size - places]}.{digits[digits.size - places..]}"
  while text.ends_with("0") { _ = text.pop() }
  "{if units.negative { "-" } else { "" }}{text.trim_suffix(".")}"
}

// The text is always exact. A value that no decimal can hold is shown as a ratio, with a rounded
// decimal beside it for the reader, as in `1001/30s (~33.366667)`.
pub Fraction is Shown {
  fn text(self) -> Text {
    Fraction { numerator, denominator } = @in_lowest_terms()

    // A decimal that ends has no more places than its denominator has bits.
    places = denominator.magnitude.bit_length()
    exact = divide(numerator.mul(Integer.from_int(10).pow(places)), denominator)
    if exact.remainder.is_zero() { return "{decimal_text(exact.quotient, places)}s" }

    micros = numerator.mul_int(1_000_000).div_rounded(denominator, :half_even)
      else panic("the divisor is positive")
    "{numerator}/{denominator}s (~{decimal_text(micros, 6)})"
  }
}
