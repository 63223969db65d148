// Exact fractions, for the coefficients and exponents of an expression that's being tidied.

// Arithmetic gives none beyond this, which keeps every product of two parts within an Int.
const largest = 1_000_000_000

// It's always in lowest terms, so equal fractions compare equal.
pub type Ratio { pub readonly top: Int, pub readonly bottom: Int }
  where -largest <= top <= largest and 1 <= bottom <= largest

pub const zero = Ratio { top: 0, bottom: 1 }
pub const half = Ratio { top: 1, bottom: 2 }
pub const one = Ratio { top: 1, bottom: 1 }

pub fn of(top: Int, bottom: Int = 1) -> Ratio? {
  if bottom == 0 { return none }
  divisor = common_divisor(top.abs(), bottom.abs()) * (if bottom < 0 { -1 } else { 1 })
  (low_top, low_bottom) = (top / divisor, bottom / divisor)
  if low_top.abs() > largest or low_bottom > largest { return none }
  Ratio { top: low_top, bottom: low_bottom }
}

fn common_divisor(a: Int, b: Int) -> Int {
  if b == 0 { a } else { common_divisor(b, a % b) }
}

pub fn Ratio.negated(self) -> Ratio { Ratio { top: -@top, bottom: @bottom } }

pub fn Ratio.plus(self, other: Ratio) -> Ratio? {
  of(@top * other.bottom + other.top * @bottom, bottom: @bottom * other.bottom)
}

pub fn Ratio.times(self, other: Ratio) -> Ratio? {
  of(@top * other.top, bottom: @bottom * other.bottom)
}

pub fn Ratio.to_the(self, exponent: Int) -> Ratio? {
  if self == one { return one }
  if exponent.abs() > 30 { return none }
  base = if exponent < 0 { try of(@bottom, bottom: @top) } else { self }
  var power = one
  for _ in 0..exponent.abs() { power = try power.times(base) }
  power
}

expect of(6, bottom: -4) == Ratio { top: -3, bottom: 2 }
expect half.plus(half) == one and half.to_the(-3) == of(8)
expect zero.to_the(-1) is none and of(largest + 1) is none
