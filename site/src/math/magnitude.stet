// Roughly how large an expression is at a point, even where it's too large to work out.
import ./evaluate { Estimate, caution, evaluate }
import ./expr { Expr }

// Bounds on the logarithm of a value without its sign. If it could be 0, `low` is minus infinity.
pub data Magnitude { low: F64, high: F64 }

// Whether it's surely over 1% larger than the other.
pub fn Magnitude.exceeds(self, other: Magnitude) -> Bool { @low > other.high + 1.01.ln() }

// This is none where the expression is undefined, or may be, and for a function such as sin or sqrt
// of something that can't be worked out.
pub fn magnitude(expr: Expr, x: F64) -> Magnitude? {
  match expr {
    :negation(a) => magnitude(a, x)
    :product(a, b) => product(try magnitude(a, x), try magnitude(b, x))
    :quotient(a, b) => product(try magnitude(a, x), try power(b, :whole(-1), x))
    :power(a, b) => power(a, b, x)
    _ if evaluate(expr, x) is some(known) => of(known)
    :sum(a, b) | :difference(a, b) => sum(try magnitude(a, x), try magnitude(b, x))
    :call(:sinh | :cosh, a) => hyperbolic(try evaluate(a, x))
    else => none
  }
}

fn of(known: Estimate) -> Magnitude {
  (value, slack) = (known.value.abs(), caution * known.error)
  Magnitude { low: max(0.0, value - slack).ln(), high: (value + slack).ln() }
}

fn product(a: Magnitude, b: Magnitude) -> Magnitude {
  Magnitude { low: a.low + b.low, high: a.high + b.high }
}

// Their signs aren't known, so the smaller term may add to the larger, or take away from it.
fn sum(a: Magnitude, b: Magnitude) -> Magnitude {
  (larger, smaller) = if a.high > b.high { (a, b) } else { (b, a) }
  Magnitude {
    low: larger.low + max(0.0, 1.0 - (smaller.high - larger.low).exp()).ln(),
    high: larger.high + (1.0 + (smaller.high - larger.high).exp()).ln(),
  }
}

// A base that could be 0 may leave it undefined, and a negative one has only whole powers.
fn power(base: Expr, exponent: Expr, x: F64) -> Magnitude? {
  (inner, times) = (try magnitude(base, x), try evaluate(exponent, x))
  if not inner.low.is_finite() { return none }
  if not (times.is_whole() or (try evaluate(base, x)).value > 0.0) { return none }

  (least, most) = (times.value - caution * times.error, times.value + caution * times.error)
  Magnitude {
    low: min(min(inner.low * least, inner.low * most), min(inner.high * least, inner.high * most)),
    high: max(max(inner.low * least, inner.low * most), max(inner.high * least, inner.high * most)),
  }
}

// Where sinh(u) or cosh(u) is too large to work out, it's half of e^|u|.
fn hyperbolic(u: Estimate) -> Magnitude {
  (middle, slack) = (u.value.abs() - 2.0.ln(), caution * u.error)
  Magnitude { low: middle - slack, high: middle + slack }
}
