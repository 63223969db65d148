// The value of an expression at a point, with an estimate of how much rounding it has picked up.
//
// Two forms of one function round differently, and a form such as an expanded (x - 1)^7 loses most
// of its digits. No fixed tolerance suits both that and a wrong term beside a huge right one, so
// each value carries its own.
import ./expr { Expr, Function }

pub data Estimate { value: F64, error: F64 }

// The errors are estimates, so a value is allowed to be this many times as far off.
pub const caution = 50.0

// What one operation may lose, as a share of its result. It's a few units in the last place.
const rounding = 1e-15

// A value with more error than this, for its size, tells us nothing, and counts as undefined.
const worst_error = 1e-6

// This is none where the expression is undefined, or can't be worked out reliably.
pub fn evaluate(expr: Expr, x: F64) -> Estimate? {
  match expr {
    :x => exactly(x)
    :e => rounded(1.0.exp())
    :pi => rounded(3.141592653589793)
    :whole(n) => exactly(F64(n))
    :decimal(digits) => rounded(try digits.to_float())
    :symbol(_) => none
    :negation(a) => apply(try evaluate(a, x), u => -u)
    :call(function, a) => apply(try evaluate(a, x), u => value_of(function, u))
    :sum(a, b) => combine(try evaluate(a, x), try evaluate(b, x), (u, v) => u + v)
    :difference(a, b) => combine(try evaluate(a, x), try evaluate(b, x), (u, v) => u - v)
    :product(a, b) => combine(try evaluate(a, x), try evaluate(b, x), (u, v) => u * v)
    :quotient(a, b) => quotient(try evaluate(a, x), try evaluate(b, x))
    :power(a, b) => power(try evaluate(a, x), try evaluate(b, x))
  }
}

fn value_of(function: Function, u: F64) -> F64 {
  match function {
    :sin => u.sin()
    :cos => u.cos()
    :tan => u.tan()
    :sec => 1.0 / u.cos()
    :csc => 1.0 / u.sin()
    :cot => 1.0 / u.tan()
    :arcsin => u.asin()
    :arccos => u.acos()
    :arctan => u.atan()
    :sinh => u.sinh()
    :cosh => u.cosh()
    :tanh => u.tanh()
    :sech => 1.0 / u.cosh()
    :ln => u.ln()
    :sqrt => u.sqrt()
    :cbrt => u.cbrt()
    :abs => u.abs()
  }
}

fn exactly(value: F64) -> Estimate { Estimate { value, error: 0.0 } }

fn rounded(value: F64) -> Estimate? { trusted(value, 0.0) }

fn Estimate.could_be_zero(self) -> Bool { @value.abs() <= @error }

// An exponent such as 3 - 1 counts as whole if it's within its error of that.
pub fn Estimate.is_whole(self) -> Bool { (@value - @value.round()).abs() <= @error }

// If the bottom could be 0, the quotient could be anything, however small it came out.
fn quotient(top: Estimate, bottom: Estimate) -> Estimate? {
  if bottom.could_be_zero() { return none }
  combine(top, bottom, (u, v) => u / v)
}

// A negative number has only whole powers. The exponent may still be a little off, so its error
// counts too.
fn power(base: Estimate, exponent: Estimate) -> Estimate? {
  if base.could_be_zero() and exponent.could_be_zero() { return none }

  (nearest, is_whole) = (exponent.value.round(), exponent.is_whole())
  combine(base, exponent, (u, v) => if u < 0.0 and is_whole {
    (-1.0).pow(nearest) * (-u).pow(v)
  } else {
    u.pow(v)
  })
}

fn apply(a: Estimate, f: fn(F64) -> F64) -> Estimate? { combine(a, exactly(0.0), (u, _) => f(u)) }

// The result's error is the furthest that it moves when the operands are moved by their own. They
// move together, since a product of two that were rounded to 0 stays 0 if only one does.
fn combine(a: Estimate, b: Estimate, f: fn(F64, F64) -> F64) -> Estimate? {
  value = f(a.value, b.value)
  var error = 0.0
  for u in [a.value - a.error, a.value + a.error] {
    for v in [b.value - b.error, b.value + b.error] {
      moved = (f(u, v) - value).abs()
      if not moved.is_finite() { return none }
      error = max(error, moved)
    }
  }

  trusted(value, error)
}

fn trusted(value: F64, inherited_error: F64) -> Estimate? {
  // The last term covers a result so small that it was rounded to 0.
  error = inherited_error + value.abs() * rounding + F64.smallest_normal()
  if value.is_finite() and error <= worst_error * max(1.0, value.abs()) {
    Estimate { value, error }
  } else {
    none
  }
}
