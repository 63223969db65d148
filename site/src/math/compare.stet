// Decides whether two expressions are the same function, by their values and never by their form.
import ./evaluate { Estimate, evaluate }
import ./expr { Expr }

// Two expressions are only called the same if both are defined at this many points.
pub const enough_points = 6

// The errors are estimates, so two values are allowed to be this many times as far apart.
const caution = 50.0

pub type Comparison = same | different(at: F64) | too_few_points

pub fn are_both_defined(a: Expr, b: Expr, x: F64) -> Bool {
  evaluate(a, x) is not none and evaluate(b, x) is not none
}

// Whether both are defined at x, and further apart than rounding can explain.
pub fn differ_at(a: Expr, b: Expr, x: F64) -> Bool {
  evaluate(a, x) is some(u) and evaluate(b, x) is some(v) and are_apart(u, v)
}

fn are_apart(u: Estimate, v: Estimate) -> Bool {
  (u.value - v.value).abs() > caution * (u.error + v.error)
}

pub fn compare(a: Expr, b: Expr, points: [F64]) -> Comparison {
  spec any_differs = any x in points { differ_at(a, b, x) }
  spec shared = points.count(x => are_both_defined(a, b, x))
  claim (result is :same) == (not any_differs and shared >= 6)
  claim (result is :different(_)) == any_differs

  // A point where either is undefined never counts against them.
  claim if result is :different(x) { are_both_defined(a, b, x) and differ_at(a, b, x) }

  if points.first_where(x => differ_at(a, b, x)) is some(x) { return :different(x) }
  if points.count(x => are_both_defined(a, b, x)) >= enough_points {
    :same
  } else {
    :too_few_points
  }
}

// Whether they're within about 1% at most points, as 0.693 is to ln(2). It can't ask that of every
// point, since near a zero the smallest change is a large share.
pub fn are_close(a: Expr, b: Expr, points: [F64]) -> Bool {
  shared = points.count(x => are_both_defined(a, b, x))
  shared >= enough_points and 4 * points.count(x => is_close_at(a, b, x)) >= 3 * shared
}

pub fn is_close_at(a: Expr, b: Expr, x: F64) -> Bool {
  evaluate(a, x) is some(u) and evaluate(b, x) is some(v) and relative_gap(u, v) <= 0.012
}

fn relative_gap(u: Estimate, v: Estimate) -> F64 {
  (u.value - v.value).abs() / max(u.value.abs(), v.value.abs())
}
