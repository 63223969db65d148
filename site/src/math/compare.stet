// Decides whether two expressions are the same function, by their values and never by their form.
import ./evaluate { Estimate, evaluate }
import ./expr { Expr }

// Two expressions are only called the same if both are defined at this many points.
pub const enough_points = 6

// The points crowd near 0, since arcsin(3x) is defined nowhere else, and some are far out for the
// likes of ln(x - 5). The easy ones come first, because the first point of difference is shown.
pub const sample_points: List<F64> = easy_points + other_points.map(x => unrounded(x))

// These can be tried by hand. But sin(100πx) is 0 at them all, so they're too few to pass an
// answer.
const easy_points: List<F64> = [0.7, 1.3, -0.6, 0.13, 5.6]

const other_points: List<F64> = [
  2.1, 0.3, 1.7, 2.6, 0.9, 1.1, 1.9, 2.3, 2.9, 0.45, 0.6, 1.45,
  -1.2, -2.2, -0.4, -1.6, -2.7, -0.8, -1.05, -1.4, -1.85, -2.45, -2.95,
  0.03, 0.06, 0.09, 0.16, 0.19, 0.23, 0.27, -0.04, -0.07, -0.11, -0.14, -0.18, -0.22, -0.29,
  3.3, 3.7, 4.2, 4.9, 6.4, 7.3, 8.2, 9.1, 10.6, 12.3, 14.8, 17.9,
  -3.4, -3.9, -4.4, -5.3, -6.1, -6.8, -7.7, -8.9, -10.3, -12.9, -15.2, -18.4,
]

// A point nearby with so many digits that no wave that can be worked out is in step with it.
fn unrounded(x: F64) -> F64 { (x * 1.000314159).round_to(11) }

// The errors are estimates, so two values are allowed to be this many times as far apart.
const caution = 50.0

pub type Comparison = same | different(at: F64) | too_few_points

// The sample points at which an expression is defined.
pub fn domain(expr: Expr) -> List<F64> { sample_points.filter(x => evaluate(expr, x) is not none) }

pub fn are_both_defined(a: Expr, b: Expr, x: F64) -> Bool {
  evaluate(a, x) is not none and evaluate(b, x) is not none
}

// Whether both are defined at x, and further apart than rounding can explain.
pub fn differ_at(a: Expr, b: Expr, x: F64) -> Bool {
  evaluate(a, x) is some(u) and evaluate(b, x) is some(v) and are_apart(u, v)
}

fn are_apart(u: Estimate, v: Estimate) -> Bool {
  (u.value - v.value).abs() > caution * (u.error + v.error)
}

pub fn compare(a: Expr, b: Expr, points: [F64]) -> Comparison {
  spec any_differs = any x in points { differ_at(a, b, x) }
  spec shared = points.count(x => are_both_defined(a, b, x))
  claim (result is :same) == (not any_differs and shared >= 6)
  claim (result is :different(_)) == any_differs

  // A point where either is undefined never counts against them.
  claim if result is :different(x) { are_both_defined(a, b, x) and differ_at(a, b, x) }

  if points.first_where(x => differ_at(a, b, x)) is some(x) { return :different(x) }
  if points.count(x => are_both_defined(a, b, x)) >= enough_points {
    :same
  } else {
    :too_few_points
  }
}

// Whether they're within about 1% at most points, as 0.693 is to ln(2). It can't ask that of every
// point, since near a zero the smallest change is a large share.
pub fn are_close(a: Expr, b: Expr, points: [F64]) -> Bool {
  shared = points.count(x => are_both_defined(a, b, x))
  shared >= enough_points and 4 * points.count(x => is_close_at(a, b, x)) >= 3 * shared
}

pub fn is_close_at(a: Expr, b: Expr, x: F64) -> Bool {
  evaluate(a, x) is some(u) and evaluate(b, x) is some(v) and relative_gap(u, v) <= 0.012
}

fn relative_gap(u: Estimate, v: Estimate) -> F64 {
  (u.value - v.value).abs() / max(u.value.abs(), v.value.abs())
}
