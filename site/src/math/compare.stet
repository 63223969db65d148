// Decides whether two expressions are the same function, by their values and never by their form.
import ./evaluate { Estimate, caution, evaluate }
import ./expr { Expr }
import ./magnitude { magnitude }

// Two expressions are only called the same if both are defined at this many points.
pub const enough_points = 6

// `far_apart` is for two that only disagree where one of them can't be worked out.
pub type Comparison = same | different(at: F64) | far_apart(at: F64) | too_few_points

pub fn are_both_defined(a: Expr, b: Expr, x: F64) -> Bool {
  evaluate(a, x) is not none and evaluate(b, x) is not none
}

// Whether both are defined at x, and further apart than rounding can explain.
pub fn differ_at(a: Expr, b: Expr, x: F64) -> Bool {
  evaluate(a, x) is some(u) and evaluate(b, x) is some(v) and are_apart(u, v)
}

fn are_apart(u: Estimate, v: Estimate) -> Bool {
  (u.value - v.value).abs() > caution * (u.error + v.error)
}

// Whether one of them can't be worked out at x, and yet one is plainly larger than the other there.
// Without such points, two steep formulas could agree just by vanishing together at the rest.
pub fn are_far_apart(a: Expr, b: Expr, x: F64) -> Bool {
  not are_both_defined(a, b, x)
    and magnitude(a, x) is some(u)
    and magnitude(b, x) is some(v)
    and (u.exceeds(v) or v.exceeds(u))
}

pub fn compare(a: Expr, b: Expr, points: [F64]) -> Comparison {
  spec any_differs = any x in points { differ_at(a, b, x) }
  spec shared = points.count(x => are_both_defined(a, b, x))
  spec any_far_apart = any x in points { are_far_apart(a, b, x) }
  claim (result is :same) == (not any_differs and not any_far_apart and shared >= 6)
  claim (result is :different(_)) == any_differs

  // A point where either is undefined never counts against them.
  claim if result is :different(x) { are_both_defined(a, b, x) and differ_at(a, b, x) }
  claim if result is :far_apart(x) { are_far_apart(a, b, x) }
  claim if result is :too_few_points { shared < 6 }

  if points.first_where(x => differ_at(a, b, x)) is some(x) { return :different(x) }
  if points.first_where(x => are_far_apart(a, b, x)) is some(x) { return :far_apart(x) }
  if points.count(x => are_both_defined(a, b, x)) >= enough_points {
    :same
  } else {
    :too_few_points
  }
}
