// Tells an answer with a rounded decimal in it, such as 0.693 for ln(2), from one that's wrong.
import ./compare { are_both_defined, differ_at, enough_points }
import ./evaluate { Estimate, evaluate }
import ./expr { Expr }

// How far out a rounded decimal may be, as a share of its size. This is what "about 1%" means.
const allowance = 0.012

// What README.md allows to go unmarked. It has its own limits, so that loosening the code's breaks
// a proof.
pub spec fn is_within_about_a_percent(answer: Expr, truth: Expr, points: [F64]) -> Bool {
  shared = points.count(x => are_both_defined(answer, truth, x))
  decimal_count(answer) > 0
    and shared >= 6
    and 4 * points.count(x => is_near(answer, truth, x)) >= 3 * shared
    and every x in points {
      if differ_at(answer, truth, x) {
        is_near(answer, truth, x) or could_decimals_explain(answer, truth, x)
      }
    }
}

spec fn is_near(answer: Expr, truth: Expr, x: F64) -> Bool {
  evaluate(answer, x) is some(u)
    and evaluate(truth, x) is some(v)
    and (u.value - v.value).abs() / max(u.value.abs(), v.value.abs()) <= 0.012
}

spec fn decimal_count(expr: Expr) -> Int {
  claim result >= 0

  match expr {
    :decimal(_) => 1
    :x | :e | :pi | :whole(_) | :symbol(_) => 0
    :negation(a) | :call(_, a) => decimal_count(a)
    :sum(a, b) | :difference(a, b) | :product(a, b) | :quotient(a, b) | :power(a, b) =>
      decimal_count(a) + decimal_count(b)
  }
}

// Being close at most points isn't enough. The points crowd near 0, where a wrong answer such as
// 1/sqrt(1 + x^8) can pass for the right one. So any larger gap has to be the decimals' doing.
pub fn looks_rounded(answer: Expr, truth: Expr, points: [F64]) -> Bool {
  claim result == is_within_about_a_percent(answer, truth, points)

  has_decimal(answer)
    and are_close(answer, truth, points)
    and points.all(
      x => not differ_at(answer, truth, x)
        or is_close_at(answer, truth, x)
        or could_decimals_explain(answer, truth, x)
    )
}

fn has_decimal(expr: Expr) -> Bool {
  claim result == (decimal_count(expr) > 0)

  expr is :decimal(_) or expr.operands().any(operand => has_decimal(operand))
}

// Whether they're within about 1% at most points, as 0.693 is to ln(2). It can't ask that of every
// point, since near a zero the smallest change is a large share.
fn are_close(a: Expr, b: Expr, points: [F64]) -> Bool {
  shared = points.count(x => are_both_defined(a, b, x))
  shared >= enough_points and 4 * points.count(x => is_close_at(a, b, x)) >= 3 * shared
}

fn is_close_at(a: Expr, b: Expr, x: F64) -> Bool {
  evaluate(a, x) is some(u) and evaluate(b, x) is some(v) and relative_gap(u, v) <= allowance
}

fn relative_gap(u: Estimate, v: Estimate) -> F64 {
  (u.value - v.value).abs() / max(u.value.abs(), v.value.abs())
}

const furthest_factors: List<Expr> = [:decimal("{1.0 - allowance}"), :decimal("{1.0 + allowance}")]

// Whether the answer would move by as much as it's off at x, if its decimals were about 1% out.
fn could_decimals_explain(answer: Expr, truth: Expr, x: F64) -> Bool {
  (some(given), some(wanted)) = (evaluate(answer, x), evaluate(truth, x)) else return false
  furthest_factors.any(factor => {
    moved = nudged(answer, factor).filter_map(form => evaluate(form, x)?.value)
    (given.value - wanted.value).abs() <= moved.sum(value => (value - given.value).abs())
  })
}

// One form of the expression for each of its decimals, with just that one multiplied by the factor.
fn nudged(expr: Expr, factor: Expr) -> List<Expr> {
  match expr {
    :x | :e | :pi | :whole(_) | :symbol(_) => []
    :decimal(_) => [:product(copy factor, expr)]
    :negation(a) => nudged(a, factor).map(u => :negation(u))
    :call(function, a) => nudged(a, factor).map(u => :call(function, u))
    :sum(a, b) => either_nudged(a, b, factor).map(((u, v)) => :sum(u, v))
    :difference(a, b) => either_nudged(a, b, factor).map(((u, v)) => :difference(u, v))
    :product(a, b) => either_nudged(a, b, factor).map(((u, v)) => :product(u, v))
    :quotient(a, b) => either_nudged(a, b, factor).map(((u, v)) => :quotient(u, v))
    :power(a, b) => either_nudged(a, b, factor).map(((u, v)) => :power(u, v))
  }
}

fn either_nudged(a: Expr, b: Expr, factor: Expr) -> List<(Expr, Expr)> {
  nudged(a, factor).map(u => (u, b)) + nudged(b, factor).map(v => (a, v))
}
