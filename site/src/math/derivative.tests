import ./compare { compare }
import ./evaluate { evaluate }
import ./parse { parse }
import ./points { domain }
import ./samples { sample }

test "derivatives match ones that were worked by hand" {
  worked: List<(Text, Text)> = [
    ("pi^2 + 5 - x", "-1"),
    ("x^3/4", "3x^2/4"),
    ("x^2 sin(3x)", "2x sin(3x) + 3x^2 cos(3x)"),
    ("(x + 1)/(x - 1)", "-2/(x - 1)^2"),
    ("3/(x^2 + 1)", "-6x/(x^2 + 1)^2"),
    ("ln(cos x)", "-tan x"),
    ("5^(2x)", "2 ln(5) 25^x"),
    ("sqrt(1 - x^2)", "-x/sqrt(1 - x^2)"),
    ("x^x", "x^x (ln x + 1)"),
  ]
  for (question, answer) in worked {
    expr = parse(question)
    expect compare(derivative(expr), parse(answer), domain(expr)) == :same
  }
}

// The slope as it's measured from the graph, which owes nothing to the rules. It's none where two
// sizes of step disagree, as they do near a pole, or where rounding would swamp the step.
fn measured_slope(expr: Expr, x: F64) -> F64? {
  (coarse, fine) = (try secant(expr, x, 1e-4), try secant(expr, x, 1e-5))
  if (coarse - fine).abs() < 1e-6 * (1.0 + fine.abs()) { fine } else { none }
}

fn secant(expr: Expr, x: F64, step: F64) -> F64? {
  (before, after) = (try evaluate(expr, x - step), try evaluate(expr, x + step))
  if before.error + after.error > 1e-6 * step { return none }
  (after.value - before.value) / (2.0 * step)
}

// Returns how many points it could check.
fn check_against_graph(expr: Expr) -> Int {
  slope = derivative(expr)
  var checked = 0
  for x in domain(expr) {
    measured = measured_slope(expr, x) else continue
    found = evaluate(slope, x) else continue
    expect (found.value - measured).abs() < 1e-4 * (1.0 + measured.abs())
    checked += 1
  }

  checked
}

test "each function's derivative is the slope of its graph" {
  for function in Function.all {
    expect check_against_graph(:call(function, parse("x/2"))) >= 20
  }
}

test "any expression's derivative is the slope of its graph" (seed: Int) {
  _ = check_against_graph(sample(seed))
}
