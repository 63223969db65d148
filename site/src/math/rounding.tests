import ./compare { compare }
import ./notation { written }
import ./parse { parse }
import ./points { fixed_points }
import ./samples { sample }

test "a rounded constant is close, and a wrong one isn't" {
  expect are_close(parse("2^x ln 2"), parse("0.69 * 2^x"), fixed_points)
  expect not are_close(parse("2^x ln 2"), parse("0.65 * 2^x"), fixed_points)
  expect not are_close(parse("x"), parse("1/0"), fixed_points)
}

fn explains(answer: Str, truth: Str, x: F64) -> Bool {
  could_decimals_explain(parse(answer), parse(truth), x)
}

test "decimals explain a gap only if about 1% of each would cover it" {
  expect explains("100.0 - x", "101.1 - x", 99.0) and not explains("100.0 - x", "101.3 - x", 99.0)
  expect explains("100.0 - x", "98.9 - x", 99.0) and not explains("100.0 - x", "98.7 - x", 99.0)
  expect explains("100.0 - 100.0", "2.3", 1.0) and not explains("100.0 - 100.0", "2.5", 1.0)
  expect not explains("100 - x + 0.0", "100.1 - x", 99.0)
}

test "each decimal is nudged in turn, wherever it is" {
  expect nudged(parse("-sin(0.1 + x)/(0.2 - 2^0.3) * 0.4"), :e).map(form => written(form)) == [
    "(-sin(e * 0.1 + x))/(0.2 - 2^0.3) * 0.4",
    "(-sin(0.1 + x))/(e * 0.2 - 2^0.3) * 0.4",
    "(-sin(0.1 + x))/(0.2 - 2^(e * 0.3)) * 0.4",
    "(-sin(0.1 + x))/(0.2 - 2^0.3) e * 0.4",
  ]
}

test "nudging by a factor of 1 keeps an expression's values" (seed: Int) {
  expr = sample(seed, depth: 4)
  forms = nudged(expr, :whole(1))
  expect forms.size == expr.places().count(place => expr.part_at(place) is some(:decimal(_)))
  for form in forms {
    expect compare(form, expr, fixed_points) is not :different(_)
  }
}
