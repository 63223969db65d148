import ./compare { are_far_apart }
import ./notation { written }
import ./parse { parse }
import ./points { fixed_points }
import ./samples { sample }

test "a value that's too large to work out has the magnitude that's found by hand" {
  logarithms_at_2: List<(Text, F64)> = [
    ("e^(500x)", 1000.0),
    ("-x e^(500x)", 1000.693),
    ("7 - e^(500x)/x", 999.307),
    ("(e^(500x) + 0)^(-x)", -2000.0),
    ("1/e^(-500x)", 1000.0),
    ("(-x)^2001", 1386.988),
    ("x^2000.5", 1386.641),
    ("cosh(500x) sinh(-500x)", 1998.614),
  ]
  for (text, expected) in logarithms_at_2 {
    expect magnitude(parse(text), 2.0) is some(found)
      and expected - 0.001 < found.low <= found.high < expected + 0.001
  }
}

test "a value that's undefined has no magnitude" {
  for text in ["e^(500x)/(x - 2)", "(x - 2)^-2000", "(-x)^2000.5", "(-e^(500x))^0.5", "ln(-x)"] {
    expect magnitude(parse(text), 2.0) is none
  }
}

test "no detour through huge or tiny numbers puts an expression far from itself" (seed: Int) {
  expr = sample(seed)
  detours = [
    "U H/H", "(U/H) H", "U + H - H", "(U H + U H)/(2H)", "(3U H - U H)/H/2", "(U H)^3/(U H)^2/H",
  ]
  for detour in detours {
    for huge in ["e^(900x)", "cosh(x^9)", "(-x)^999"] {
      form = parse(detour.replace("H", "({huge})").replace("U", "({written(expr)})"))
      expect not fixed_points.any(x => are_far_apart(form, expr, x))
    }
  }
}
