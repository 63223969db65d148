import ./parse { parse }

fn compared(a: Str, b: Str) -> Comparison { compare(parse(a), parse(b), sample_points) }

test "forms of one function are the same" {
  pairs: List<(Text, Text)> = [
    ("2x", "x + x + 0*sin(x)"),
    ("sec^2 x", "1 + tan^2 x"),
    ("cos(2x)", "cos^2 x - sin^2 x"),
    ("0", "sin^2 x + cos^2 x - 1"),
    ("1/(2sqrt(x))", "0.5x^(-1/2)"),
    ("3x^2", "3x^(3-1)"),
    ("2^x", "e^(x ln 2)"),
    ("(x-1)^7", "x^7 - 7x^6 + 21x^5 - 35x^4 + 35x^3 - 21x^2 + 7x - 1"),
    ("-e^(-x^2)", "(0 - e^(x^2))/(e^(x^2))^2"),
    ("1", "cosh^2 x - sinh^2 x"),
  ]
  for (a, b) in pairs { expect compared(a, b) == :same }
}

test "points where one of them is undefined are passed over" {
  expect compared("ln(x^2)", "2ln(x)") == :same
  expect compared("x + 0.7", "(x^2 - 0.49)/(x - 0.7)") == :same
  expect compared("3/sqrt(1 - 25x^2)", "3(1 - 25x^2)^(-1/2)") == :same
}

test "a difference is found, however small or local" {
  expect compared("2x", "x^2") == :different(0.7)
  expect compared("x", "|x|") == :different(-0.6)
  expect compared("9 - x", "|9 - x|") == :different(9.1)
  expect compared("e^(9x^2)", "e^(9x^2) + 1") == :different(0.7)
  expect compared("e^(-40 - x^2)", "0") == :different(0.7)
  expect compared("x", "1.000000001x") == :different(0.7)
  expect compared("0", "sin(pi x)") == :different(0.7)
}

test "it takes six shared points to be the same" {
  expect compared("x", "1/0") == :too_few_points
  expect compared("sqrt(x)", "sqrt(-x)") == :too_few_points
  expect compared("x", "x + 0ln(x - 9)") == :too_few_points
  expect compared("x", "x + 0ln(x - 8)") == :same
}

test "a rounded constant is close, and a wrong one isn't" {
  expect are_close(parse("2^x ln 2"), parse("0.69 * 2^x"), sample_points)
  expect not are_close(parse("2^x ln 2"), parse("0.65 * 2^x"), sample_points)
  expect not are_close(parse("x"), parse("1/0"), sample_points)
}

test "a roundabout form of any expression is never found different" (a: Expr, b: Expr) {
  roundabout: List<Expr> = [
    :difference(:sum(a, b), b),
    :quotient(:product(b, a), b),
    :call(:ln, :power(:e, a)),
    :power(:call(:sqrt, a), :whole(2)),
  ]
  for form in roundabout { expect compare(a, form, sample_points) is not :different(_) }
}
