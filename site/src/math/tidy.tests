import ./compare { compare }
import ./derivative { derivative }
import ./notation { written }
import ./parse { parse }
import ./points { fixed_points }
import ./samples { sample }

test "a tidied derivative looks as it would in a book" {
  worked: List<(Text, Text)> = [
    ("3x^4 - 5x + 2", "12x^3 - 5"),
    ("x^2 sin(3x)", "2x sin(3x) + 3x^2 cos(3x)"),
    ("cos(x^2)", "-2x sin(x^2)"),
    ("x^-2", "-2/x^3"),
    ("sqrt(x)", "1/(2 sqrt(x))"),
    ("x^(5/2)", "(5x^(3/2))/2"),
    ("x ln x", "ln(x) + 1"),
    ("(2x + 1)^3", "6(2x + 1)^2"),
    ("e^(x^2 + x)", "(2x + 1) e^(x^2 + x)"),
    ("2^x", "ln(2) * 2^x"),
    ("sin(x)/x", "(x cos(x) - sin(x))/x^2"),
    ("x/(x + 1)", "1/(x + 1)^2"),
    ("arctan(2x)", "2/(1 + 4x^2)"),
    ("x - x", "0"),
  ]
  for (question, answer) in worked { expect written(tidy(derivative(parse(question)))) == answer }
}

test "what can't be tidied exactly is left alone" {
  for text in ["x/(1 - 1)", "999999999 * 999999999 * x", "(2x)^99", "(pi/x^x)^4096", "sqrt(x^2)"] {
    expect tidy(parse(text)) == parse(text)
  }
}

test "tidying keeps an expression's values" (seed: Int) {
  for expr in [sample(seed, depth: 4), derivative(sample(seed))] {
    comparison = compare(expr, tidy(expr), fixed_points)
    expect comparison is not :different(_)
    expect comparison == :same or compare(expr, expr, fixed_points) != :same
  }
}
