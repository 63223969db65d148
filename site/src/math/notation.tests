import ./compare { compare }
import ./parse { parse }
import ./points { fixed_points }
import ./samples { sample }

test "an expression is written with just the brackets and dots that it needs" {
  forms: List<(Text, Text)> = [
    ("((3)*(x^2))*(sin((2*x)))", "3x^2 sin(2x)"),
    ("1-(x-2)+(-x)", "1 - (x - 2) + (-x)"),
    ("(x+1)*(-2)", "(x + 1) (-2)"),
    ("2*3^x*x", "2 * 3^x * x"),
    ("2*(1/2)", "2 * 1/2"),
    ("(-x)^2 - (x^2)^3", "(-x)^2 - (x^2)^3"),
    ("sin(x)^2 + ln(x)^2 + sin(x)^-1", "sin^2(x) + (ln(x))^2 + (sin(x))^(-1)"),
    ("1/(2*sqrt(x))", "1/(2 sqrt(x))"),
    ("-(2*pi+|x|)", "-(2π + abs(x))"),
  ]
  for (typed, expected) in forms { expect written(parse(typed)) == expected }
}

test "a sum breaks into its terms, but not inside brackets" {
  terms = lay_out(parse("2x - (x + 1) + sin(x - 1)")).terms()
  expect terms.map(term => term.text()) == ["2x", " - (x + 1)", " + sin(x - 1)"]
}

fn Notation.highlighted(self) -> List<Text> {
  match self {
    :number(_) | :letter(_) | :primed(_) | :sign(_) | :name(_) => []
    :row(items) => items.flat_map(item => item.highlighted())
    :brackets(a) | :bars(a) | :root(a) => a.highlighted()
    :fraction(a, b) | :raised(a, b) | :call(a, b) => a.highlighted() + b.highlighted()
    :highlight(inside) => [inside.text()] + inside.highlighted()
  }
}

fn reads_back(text: Str, expr: Expr) -> Bool {
  compare(parse(text), expr, fixed_points) == compare(expr, expr, fixed_points)
}

test "what's written reads back as the same function" (seed: Int) {
  expr = sample(seed, depth: 4)
  expect reads_back(written(expr), expr)
}

test "a highlight covers exactly its part, and leaves the meaning alone" (seed: Int) {
  expr = sample(seed)
  for place in expr.places() {
    part = expr.part_at(place) else panic("it's one of the expression's places")
    notation = lay_out(expr, highlights: [place])
    expect notation.highlighted() == [written(part)]
    expect reads_back(notation.text(), expr)
  }
}
