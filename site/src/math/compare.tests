import ./derivative { derivative, squared }
import ./expr { Function }
import ./notation { written }
import ./parse { parse }
import ./points { domain, fixed_points }
import ./samples { sample }
import ./tidy { tidy }

fn compared(a: Str, b: Str) -> Comparison { compare(parse(a), parse(b), fixed_points) }

test "forms of one function are the same" {
  pairs: List<(Text, Text)> = [
    ("2x", "x + x + 0*sin(x)"),
    ("sec^2 x", "1 + tan^2 x"),
    ("cos(2x)", "cos^2 x - sin^2 x"),
    ("0", "sin^2 x + cos^2 x - 1"),
    ("1/(2sqrt(x))", "0.5x^(-1/2)"),
    ("3x^2", "3x^(3-1)"),
    ("2^x", "e^(x ln 2)"),
    ("(x-1)^7", "x^7 - 7x^6 + 21x^5 - 35x^4 + 35x^3 - 21x^2 + 7x - 1"),
    ("-e^(-x^2)", "(0 - e^(x^2))/(e^(x^2))^2"),
    ("1", "cosh^2 x - sinh^2 x"),
  ]
  for (a, b) in pairs { expect compared(a, b) == :same }
}

test "points where either expression is undefined are passed over" {
  expect compared("ln(x^2)", "2ln(x)") == :same
  expect compared("x + 0.7", "(x^2 - 0.49)/(x - 0.7)") == :same
  expect compared("3/sqrt(1 - 25x^2)", "3(1 - 25x^2)^(-1/2)") == :same
}

test "a difference is found, however small or local" {
  expect compared("2x", "x^2") == :different(0.7)
  expect compared("x", "|x|") == :different(-0.6)
  expect compared("9 - x", "|9 - x|") == :different(9.1028588469)
  expect compared("e^(9x^2)", "e^(9x^2) + 1") == :different(0.7)
  expect compared("e^(-40 - x^2)", "0") == :different(0.7)
  expect compared("x", "1.000000001x") == :different(0.7)
  expect compared("x", "1.000000000001x") == :different(0.7)
  expect compared("0", "sin(pi x)") == :different(0.7)
}

test "two expressions need six shared points to be the same" {
  expect compared("x", "1/0") == :too_few_points
  expect compared("sqrt(x)", "sqrt(-x)") == :too_few_points
  expect compared("x", "x + 0ln(x - 9)") == :too_few_points
  expect compared("x", "x + 0ln(x - 8)") == :same
}

test "a roundabout form of any expression is never found different" (a: Expr, b: Expr) {
  roundabout: List<Expr> = [
    :difference(:sum(a, b), b),
    :quotient(:product(b, a), b),
    :call(:ln, :power(:e, a)),
    :power(:call(:sqrt, a), :whole(2)),
  ]
  for form in roundabout { expect compare(a, form, fixed_points) is not :different(_) }
}

test "an exponent that's nearly whole, and roughly known, isn't taken to be exact" {
  expect compared("e^tanh(x)", "e^(tanh(x) + cosh(x) - cosh(x))") == :same
  expect compared("(-2)^(x - x + 3)", "-8") == :same
}

type Detour = added | scaled | multiplied_out | logged | negated | pythagoras

// Another way to write `a`, wherever both are defined.
fn Detour.taken(self, a: Expr, b: Expr) -> Expr {
  match self {
    :added => :difference(:sum(a, b), b)
    :scaled => :quotient(:product(b, a), b)
    :multiplied_out => :difference(:product(a, :sum(b, :whole(1))), :product(b, a))
    :logged => :call(:ln, :power(:e, a))
    :negated => :difference(:whole(0), :negation(a))
    :pythagoras => :product(a, :sum(squared(:call(:sin, b)), squared(:call(:cos, b))))
  }
}

type Detours = List<(Detour, Int)> where it.size <= 6

test "rounding never makes a derivative differ from itself, however it's rewritten" (
  seed: Int,
  detours: Detours,
) {
  slope = derivative(sample(seed))
  var form = copy slope
  for (detour, other) in detours { form = detour.taken(form, sample(other, depth: 2)) }
  expect compare(form, slope, fixed_points) is not :different(_)
}

test "rounding never makes a derivative differ from itself far out, or by the ends of stretches" (
  seed: Int,
  detours: Detours,
) {
  question = parse(written(sample(seed)).replace("x", "(x - {seed % 100})"))
  slope = derivative(question)
  var form = tidy(slope)
  for (detour, other) in detours { form = detour.taken(form, sample(other, depth: 2)) }
  expect compare(form, slope, domain(question)) is not :different(_)
}

// Ways to write `a` that lose its digits when it's small. They give 0, or a little to either side.
fn blurred(a: Str) -> List<Text> {
  ["({a})", "({a} + 1 - 1)", "({a} + 0.1 + 0.2 - 0.3)", "({a} + 0.3 - 0.1 - 0.2)"]
}

const sizes: List<Text> = ["x/10^40", "x/10^20", "x/10^15", "x/10^8", "x", "1 + x/10^15", "-2"]

test "no operation turns its operands' rounding into a difference" {
  (sign, a, b) = (each("+", "-", "*", "/", "^"), each(sizes), each(sizes))
  for left in blurred(a) {
    for right in blurred(b) {
      expect compared("{left} {sign} {right}", "({a}) {sign} ({b})") is not :different(_)
    }
  }
}

test "no function turns its argument's rounding into a difference" {
  (name, a) = (each(Function.all).name, each(sizes))
  for argument in blurred(a) {
    expect compared("{name}{argument}", "{name}({a})") is not :different(_)
  }
}
