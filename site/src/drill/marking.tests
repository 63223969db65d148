import random
import ../math/notation { written }
import ../math/samples { sample }
import ../math/tidy { tidy }
import ./diagnosis { replay }
import ./examples { described }
import ./questions { pick }

pub fn is_right(question: Str, typed: Str) -> Bool {
  mark(parse(question), typed).verdict is :right
}

// The slips that a wrong answer is blamed on, which are none if it gets no diagnosis.
pub fn blamed(question: Str, typed: Str) -> List<Text> {
  verdict = mark(parse(question), typed).verdict
  expect verdict is :wrong(_, _)
  verdict.likeliest().map(described)
}

// Right and wrong

test "any form of the derivative is right" {
  expect is_right("x^2 sin(3x)", "x(2sin3x + 3x cos3x)")
  expect is_right("x^2 sin(3x)", "f'(x) = 2*x**1*sin(3*x) + x**2*cos(3*x)*3 + 0")
  expect is_right("tan(x)", "(cos x cos x - sin x (-sin x))/cos²x")
  expect is_right("x^(1/3)", "1/(3x^(2/3))")
  expect is_right("x^(1/3)", "1/(3 cbrt(x^2))")
  expect is_right("tanh(x)", "sech^2 x")
  expect is_right("ln(x^2)", "2/x")
}

test "the derivative is right as the page writes it, tidied or not" (seed: Int) {
  question = sample(seed, depth: 2)
  slope = derivative(question)
  if compare(slope, slope, domain(question)) != :same { return }
  for form in [slope, tidy(slope)] { expect mark(question, written(form)).verdict == :right }
}

test "a right answer is right even where two of its parts are lost in rounding" {
  expect is_right("sech(3x)^4", "-12 (1 - tanh^2(3x)) (1 - tanh^2(3x)) tanh(3x)")
  expect is_right(
    "1/(1 + e^(3x))^2",
    "-6 (1 - 1/(1 + e^(-3x))) (1 - 1/(1 + e^(-3x)))/(1 + e^(-3x))",
  )
}

test "an answer is still right where it and the slope are 0 at most points, or at all" {
  expect is_right("sin^2(x) + cos^2(x)", "0")
  expect is_right("e^(-(x - 50)^2)", "-2(x - 50) e^(-(x - 50)^2)")
}

test "points where the question is undefined don't count" {
  expect is_right("ln(x)", "1/|x|")
  expect not is_right("ln|x|", "1/|x|")
}

test "a cube root has a negative side, where an answer can be wrong" {
  expect is_right("cbrt(x)^2", "2/(3 cbrt(x))")
  expect mark(parse("cbrt(x)^2"), "2/(3 cbrt(|x|))").verdict is :wrong(x, _) and x < 0.0
}

test "a wrong answer has a point where it's wrong, and a diagnosis only if one fits" {
  expect mark(parse("x^3"), "x^2").verdict
    == :wrong(0.7, [[diagnosis.Slip { fault: :exponent_left_up, place: [], piece: parse("x^3") }]])
  expect mark(parse("x^3"), "17").verdict == :wrong(0.7, [])
}

test "a wrong answer is marked wrong for a 50 Hz wave too" {
  expect not is_right("cos(100 pi x)", "0")
  slips = mark(parse("cos(100 pi x)"), "100 pi sin(100 pi x)").verdict.likeliest()
  expect slips.map(slip => slip.fault) == [:cosine_sign]
}

test "an answer is marked just as exactly when it's as deep as can be read" {
  padding = each("+0", "*1", "/1", "^1").repeat(each(20, 27, 56))
  expect is_right("x^2", "(2x){padding}")
  expect not is_right("x^2", "(2x + 1/100000000){padding}")
}

test "an answer that can't be read or compared isn't marked" {
  expect mark(parse("x^2"), "2x +") fails :unreadable("Something is missing after “+”.")
  expect mark(parse("ln(x)"), "1/sqrt(-x)") fails :too_few_points
}

// Answers that can be read another way

test "an answer that only lacks brackets isn't marked, until it has them" {
  expect mark(parse("sqrt(x)"), "1/2sqrt(x)") fails :needs_brackets(_)
  expect mark(parse("e^(2x)"), "2e^2x") fails :needs_brackets(_)
  expect mark(parse("sqrt(x)"), "1/2x^1/2") fails :needs_brackets(_)
  expect mark(parse("sqrt(x)"), "1/2x^-1/2") fails :needs_brackets(_)
  expect not is_right("sqrt(x)", "(1/2)sqrt(x)")
}

test "an answer whose brackets leave no doubt is marked as it's read" {
  question = "x^(3/2) + sqrt(x)"
  expect blamed(question, "3/2 x^(1/2) + (1/2)sqrt(x)") == ["exponent_not_lowered at sqrt(x)"]
  expect is_right(question, "3/2 x^(1/2) + 1/2 x^(-1/2)")
}

test "an answer that leaves the brackets off an argument, as a book does, isn't marked" {
  expect mark(parse("sin(x/2)"), "1/2 cos x/2") fails :needs_brackets(_)
  expect mark(parse("sin(2(x + 1))"), "2 cos 2(x + 1)") fails :needs_brackets(_)
  expect mark(parse("e^(-x^2/2)"), "-x e^-x^2/2") fails :needs_brackets(_)
  expect not is_right("sin(x/2)", "1/2 cos(x)/2")
}

test "an answer that's only right with several habits at once isn't marked" {
  expect mark(parse("sqrt(x) + 2 sin(x/2)"), "1/2x^1/2 + cos x/2") fails :needs_brackets(_)
}

// Both 1/(2π) and 1/(2π * 1) would be right.
test "of two readings that are right, the first that's tried is offered" {
  expect mark(parse("x/(2pi)"), "1/2pi*1") fails :needs_brackets(meant)
    and meant == parse("1/(2pi)*1")
}

// Each term can be meant two ways, so each question needs just one combination of habits.
test "whichever way each doubtful part of an answer was meant, it isn't marked wrong" {
  typed = "x^3/2 + 1/2x + cos x/2 + √3x"
  question = [
    each("x^4/8", "2x^(5/2)/5"),
    each("x^2/4", "ln(x)/2"),
    each("sin(x)/2", "2 sin(x/2)"),
    each("2(3x)^(3/2)/9", "sqrt(3) x^2/2"),
  ].join(" + ")
  if question == "x^4/8 + x^2/4 + sin(x)/2 + 2(3x)^(3/2)/9" {
    expect is_right(question, typed)
  } else {
    expect mark(parse(question), typed) fails :needs_brackets(_)
  }
}

// Each factor comes after a space or a *.
fn more_factors(edit rng: random.Rng, count: Int) -> Text {
  choices = ["pi", "e^3", "sqrt(2)", "ln(5)", "(e + 2)", "(1/3 pi + 1)", "|1 - pi|", "cos^2(1)"]
  var text = ""
  for _ in 0..count {
    text.add("{if rng.chance(0.3) { "*" } else { " " }}{choices[rng.below(choices.size)]}")
  }

  text
}

// The answer has no x, so that it's the derivative of x times itself, whatever is in it.
test "leaving the brackets off any one divisor never makes a right answer wrong" (seed: Int) {
  var rng = random.new(seed)
  divisor = "{2 + rng.below(6)}{more_factors(edit rng, 1 + rng.below(3))}"
  rest = more_factors(edit rng, rng.below(3)) + if rng.chance(0.3) { "/5 pi" } else { "" }
  around = ["U", "3/2 pi + U", "U - 2/3 e^2", "1/4 pi (1 + U)", "2^(U) + 1/2 e"][rng.below(5)]
  question = parse("x ({around.replace("U", "7/({divisor}){rest}")})")
  expect mark(question, around.replace("U", "7/{divisor}{rest}")) fails :needs_brackets(_)
}

const one_term_arguments: List<Text> = [
  "2x", "2*x", "x/2", "3x/2", "-x^2/2", "1/x", "pi x", "pi*x/2", "2(x + 1)", "x(x + 1)", "2e^x",
  "xe^x",
]

test "leaving the brackets off an argument of one term never makes a right answer wrong" {
  inside = each(one_term_arguments)
  (outer, slope) =
    each(("sin ", "cos "), ("cosh ", "sinh "), ("tan ", "sec^2 "), ("e^", "e^"), ("2^", "ln(2) 2^"))
  factor = "({written(derivative(parse(inside)))})"
  typed = each("{factor} {slope}{inside} + 1", "1 + {slope}{inside} * {factor}")
  marked = mark(parse("{outer}({inside}) + x"), typed) catch :needs_brackets(_) { return }
  expect marked.verdict is :right
}

// K is a root or a logarithm of a number, and the answer is right with brackets round that number.
const constant_multiples: List<(Text, Text)> = [
  ("K x^2", "2Kx"),
  ("K x^3", "3K x^2"),
  ("K pi x", "Kπ"),
  ("sin(K x)", "K cos Kx"),
  ("K^x", "K^x ln(K)"),
  // These need another habit as well.
  ("e^(K x)", "K e^Kx"),
  ("ln(x)/(2K)", "1/2Kx"),
  ("K x^2 + e^(2x)", "2Kx + 2e^2x"),
  // And here another root does take its x.
  ("K x^2 + sqrt(3x)", "2Kx + 3/(2√3x)"),
  ("sqrt(3x) + K x^2 + K x^3", "3/(2√3x) + 2Kx + 3Kx^2"),
  ("6K x^2", "2Kx + 2Kx + 2Kx + 2Kx + 2Kx + 2Kx"),
]

test "leaving the brackets off the number in a root or a logarithm never makes a right answer wrong" {
  set_time_limit(120s)
  (question, typed) = each(constant_multiples)
  name = each("√", "sqrt ", "cbrt", "ln", "log ", "ln^2 ")
  for number in ["3", "2.5", "π"] {
    expr = parse(question.replace("K", "({name}({number}))"))
    marked = mark(expr, typed.replace("K", "{name}{number}")) catch :needs_brackets(_) { continue }
    expect marked.verdict is :right
  }
}

test "only a root or a logarithm with no brackets is tried with just its number" {
  expect not is_right("sin(3) x^2", "2 sin 3x")
  expect not is_right("sqrt(3) x^2", "2√(3x)")
  expect not is_right("sqrt(3) x^2", "3√3x")
}

// Rounded decimals

test "a rounded constant isn't marked, but an exact decimal is" {
  expect mark(parse("2^x"), "0.693 * 2^x") fails :rounded
  expect is_right("sqrt(x)", "0.5x^-0.5")
  expect not is_right("2^x", "0.5 * 2^x")
  expect not is_right("500x", "501")
}

test "a rounded constant isn't marked, even though it's far off near a zero or a pole" {
  rounded: List<(Text, Text)> = [
    ("sin(pi x)", "3.142 cos(3.142x)"),
    ("x^2/2 - x ln(2)", "x - 0.69"),
    ("ln(x - ln(2))", "1/(x - 0.693)"),
    ("x^(1/3)", "0.333x^-0.667"),
    ("e^(3x)", "3 * 2.718^(3x)"),
    ("x^3/7 - x", "0.43x^2 - 1"),
  ]
  for (question, typed) in rounded { expect mark(parse(question), typed) fails :rounded }
}

test "a rounded constant isn't marked, though it drifts further off far from 0" {
  rounded: List<(Text, Text)> = [
    ("sin(pi x)", "3.14 cos(3.14x)"),
    ("cos(pi x)", "-3.14 sin(3.14x)"),
    ("x^(2/3)", "0.67x^-0.33"),
    ("e^(-x^2/3)", "-0.667x e^(-0.333x^2)"),
    ("e^(x^3)", "3x^2 2.718^(x^3)"),
  ]
  for (question, typed) in rounded { expect mark(parse(question), typed) fails :rounded }
}

test "a rounded constant isn't marked, though it moves the end of a stretch" {
  expect mark(parse("arcsin(x/3)"), "0.333/sqrt(1 - 0.111x^2)") fails :rounded
  expect mark(parse("arcsin(pi x)"), "3.14/sqrt(1 - (3.14x)^2)") fails :rounded
  expect mark(parse("sqrt(x - 3pi)"), "1/(2sqrt(x - 9.42))") fails :rounded
}

test "an answer with dozens of decimals is told that it's rounded" {
  typed = "x-.701" + "+.0".repeat(50) + "+(.0+.0)".repeat(8)
  expect mark(parse("x^2/2 - 0.7x"), typed) fails :rounded
}

test "a decimal excuses being 1% off, and not 2%" {
  for typed in ["99.0", "101.0"] { expect mark(parse("100x"), typed) fails :rounded }
  for typed in ["98.0", "102.0"] { expect not is_right("100x", typed) }
}

test "a decimal doesn't excuse an answer that's close at most points, and far off at the rest" {
  expect mark(parse("|x - 5|"), "-1.0").verdict is :wrong(_, _)
  slips = mark(parse("arcsin(x^4)"), "4x^3 (1 + x^8)^-0.5").verdict.likeliest()
  expect slips.map(slip => slip.fault) == [:arc_sign_inside]
}

test "a slip that's small, and has an exact decimal in it, is diagnosed and not called rounded" {
  rung = parse("sqrt(x)/(x^3 + 7) + x^4")
  slips = mark(rung, "((x^3 + 7)/(2sqrt(x)) - 3x^3.5)/(x^3 + 7)^2 + 4x^3").verdict.likeliest()
  expect slips.map(slip => slip.fault) == [:exponent_not_lowered]
  dropped = mark(parse("1.01 sqrt(x)"), "0.5/sqrt(x)").verdict.likeliest()
  expect dropped.map(slip => slip.fault) == [:factor_dropped]
}

// Values that are too large to work out

test "slips aren't blamed if their replay is too large to work out, and the answer isn't" {
  steep = "e^((4x - 1)^6/(x + 3))"
  expect blamed(steep, "x {steep}") == []
  expect blamed(steep, steep) == ["inner_forgotten at e^((4x - 1)^6/(x + 3))"]
  expect is_right(steep, "{steep} (24(4x - 1)^5 (x + 3) - (4x - 1)^6)/(x + 3)^2")

  rung = "e^(((4x - 1)^6 + cos(x))/(x + 3))"
  expect blamed(rung, "{rung} ((24(4x - 1)^5 - sin(x))(x + 3) - (4x - 1)^6 + cos(x))/(x + 3)^2")
    == []
  expect is_right(rung, "{rung} ((24(4x - 1)^5 - sin(x))(x + 3) - (4x - 1)^6 - cos(x))/(x + 3)^2")
}

test "an answer isn't right if it's too large to work out, and the slope isn't" {
  rung = "e^(((3x + 5)^6 + cos(x))/(x + 4))"
  inner = "((18(3x + 5)^5 - sin(x))(x + 4) - (3x + 5)^6 - cos(x))/(x + 4)^2"
  expect mark(parse(rung), "e^(((3x - 5)^6 + cos(x))/(x + 4)) {inner}") fails :too_large(_)
  expect is_right(rung, "{rung} {inner}")
}

// E is a power that overflows on one side of its pole, and vanishes on the other. In each answer, D
// stands for the derivative of E's exponent.
const round_a_steep_power: List<(Text, Text)> = [
  ("E", "E D"),
  ("E + x^2", "E D + 2x"),
  ("sin(x) E", "cos(x) E + sin(x) E D"),
  ("E/x", "(x E D - E)/x^2"),
  ("(E + 1)^2", "2E^2 D + 2E D"),
]

test "however steep a question is, a verdict holds at the points where its slope can be seen" (
  seed: Int,
) {
  set_time_limit(120s)
  var rng = random.new(seed)
  inside: Expr = :quotient(pick(edit rng, "(L)^6; (L)^6 + T(x)"), pick(edit rng, "x + N"))
  (exponent, slope) = (written(inside), written(derivative(inside)))
  (around, right) = round_a_steep_power[rng.below(round_a_steep_power.size)]
  question = around.replace("E", "(e^({exponent}))")
  expect is_right(question, right.replace("E", "(e^({exponent}))").replace("D", "({slope})"))

  spoiled: List<(Text, Text)> = [
    (exponent, "1"),
    (exponent, "x"),
    ("{exponent} + 900", slope),
    (slope, slope),
  ]
  for (wrong_exponent, wrong_slope) in spoiled {
    typed = right.replace("E", "(e^({wrong_exponent}))").replace("D", "({wrong_slope})")
    marked = mark(parse(question), typed) catch _ { continue }
    :wrong(x, diagnoses) = marked.verdict else panic("{typed} is marked right")

    // The page quotes this x, and says that the replay equals the answer.
    for slips in diagnoses {
      expect replay(parse(question), slips) is some(replayed)
        and are_both_defined(replayed, marked.answer, x)
        and not differ_at(replayed, marked.answer, x)
    }
  }
}
