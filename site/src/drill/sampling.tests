// That the sample points catch a wrong answer wherever the question has its detail. These go
// through the marking, and math/points.tests looks at the points themselves.
import random
import ../math/expr { Function }
import ../math/notation { written }
import ../math/parse { parse }
import ./marking { blamed, is_right, mark }
import ./questions { Level, generate, read_own }
import ./rules { Rule }

// Whether the expression can be asked, and the answer is then marked right.
fn passes(own: Str, typed: Str) -> Bool {
  question = read_own(own) catch _ { return false }
  marked = mark(question, typed) catch _ { return false }
  marked.verdict is :right
}

fn is_wrong(own: Str, typed: Str) -> Bool { mark(read_own(own), typed).verdict is :wrong(_, _) }

// Somewhere from -99.9 to 99.9, so that 0.1 to either side of it is still from -100 to 100.
type Hundredths = Int where -9990 <= it <= 9990

// Generated numbers lean to small ones, so this scatters them, and keeps both ends and 0. It
// writes no decimal, which might be taken for a rounded one.
fn moved(text: Str, to: Hundredths) -> Text {
  center = if to.abs() == 9990 { to } else { to * 7919 % 9990 }
  text.replace("u", "(x - {center}/100)")
}

// Stretches and corners

test "an expression that's defined on any stretch 0.2 wide can be asked, and is marked" (
  center: Hundredths,
) {
  worked: List<(Text, Text)> = [
    ("arcsin(10u)", "10/sqrt(1 - 100u^2)"),
    ("sqrt(0.01 - u^2)", "-u/sqrt(0.01 - u^2)"),
    ("ln(u + 0.1) - ln(0.1 - u)", "0.2/(0.01 - u^2)"),
    ("(u + 0.1)^(3/2)", "3sqrt(u + 0.1)/2"),
    ("sqrt(0.1 - u)", "-1/(2sqrt(0.1 - u))"),
    ("sqrt(cos(u) - 0.995)", "-sin(u)/(2sqrt(cos(u) - 0.995))"),
    ("cbrt(u)", "u^(-2/3)/3"),
  ]
  for (own, slope) in worked {
    expect passes(moved(own, center), moved(slope, center))
    expect is_wrong(moved(own, center), moved("2({slope})", center))
  }
}

test "an answer that's only wrong past a corner, between two, or on one stretch is marked wrong" (
  center: Hundredths,
) {
  partly_right: List<(Text, Text)> = [
    ("|u|", "1"),
    ("|u|", "-1"),
    ("sqrt(u^2)", "1"),
    ("sqrt(u^2)", "-1"),
    ("|u + 0.1| - |u - 0.1|", "0"),
    ("|u^2 - 0.01|", "2u"),
    ("|sin(x)| + |u^2 - 0.01|", "cos(x) sin(x)/|sin(x)| + 2u"),
    ("sqrt(u^2 - 0.0025)", "1/sqrt(1 - 1/(400u^2))"),
  ]
  for (own, typed) in partly_right { expect is_wrong(moved(own, center), moved(typed, center)) }
}

test "an answer that's only wrong between a corner and an end or corner close by is marked wrong" (
  center: Hundredths,
) {
  partly_right: List<(Text, Text)> = [
    ("arcsin(10u) + |u|", "10/sqrt(1 - 100u^2) + 1"),
    ("arcsin(10u) + |u|", "10/sqrt(1 - 100u^2) - 1"),
    ("sqrt(u) + |u - 0.05|", "1/(2sqrt(u)) + 1"),
    ("|u| - |u - 0.01|", "0"),
  ]
  for (own, typed) in partly_right { expect is_wrong(moved(own, center), moved(typed, center)) }
}

// An x that hardly shows

test "a bell curve that's far from 0 doesn't pass a wrong answer" {
  expect not passes("e^(-(x - 50)^2)", "e^(-(x - 50)^2)")
  expect not passes("x + e^(-(x - 30)^2)", "1")
  expect passes("e^(-(x - 30)^2)", "-2(x - 30) e^(-(x - 30)^2)")
}

type Distance = Int where -1000 <= it <= 1000

test "no expression of one's own lets a part that changes be taken for a constant" (
  center: Distance,
  function: Function,
) {
  part = each("{function.name}(u)", "e^u", "e^(-u^2)", "u^-40").replace("u", "(x - {center})")
  expect not passes(part, "0")
  expect not passes("x^2 + {part}", "2x")
  expect not passes("x (1 + {part})", "1 + {part}")
}

test "an x that only makes a difference in one small stretch can be asked, and is marked there" (
  center: Hundredths,
) {
  own = moved("x + e^(-1000u^2)", center)
  expect passes(own, moved("1 - 2000u e^(-1000u^2)", center))
  for typed in ["1", "1 - 1999u e^(-1000u^2)"] { expect is_wrong(own, moved(typed, center)) }
}

test "an expression that's constant only as a whole, or any generated one, can be asked" (
  seed: Int,
  rule: Rule,
  level: Level,
) {
  for own in ["sin^2 x + cos^2 x", "arcsin x + arccos x", "x - x"] { expect passes(own, "0") }
  var rng = random.new(seed)
  expect read_own(written(generate(edit rng, rule, level))) succeeds
}

// Steep rises

test "a forgotten inner derivative is diagnosed, though all of the question's rise is far from 0" {
  for inside in ["2x - 100", "3x - 90", "5(x - 30)", "10x - 200"] {
    expect blamed("tanh({inside})", "1 - tanh^2({inside})") == ["inner_forgotten at tanh({inside})"]
  }

  expect blamed("tanh(2x - 100)", "sech^2(2x - 100)") == ["inner_forgotten at tanh(2x - 100)"]
  expect blamed("tanh(2x - 100)", "tanh^2(2x - 100) - 1") == []
  expect is_right("tanh(2x - 100)", "2 - 2tanh^2(2x - 100)")
}

test "a slip isn't blamed for an answer that only matches it on either side of a distant rise" {
  question = "ln(cosh(2x - 100))"
  expect blamed(question, "cosh(2x - 100)/sinh(2x - 100)") == []
  expect blamed(question, "2cosh(2x - 100)/sinh(2x - 100)") == []
  expect blamed(question, "tanh(2x - 100)") == ["inner_forgotten at cosh(2x - 100)"]
  expect is_right(question, "2tanh(2x - 100)")
}

// Each has a question, its slope, and an answer that's only visibly wrong while K u is near 0.
const rises: List<(Text, Text, Text)> = [
  ("tanh(K u)", "K - K tanh^2(K u)", "1 - tanh^2(K u)"),
  ("x^2 + tanh(K u)", "2x + K - K tanh^2(K u)", "2x + K tanh^2(K u) - K"),
  ("sech(K u)", "-K sech(K u) tanh(K u)", "-K sech(K u)/tanh(K u)"),
  ("ln(cosh(K u))", "K tanh(K u)", "K/tanh(K u)"),
  ("ln|sinh(K u)|", "K/tanh(K u)", "K tanh(K u)"),
  ("ln(1 + e^(K u))", "K/(1 + e^(-K u))", "K/(1 + e^(-K u))^2"),
  ("1/(1 + 2^(K u))", "-K ln(2)/(2 + 2^(K u) + 2^(-K u))", "-K ln(2)/(2^(K u) + 2^(-K u))"),
]

type Steepness = Int where 2 <= it <= 300

test "an answer that's only wrong while the question rises is marked wrong, wherever that is" (
  center: Hundredths,
  steepness: Steepness,
  is_falling: Bool,
) {
  set_time_limit(120s)
  factor = if is_falling { "(-{steepness})" } else { "{steepness}" }
  for (own, slope, wrong) in rises {
    question = parse(moved(own.replace("K", factor), center))
    expect mark(question, moved(slope.replace("K", factor), center)).verdict is :right
    expect mark(question, moved(wrong.replace("K", factor), center)).verdict is :wrong(_, _)
  }
}
