import tasks
import ../math/expr { Function }
import ../math/notation { written }
import ../math/parse { parse }
import ../math/samples { sample }
import ../math/tidy { tidy }
import ./examples { described }

fn diagnoses(question: Str, answer: Str) -> List<Text> {
  diagnose(parse(question), parse(answer)).map(slips => slips.map(described).join(", "))
}

test "a slip is traced to its part, however deep" {
  expect diagnoses("x^2 sin(3x)", "6x cos(3x)") == ["factor_by_factor at x^2 sin(3x)"]
  expect diagnoses("x^2 sin(3x)", "x(2sin 3x - 3x cos 3x)")[0] == "sine_sign at sin(3x)"
  expect diagnoses("ln(1 + e^(x^2))", "e^(x^2)/(1 + e^(x^2))") == ["inner_forgotten at e^(x^2)"]
}

test "a slip is replayed at just its own part, at every depth that a question can have" {
  depth = each(0..=10)
  question = parse("arctan ".repeat(depth) + "x^3")
  slip = Slip { fault: :exponent_left_up, place: List.filled(depth, 0), piece: parse("x^3") }

  // Each outer function multiplies by the inner derivative, so the missing 3 carries through.
  expect diagnose(question, :quotient(derivative(question), :whole(3))) == [[slip]]
}

test "of two equal parts, the one that was slipped on is found" {
  question = parse("cos(x) + x^2/cos(x)")
  first = diagnose(question, parse("sin x + (2x cos x + x^2 sin x)/cos^2 x"))
  expect first.map(diagnosis => diagnosis[0].place) == [[0]]
  second = diagnose(question, parse("-sin x + (2x cos x - x^2 sin x)/cos^2 x"))
  expect second[0][0].place == [1, 1]
}

test "slips that give the same answer are all found, likeliest first" {
  expect diagnoses("sin(3x)", "cos(3x)") == ["inner_forgotten at sin(3x)", "factor_dropped at 3x"]
}

test "two slips are found, at one part or at two" {
  expect diagnoses("cos(x^2)", "sin(x^2)")
    == ["inner_forgotten at cos(x^2), cosine_sign at cos(x^2)"]
  expect diagnoses("x^2 sin(3x)", "2x cos(3x)")[0]
    == "inner_forgotten at sin(3x), factor_by_factor at x^2 sin(3x)"
}

test "one fault made three times is found" {
  expect diagnoses("sin(2x) + e^(3x) + ln(5x)", "cos(2x) + e^(3x) + 1/(5x)")[0]
    == "inner_forgotten at sin(2x), inner_forgotten at e^(3x), inner_forgotten at ln(5x)"
}

test "an answer that's only near a faulty rule's gets no diagnosis" {
  expect diagnoses("x^2 sin(3x)", "6x cos(3x) + 0.000001") == []
  expect diagnoses("x^2 sin(3x)", "7x cos(3x)") == []
  expect diagnoses("x^2 sin(3x)", "1/0") == []
}

// Worked by hand. In each, K is a constant, and D is what's taken for its derivative.
const terms_and_factors: List<(Text, Text)> = [
  ("K", "D"),
  ("x^2 + K", "2x + D"),
  ("K - x^2", "D - 2x"),
  ("-K + x^2", "-D + 2x"),
  ("x^2 + 3K", "2x + 3D"),
  ("x^2 + K/7", "2x + D/7"),
  ("x^2 K", "2x K + x^2 D"),
  ("3K sin(x)", "3D sin(x) + 3K cos(x)"),
  ("x^2/K", "(2x K - x^2 D)/K^2"),
  ("K/x", "(D x - K)/x^2"),
  ("sin(x + K)", "cos(x + K) (1 + D)"),
  ("e^(K x)", "e^(K x) (D x + K)"),
]

// Each function and some powers, with x where the number will go.
fn constant_forms() -> List<Text> {
  Function.all.map(function => "{function.name}(x)") + ["x^2", "x^(-3)", "x^pi"]
}

test "any function or power of a number is found out, as a term or a factor" {
  set_time_limit(120s)
  (question, answer) = each(terms_and_factors)
  for form in constant_forms() {
    constant = "({form.replace("x", "(2/5)")})"
    slope = "({written(derivative(parse(form))).replace("x", "(2/5)")})"
    found = diagnose(
      parse(question.replace("K", constant)),
      parse(answer.replace("K", constant).replace("D", slope)),
    )
    expect found.any(
      diagnosis => diagnosis is [slip]
        and slip.piece == parse(constant)
        and slip.fault.rule == :sums
    )
  }
}

test "a constant isn't blamed as an argument, a base or an exponent, or if it has an x" {
  for question in ["x^sqrt(2)", "ln(5)^x", "x + 5 + pi", "ln(5x)"] {
    expect not possible_slips(parse(question)).any(slip => slip.fault == :constant_as_variable)
  }

  expect diagnoses("x + sin(ln 5)", "1 + cos(ln 5)") == ["constant_as_variable at sin(ln(5))"]
  expect diagnoses("x + sin(ln 5)", "1 + cos(ln 5)/5") == []
}

test "any other fault that gives the same answer is likelier than a constant differentiated" {
  expect diagnoses("x^3 + 2^2", "3x^2 + 4")
    == ["constant_kept at x^3 + 2^2", "constant_as_variable at 2^2"]
  expect Fault.all.last() == :constant_as_variable
}

test "a constant that's differentiated is found beside another slip, or three times" {
  expect diagnoses("cos(x) + ln(5)", "sin(x) + 1/5")
    == ["cosine_sign at cos(x), constant_as_variable at ln(5)"]
  expect diagnoses("x + ln(5) + √2 - e^2", "1 + 1/5 + 1/(2√2) - 2e")[0].split(',').list().size == 3
}

// It's nearly as large as one's own can be, and has some 9,000 pairs of slips.
const large_question = "cos cos cos cos(cos(cos(x^2)^2)^2) * tan tan tan(tan(tan(x^2)^2)^2)"

// A test measures this time in steps, so it's the same on any machine.
fn quick_diagnoses(answer: Str) -> List<Text> {
  tasks.isolated(limits: tasks.Limits { cpu: :total(6s) }, () => diagnoses(large_question, answer))
}

test "diagnosing is quick for a large question, and an answer that's hardly ever defined" {
  expect quick_diagnoses("sin(2x) + ".repeat(55) + "ln(-x - 15)") == []
}

test "diagnosing a large question is quick, wherever the answer is defined" {
  set_time_limit(120s)
  expect quick_diagnoses(
    "sin(2x) + ".repeat(55) + each("1", "ln(x - 5)", "ln(-x)", "arcsin(20x)", "1/0")
  ) == []
}

test "a fault that changes nothing isn't tried" {
  expect not possible_slips(parse("sin(x + 1)")).any(slip => slip.fault == :inner_forgotten)
}

test "each fault is the first diagnosis of its own example" {
  fault = each(Fault.all)
  question = parse(fault.example)
  answer = replay(question, [Slip { fault, place: [], piece: question }]) else panic("it applies")
  expect diagnose(question, tidy(answer))[0].map(slip => slip.fault) == [fault]
}

test "with no slips, a replay is the true derivative" (seed: Int) {
  expect replay(sample(seed), []) == derivative(sample(seed))
}

test "any one slip is found again from its tidied answer" (seed: Int, pick: u8) {
  question = sample(seed, depth: 2)
  slips = possible_slips(question)
  if slips.is_empty() { return }
  slip = slips[pick % slips.size]
  answer = replay(question, [slip]) else panic("it's a possible slip")

  // An answer that's defined almost nowhere can't be compared with anything.
  if compare(answer, answer, domain(question)) != :same { return }
  expect diagnose(question, tidy(answer)).has([slip])
}
