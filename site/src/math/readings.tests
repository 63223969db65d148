import ./parse { parse }

fn all_parsed(texts: [Str]) -> List<Expr> { texts.map(text => parse(text)) }

test "exponents are widened first, then divisors and arguments, and a pair of brackets comes last" {
  expect other_readings("x^2x + 1/2x + cos x/2") == all_parsed([
    "(x^2)x + (1/2)x + cos(x)/2",
    "x^(2x) + (1/2)x + cos(x)/2",
    "(x^2)x + 1/(2x) + cos(x)/2",
    "x^(2x) + 1/(2x) + cos(x)/2",
    "(x^2)x + (1/2)x + cos(x/2)",
    "x^(2x) + (1/2)x + cos(x/2)",
    "(x^2)x + 1/(2x) + cos(x/2)",
    "x^(2x) + 1/(2x) + cos(x/2)",
    "(x^2)x + 1/(2x) + cos(x)/2",
  ])
}

test "a root is only narrowed after every widening, and then with each of those again" {
  readings = other_readings("√3x + x^2x")
  expect readings.size == 16
  expect readings[..2] == all_parsed(["√(3x) + (x^2)x", "√(3x) + x^(2x)"])
  expect readings[8..10] == all_parsed(["√(3)x + (x^2)x", "√(3)x + x^(2x)"])
}

fn choices_to_narrow(text: Str) -> List<List<Habit>> { combinations(narrowings(words_in(text))) }

test "each of the first three bare roots or logarithms is narrowed by itself, and the rest together" {
  expect choices_to_narrow("sin 2x + √x + √(2x) + ln|2x|") == [[]]
  (root, logarithm) = (Habit.narrow_argument(0), Habit.narrow_argument(4))
  expect choices_to_narrow("y = √2x + ln 3x") == [[], [root], [logarithm], [root, logarithm]]
  many = choices_to_narrow("√2x".repeat(50))
  expect many.size == 16 and many[15].size == 50
}

fn with_a_divisor_bracketed(text: Str) -> List<Expr> {
  words = words_in(text)
  divisor_brackets(words).map(pair => parse_words(words, [pair]))
}

test "brackets are tried round two or more factors after each slash, as far as the next sign or slash" {
  expect with_a_divisor_bracketed("y = 1/2x^2*sin 3x - x/4e/5 + (1/2)x") == all_parsed([
    "1/(2x^2)*sin 3x - x/4e/5 + (1/2)x",
    "1/(2x^2*sin 3x) - x/4e/5 + (1/2)x",
    "1/2x^2*sin 3x - x/(4e)/5 + (1/2)x",
  ])
  expect with_a_divisor_bracketed("|1/-2x| x") == [parse("|1/(-2x)| x")]
  expect with_a_divisor_bracketed("1/2 + x") == []
}

test "unreadable text has no other reading" {
  for text in ["1/2x +", "1/2t"] { expect other_readings(text) == [] }
}
