import ../math/notation { written }
import ../math/parse { parse }
import ../math/samples { sample }
import ./diagnosis { possible_slips }

fn stated(piece: Str) -> Text {
  statement = Statement(parse(piece))
  "{written(statement.subject)} → {written(statement.truly())}"
}

test "rules are stated as a book states them" {
  expect stated("x^2 sin(x)") == "u v → u′ v + u v′"
  expect stated("x/(x + 1)") == "u/v → (u′ v - u v′)/v^2"
  expect stated("x^5") == "x^n → n x^(n - 1)"
  expect stated("(2x + 1)^5") == "u^n → n u^(n - 1) u′"
  expect stated("cos(3x)") == "cos(u) → -sin(u) u′"
  expect stated("2^x") == "a^x → ln(a) a^x"
  expect stated("x^2 + 7") == "u + c → u′"
  expect stated("x^2/3") == "c u → c u′"
}

test "a fault is stated in the same letters" {
  expect written(Statement(parse("x^2 sin(x)")).with_fault(:factor_by_factor)) == "u′ v′"
  expect written(Statement(parse("sin(3x)")).with_fault(:inner_forgotten)) == "cos(u)"
  expect written(Statement(parse("7 - x^2")).with_fault(:constant_kept)) == "c - v′"
  expect written(Statement(parse("e^2")).with_fault(:constant_as_variable)) == "n c^(n - 1)"
  expect stated("e^2") == "c^n → 0" and stated("ln(5)") == "ln(c) → 0"
}

test "any slip can be stated, and looks different from the true rule" (seed: Int) {
  for slip in possible_slips(sample(seed, depth: 2)) {
    statement = Statement(slip.piece)
    expect statement.with_fault(slip.fault) != statement.truly()
  }
}

test "a solution works from the inside out, and doesn't repeat itself" {
  lines = worked_solution(parse("e^(3x) sin(3x)"))
  expect lines.map(line => "{written(line.piece)} → {written(line.slope)}") == [
    "3x → 3",
    "e^(3x) → 3e^(3x)",
    "sin(3x) → 3 cos(3x)",
    "e^(3x) sin(3x) → 3e^(3x) sin(3x) + 3e^(3x) cos(3x)",
  ]
  expect worked_solution(:x) == [Line { piece: :x, slope: :whole(1) }]
}
