fn is_about(expr: Expr, x: F64, expected: F64) -> Bool {
  evaluate(expr, x) is some(found) and (found.value - expected).abs() < 1e-4
}

test "each function has its value from the tables" {
  at_a_half: List<(Function, F64)> = [
    (:sin, 0.4794), (:cos, 0.8776), (:tan, 0.5463), (:sec, 1.1395), (:csc, 2.0858), (:cot, 1.8305),
    (:arcsin, 0.5236), (:arccos, 1.0472), (:arctan, 0.4636), (:sinh, 0.5211), (:cosh, 1.1276),
    (:tanh, 0.4621), (:ln, -0.6931), (:sqrt, 0.7071), (:abs, 0.5),
    (:sech, 0.8868), (:cbrt, 0.7937),
  ]
  expect at_a_half.size == Function.all.size
  for (function, expected) in at_a_half { expect is_about(:call(function, :x), 0.5, expected) }
}

// A function that lost its negative side would pass any answer that's only wrong there.
test "each function has its value below 0 too, or none if it has none" {
  at_minus_a_half: List<(Function, F64)> = [
    (:sin, -0.4794), (:cos, 0.8776), (:tan, -0.5463), (:sec, 1.1395), (:csc, -2.0858),
    (:cot, -1.8305), (:arcsin, -0.5236), (:arccos, 2.0944), (:arctan, -0.4636), (:sinh, -0.5211),
    (:cosh, 1.1276), (:tanh, -0.4621), (:abs, 0.5), (:sech, 0.8868), (:cbrt, -0.7937),
  ]
  for function in Function.all {
    if at_minus_a_half.first_where(((other, _)) => other == function) is some((_, expected)) {
      expect is_about(:call(function, :x), -0.5, expected)
    } else {
      expect function is :ln | :sqrt and evaluate(:call(function, :x), -0.5) is none
    }
  }
}

test "each function is defined as far out as it should be" {
  (function, x) = (each(Function.all), each(-99.9, -1.01, -0.99, 0.99, 1.01, 99.9))
  is_defined = match function {
    :ln | :sqrt => x > 0.0
    :arcsin | :arccos => x.abs() < 1.0
    else => true
  }

  expect (evaluate(:call(function, :x), x) is not none) == is_defined
}

expect is_about(:quotient(:difference(:x, :pi), :negation(:e)), 1.0, 0.7878)
expect is_about(:sum(:product(:decimal("0.25"), :x), :whole(1)), 6.0, 2.5)

test "a negative number has a whole power, however the exponent is written" {
  expect is_about(:power(:x, :difference(:whole(4), :whole(1))), -2.0, -8.0)
  expect evaluate(:power(:x, :decimal("0.5")), -2.0) is none
}

test "an expression is undefined wherever one of its parts is" {
  expect evaluate(:call(:ln, :x), -1.0) is none
  expect evaluate(:power(:call(:ln, :x), :whole(0)), -1.0) is none
  expect evaluate(:quotient(:whole(1), :quotient(:whole(1), :x)), 0.0) is none
}

test "a value that's all rounding counts as undefined" {
  huge: Expr = :power(:e, :x)
  expect evaluate(:difference(:sum(huge, :whole(1)), huge), 60.0) is none
  expect evaluate(:call(:sin, huge), 60.0) is none
  expect is_about(:call(:ln, huge), 60.0, 60.0)
}

test "what may be 0 to the power 0 counts as undefined" {
  nothing: Expr = :difference(:x, :x)
  expect evaluate(:power(nothing, :call(:arccos, :whole(1))), 0.7) is none
  expect is_about(:power(nothing, :whole(2)), 0.7, 0.0) and is_about(:power(:x, nothing), 0.7, 1.0)
}
