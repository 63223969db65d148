import ../math/compare { compare }
import ../math/derivative { shape_of }
import ../math/parse { parse }
import ../math/points { domain }

fn gives(faults: [Fault], question: Str, answer: Str) -> Bool {
  expr = parse(question)
  faulty_slope(shape_of(expr), faults) is some(slope)
    and compare(slope, parse(answer), domain(expr)) == :same
}

// What someone with each fault would write for its example, worked by hand.
table answer_to_example(fault: Fault) -> Str {
  :inner_forgotten      => "cos(x^2)"
  :factor_by_factor     => "2x cos(x)"
  :top_over_bottom      => "cos(x)/(2x)"
  :terms_swapped        => "(e^x - x e^x)/x^2"
  :cosine_sign          => "sin(x)"
  :sine_sign            => "-cos(x)"
  :exponent_not_lowered => "5x^5"
  :exponent_left_up     => "1/sqrt(x)"
  :exponential_as_power => "x e^(x - 1)"
  :base_log_lost        => "2^x"
  :first_term_only      => "3x^2 ln(x)"
  :second_term_only     => "-x sin(x)"
  :quotient_plus        => "(2x + 1)/(x + 1)^2"
  :bottom_not_squared   => "1/(x + 1)"
  :reciprocal_sign      => "1/x^2"
  :inner_moved_inside   => "cos(2x)"
  :inner_replaced       => "3cos(x)"
  :outer_kept           => "3sin(3x)"
  :inner_as_factor      => "x^2 e^(x^2)"
  :inner_divided        => "e^(4x)/4"
  :exponent_raised      => "-3x^-2"
  :power_integrated     => "x^4/4"
  :reciprocal_to_log    => "ln(x)"
  :product_minus        => "2x e^x - x^2 e^x"
  :product_as_sum       => "2x + e^x"
  :bottom_lost          => "x cos(x) - sin(x)"
  :bottom_held_still    => "cos(x)/x"
  :secant_not_squared   => "sec(x)"
  :tangent_for_secant   => "sec(x) tan(x)"
  :base_log_divided     => "2^x/ln(2)"
  :base_held_still      => "x^x ln(x)"
  :log_inverted         => "1/ln(x)"
  :log_integrated       => "x ln(x) - x"
  :arc_sign_inside      => "1/(1 - x^2)"
  :arc_root             => "1/(1 - x^2)"
  :arcs_swapped         => "1/sqrt(1 - x^2)"
  :constant_kept        => "2x + 7"
  :factor_dropped       => "3x^2"
  :minus_lost           => "3x^2 + 2x"
  :x_kept               => "4x"
  :multiple_vanished    => "0"
  :constant_as_variable => "1/5"
}

test "each fault gives the wrong answer that it's named for" {
  fault = each(Fault.all)
  expect gives([fault], fault.example, answer_to_example(fault))
}

test "a fault has its other forms too" {
  expect gives([:constant_kept], "7 - x^2", "7 - 2x")
  expect gives([:minus_lost], "-x^2", "2x")
  expect gives([:factor_dropped], "x^2/5", "2x")
  expect gives([:exponential_as_power], "x^x", "x x^(x - 1)")
  expect gives([:cosine_sign], "cot(2x)", "2csc^2(2x)")
  expect gives([:secant_not_squared], "cot(x)", "-csc(x)")
  expect gives([:tangent_for_secant], "sec(x)", "tan^2(x)")
  expect gives([:arc_root], "arctan(x)", "1/sqrt(1 + x^2)")
  expect gives([:arc_sign_inside], "arccos(x)", "-1/sqrt(1 + x^2)")
  expect gives([:inner_forgotten], "3/(x^2 + 1)", "-3/(x^2 + 1)^2")
  expect gives([:constant_as_variable], "√2", "1/(2√2)")
  expect gives([:constant_as_variable], "e²", "2e")
  expect gives([:constant_as_variable], "2^3", "12")
  expect gives([:constant_as_variable], "sin(2 ln 5)", "cos(2 ln 5)")
}

test "a fault in the outer derivative combines with one in the chain rule" {
  expect gives([:inner_forgotten, :cosine_sign], "cos(3x)", "sin(3x)")
  expect gives([:cosine_sign, :inner_forgotten], "cos(3x)", "sin(3x)")
}

test "a fault can't be made where its rule doesn't apply" {
  expect faulty_slope(shape_of(parse("sin(x)")), [:inner_forgotten]) is none
  expect faulty_slope(shape_of(parse("3x")), [:factor_by_factor]) is none
  expect faulty_slope(shape_of(parse("x sin(x)")), [:factor_by_factor, :product_minus]) is none
  expect faulty_slope(shape_of(parse("cos(3x)")), [:inner_forgotten, :inner_divided]) is none
  expect Fault.all.filter(fault => faulty_slope(shape_of(parse("e^2")), [fault]) is not none)
    == [:constant_as_variable]
  for text in ["5", "pi", "2pi", "1/5", "-e", "1 + e"] {
    expect Fault.all.all(fault => faulty_slope(shape_of(parse(text)), [fault]) is none)
  }
}

// Worked by hand: each wrong derivative that a function of a plain x can be given, and no others.
test "each function can go wrong in just its own ways" {
  worked: List<(Text, List<(Fault, Text)>)> = [
    ("sin x", [(:sine_sign, "-cos x")]),
    ("cos x", [(:cosine_sign, "sin x")]),
    ("tan x", [(:secant_not_squared, "sec x"), (:tangent_for_secant, "sec x tan x")]),
    ("sec x", [(:tangent_for_secant, "tan^2 x")]),
    ("csc x", [(:cosine_sign, "csc x cot x")]),
    ("cot x", [(:cosine_sign, "csc^2 x"), (:secant_not_squared, "-csc x")]),
    (
      "arcsin x",
      [
        (:arc_sign_inside, "1/sqrt(1 + x^2)"), (:arc_root, "1/(1 - x^2)"),
        (:arcs_swapped, "-1/sqrt(1 - x^2)"),
      ],
    ),
    (
      "arccos x",
      [
        (:arc_sign_inside, "-1/sqrt(1 + x^2)"), (:arc_root, "-1/(1 - x^2)"),
        (:arcs_swapped, "1/sqrt(1 - x^2)"),
      ],
    ),
    ("arctan x", [(:arc_sign_inside, "1/(1 - x^2)"), (:arc_root, "1/sqrt(1 + x^2)")]),
    ("ln x", [(:log_inverted, "1/ln x"), (:log_integrated, "x ln x - x")]),
    ("e^x", [(:exponential_as_power, "x e^(x - 1)")]),
    (
      "3^x",
      [
        (:exponential_as_power, "x 3^(x - 1)"), (:base_log_lost, "3^x"),
        (:base_log_divided, "3^x/ln 3"),
      ],
    ),
    ("5/x", [(:reciprocal_sign, "5/x^2"), (:reciprocal_to_log, "5 ln x")]),
    (
      "sqrt x",
      [
        (:exponent_not_lowered, "sqrt(x)/2"), (:exponent_left_up, "1/sqrt x"),
        (:exponent_raised, "x^1.5/2"), (:power_integrated, "2x^1.5/3"),
      ],
    ),
  ]
  for (question, slips) in worked {
    possible =
      Fault.all.filter(fault => faulty_slope(shape_of(parse(question)), [fault]) is not none)
    expect possible == slips.map(((fault, _)) => fault)
    for (fault, answer) in slips { expect gives([fault], question, answer) }
  }
}

// A slip costs its rule a dot, so the rule has to be the one that's at the top of its example.
test "each fault is blamed on the rule that it gets wrong" {
  fault = each(Fault.all)
  expected: Rule = match shape_of(parse(fault.example)) {
    :nested(_, u) if u.value != :x => :chain
    :nested(:power(_) | :reciprocal(_) | :function(:sqrt), _) => :powers
    :nested(:exponential(_), _) | :tower(_, _) => :exponentials
    :nested(:function(:ln), _) => :logarithms
    :nested(:function(:arcsin | :arccos | :arctan), _) => :inverse_trig
    :nested(:function(_), _) => :trigonometry
    :product(_, _) => :product
    :quotient(_, _) => :quotient
    else => :sums
  }

  expect fault.rule == expected
}
