// The faulty rules that people really use, and what each one does to a derivative.
import ../math/derivative {
  Operand, Outer, Shape, as_a_power, as_an_exponential, first_term, one_over, second_term, squared,
}
import ../math/expr { Expr, Function }
import ./rules { Rule }

// Where two faults give the same answer, the earlier one here is taken to be the likelier.
pub table Fault        | rule: Rule    | title: Str                             | example: Str {
  inner_forgotten      | :chain        | "Inner derivative forgotten"           | "sin(x^2)"
  factor_by_factor     | :product      | "Product taken factor by factor"       | "x^2 sin(x)"
  top_over_bottom      | :quotient     | "Top and bottom taken separately"      | "sin(x)/x^2"
  terms_swapped        | :quotient     | "Terms on top swapped"                 | "e^x/x"
  cosine_sign          | :trigonometry | "Minus sign of a cofunction lost"      | "cos(x)"
  sine_sign            | :trigonometry | "Minus sign given to sine"             | "sin(x)"
  exponent_not_lowered | :powers       | "Exponent not lowered"                 | "x^5"
  exponent_left_up     | :powers       | "Exponent not brought down"            | "sqrt(x)"
  exponential_as_power | :exponentials | "Exponential treated as a power"       | "e^x"
  base_log_lost        | :exponentials | "Logarithm of the base left out"       | "2^x"
  first_term_only      | :product      | "Second factor held still"             | "x^3 ln(x)"
  second_term_only     | :product      | "First factor held still"              | "x cos(x)"
  quotient_plus        | :quotient     | "Terms on top added"                   | "x/(x + 1)"
  bottom_not_squared   | :quotient     | "Bottom not squared"                   | "x/(x + 1)"
  reciprocal_sign      | :powers       | "Minus sign of a reciprocal lost"      | "1/x"
  inner_moved_inside   | :chain        | "Inner derivative put inside"          | "sin(x^2)"
  inner_replaced       | :chain        | "Inside replaced by x"                 | "sin(3x)"
  outer_kept           | :chain        | "Outer function not differentiated"    | "sin(3x)"
  inner_as_factor      | :chain        | "Multiplied by the inside itself"      | "e^(x^2)"
  inner_divided        | :chain        | "Divided by the inner derivative"      | "e^(4x)"
  exponent_raised      | :powers       | "Exponent moved the wrong way"         | "x^(-3)"
  power_integrated     | :powers       | "Power integrated"                     | "x^3"
  reciprocal_to_log    | :powers       | "Reciprocal integrated"                | "1/x"
  product_minus        | :product      | "Terms subtracted"                     | "x^2 e^x"
  product_as_sum       | :product      | "Product treated as a sum"             | "x^2 e^x"
  bottom_lost          | :quotient     | "Bottom left out"                      | "sin(x)/x"
  bottom_held_still    | :quotient     | "Bottom held still"                    | "sin(x)/x"
  secant_not_squared   | :trigonometry | "Square left off"                      | "tan(x)"
  tangent_for_secant   | :trigonometry | "Tangent and secant mixed up"          | "tan(x)"
  base_log_divided     | :exponentials | "Divided by the logarithm of the base" | "2^x"
  base_held_still      | :exponentials | "Changing base held still"             | "x^x"
  log_inverted         | :logarithms   | "Logarithm kept in the bottom"         | "ln(x)"
  log_integrated       | :logarithms   | "Logarithm integrated"                 | "ln(x)"
  arc_sign_inside      | :inverse_trig | "Wrong sign before the square"         | "arctan(x)"
  arc_root             | :inverse_trig | "Root on the wrong function"           | "arcsin(x)"
  arcs_swapped         | :inverse_trig | "Arcsine and arccosine mixed up"       | "arccos(x)"
  constant_kept        | :sums         | "Constant term kept"                   | "x^2 + 7"
  factor_dropped       | :sums         | "Constant factor dropped"              | "5x^3"
  minus_lost           | :sums         | "Minus sign lost"                      | "x^3 - x^2"
  x_kept               | :sums         | "The x of a linear term kept"          | "4x"
  multiple_vanished    | :sums         | "Multiple treated as a constant"       | "4x"
  constant_as_variable | :sums         | "Constant differentiated"              | "ln(5)"
}

// Whether a constant that's one of this expression's operands might be taken to change. It might as
// a term or a factor, and not as an argument, a base or an exponent.
pub fn leaves_constants_in_doubt(parent: Expr) -> Bool { parent is not :call(_, _) | :power(_, _) }

// The derivative that comes of making these faults at one part. A function of a function can have
// two at once, one in the outer derivative and one in the chain rule. This is none if some fault
// can't be made here.
pub fn faulty_slope(shape: Shape, faults: [Fault]) -> Expr? {
  match (shape, faults) {
    (_, []) => shape.slope()
    (:nested(outer, u), [fault]) => nested_slope(outer, u, fault)
    (:nested(outer, u), [a, b]) => both(outer, u, a, b) else try both(outer, u, b, a)
    (_, [fault]) => arithmetic_slope(shape, fault)
    else => none
  }
}

fn arithmetic_slope(shape: Shape, fault: Fault) -> Expr? {
  match shape {
    :constant(:call(function, a)) if fault == :constant_as_variable =>
      Outer.function(function).slope_at(a)
    :constant(:power(a, b)) if fault == :constant_as_variable => Outer.power(b).slope_at(a)
    :negation(u) if fault == :minus_lost => u.slope
    :difference(u, v) if fault == :minus_lost => :sum(u.slope, v.slope)
    :sum(u, v) if fault == :constant_kept and has_constant(u, v) => :sum(kept(u), kept(v))
    :difference(u, v) if fault == :constant_kept and has_constant(u, v) =>
      :difference(kept(u), kept(v))
    :multiple(_, u) if fault == :factor_dropped => u.slope
    :multiple(_, _) if fault == :multiple_vanished => :whole(0)
    :multiple(factor, u) if fault == :x_kept and u.value == :x => :product(factor, :x)
    :product(u, v) => product_slope(u, v, fault)
    :quotient(u, v) => quotient_slope(u, v, fault)
    :tower(u, v) if fault == :exponential_as_power => as_a_power(u, v)
    :tower(u, v) if fault == :base_held_still => as_an_exponential(u, v)
    else => none
  }
}

fn has_constant(u: Operand, v: Operand) -> Bool { not (u.value.varies() and v.value.varies()) }

fn kept(term: Operand) -> Expr {
  if term.value.varies() { term.slope } else { term.value }
}

fn product_slope(u: Operand, v: Operand, fault: Fault) -> Expr? {
  match fault {
    :factor_by_factor => :product(u.slope, v.slope)
    :first_term_only => first_term(u, v)
    :second_term_only => second_term(u, v)
    :product_minus => :difference(first_term(u, v), second_term(u, v))
    :product_as_sum => :sum(u.slope, v.slope)
    else => none
  }
}

fn quotient_slope(u: Operand, v: Operand, fault: Fault) -> Expr? {
  (first, second) = (first_term(u, v), second_term(u, v))
  match fault {
    :top_over_bottom => :quotient(u.slope, v.slope)
    :terms_swapped => :quotient(:difference(second, first), squared(v.value))
    :quotient_plus => :quotient(:sum(first, second), squared(v.value))
    :bottom_not_squared => :quotient(:difference(first, second), v.value)
    :bottom_lost => :difference(first, second)
    :bottom_held_still => :quotient(u.slope, v.value)
    else => none
  }
}

fn nested_slope(outer: Outer, u: Operand, fault: Fault) -> Expr? {
  if fault.rule == :chain {
    return chain_slope(outer, u, fault, at => outer.slope_at(at))
  }

  :product(try outer_slope(outer, u.value, fault), u.slope)
}

fn both(outer: Outer, u: Operand, chain_fault: Fault, outer_fault: Fault) -> Expr? {
  // With the outer function kept as it is, there's no outer derivative to get wrong.
  if chain_fault == :outer_kept { return none }
  chain_slope(outer, u, chain_fault, at => outer_slope(outer, at, outer_fault))
}

fn chain_slope(outer: Outer, u: Operand, fault: Fault, slope_at: fn(Expr) -> Expr?) -> Expr? {
  if u.value == :x { return none }
  match fault {
    :inner_forgotten => slope_at(u.value)
    :inner_moved_inside => slope_at(u.slope)
    :inner_replaced => :product(try slope_at(:x), u.slope)
    :outer_kept => :product(outer.at(u.value), u.slope)
    :inner_as_factor => :product(try slope_at(u.value), u.value)
    :inner_divided => :quotient(try slope_at(u.value), u.slope)
    else => none
  }
}

// A wrong derivative of the outer function itself, at u.
fn outer_slope(outer: Outer, u: Expr, fault: Fault) -> Expr? {
  match (outer, fault) {
    (:power(exponent), _) => power_slope(u, exponent, fault)
    (:function(:sqrt), _) => power_slope(u, one_over(:whole(2)), fault)
    (:reciprocal(top), :reciprocal_sign) => :quotient(top, squared(u))
    (:reciprocal(top), :reciprocal_to_log) => :product(top, :call(:ln, u))
    (:exponential(base), :exponential_as_power) => Outer.power(u).slope_at(base)
    (:exponential(:e), _) => none
    (:exponential(base), :base_log_lost) => :power(base, u)
    (:exponential(base), :base_log_divided) => :quotient(:power(base, u), :call(:ln, base))
    (:function(:ln), :log_inverted) => one_over(:call(:ln, u))
    (:function(:ln), :log_integrated) => :difference(:product(u, :call(:ln, u)), u)
    (:function(:sin), :sine_sign)
      | (:function(:cos | :csc | :cot), :cosine_sign)
      | (:function(:arcsin | :arccos), :arcs_swapped) => :negation(outer.slope_at(u))
    (:function(:tan), :secant_not_squared) => :call(:sec, u)
    (:function(:cot), :secant_not_squared) => :negation(:call(:csc, u))
    (:function(:tan), :tangent_for_secant) => Outer.function(:sec).slope_at(u)
    (:function(:sec), :tangent_for_secant) => squared(:call(:tan, u))
    (:function(:arccos), _) => :negation(try arc_slope(:arcsin, u, fault))
    (:function(function), _) => arc_slope(function, u, fault)
    else => none
  }
}

fn arc_slope(function: Function, u: Expr, fault: Fault) -> Expr? {
  match (function, fault) {
    (:arcsin, :arc_root) | (:arctan, :arc_sign_inside) =>
      one_over(:difference(:whole(1), squared(u)))
    (:arctan, :arc_root) | (:arcsin, :arc_sign_inside) =>
      one_over(:call(:sqrt, :sum(:whole(1), squared(u))))
    else => none
  }
}

fn power_slope(u: Expr, exponent: Expr, fault: Fault) -> Expr? {
  raised: Expr = :sum(exponent, :whole(1))
  match fault {
    :exponent_not_lowered => :product(exponent, :power(u, exponent))
    :exponent_left_up => :power(u, :difference(exponent, :whole(1)))
    :exponent_raised => :product(exponent, :power(u, raised))
    :power_integrated => :quotient(:power(u, raised), raised)
    else => none
  }
}
