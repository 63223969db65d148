// The true rules of differentiation. Their results aren't simplified.
import ./expr { Expr, Function }

// An operand, with the derivative that was found for it.
pub data Operand { value: Expr, slope: Expr }

// A constant that has wrongly been given a derivative is treated as if it had x in it.
fn Operand.changes(self) -> Bool { @value.varies() or @slope != :whole(0) }

// A function with one input, which the chain rule applies to. Each Expr here is a constant.
pub type Outer =
  | function(Function)
  | power(exponent: Expr)
  | exponential(base: Expr)
  | reciprocal(top: Expr)

// An expression's top level, as the rules see it. It decides which rule applies, and which faulty
// rules could be mistaken for that one.
pub type Shape =
  | constant(Expr)
  | x
  | negation(Operand)
  | sum(Operand, Operand)
  | difference(Operand, Operand)
  | multiple(factor: Expr, operand: Operand)
  | product(Operand, Operand)
  | quotient(Operand, Operand)
  | nested(Outer, Operand)
  // A power with x in both its base and its exponent.
  | tower(Operand, Operand)

pub fn derivative(expr: Expr) -> Expr { shape_of(expr).slope() }

pub fn shape_of(expr: Expr) -> Shape {
  shape_with(expr, expr.operands().map(operand => derivative(operand)))
}

// `slopes` has a derivative for each of the expression's operands, which needn't be the right one.
pub fn shape_with(expr: Expr, slopes: [Expr]) -> Shape {
  values = expr.operands()
  operands = List.filled_by(values.size, i => Operand { value: values[i], slope: slopes[i] })
  if not (expr.varies() or operands.any(operand => operand.changes())) { return :constant(expr) }
  match expr {
    :e | :pi | :whole(_) | :decimal(_) => :constant(expr)
    :symbol(_) => panic("only the statement of a rule has symbols")
    :x => :x
    :negation(_) => :negation(operands[0])
    :call(function, _) => :nested(:function(function), operands[0])
    :sum(_, _) => :sum(operands[0], operands[1])
    :difference(_, _) => :difference(operands[0], operands[1])
    :product(a, _) if not operands[0].changes() => :multiple(a, operands[1])
    :product(_, b) if not operands[1].changes() => :multiple(b, operands[0])
    :product(_, _) => :product(operands[0], operands[1])
    :quotient(a, _) if not operands[0].changes() => :nested(:reciprocal(a), operands[1])
    :quotient(_, b) if not operands[1].changes() => :multiple(one_over(b), operands[0])
    :quotient(_, _) => :quotient(operands[0], operands[1])
    :power(a, _) if not operands[0].changes() => :nested(:exponential(a), operands[1])
    :power(_, b) if not operands[1].changes() => :nested(:power(b), operands[0])
    :power(_, _) => :tower(operands[0], operands[1])
  }
}

// One derivative for each x in the expression, with just that one held still.
pub fn slopes_with_an_x_held(expr: Expr) -> List<Expr> {
  if expr == :x { return [:whole(0)] }

  var found = List<Expr>()
  for position, operand in expr.operands() {
    var slopes = expr.operands().map(other => derivative(other))
    for held in slopes_with_an_x_held(operand) {
      slopes[position] = held
      found.push(shape_with(expr, slopes).slope())
    }
  }

  found
}

pub fn Shape.slope(self) -> Expr {
  match self {
    :constant(_) => :whole(0)
    :x => :whole(1)
    :negation(u) => :negation(u.slope)
    :sum(u, v) => :sum(u.slope, v.slope)
    :difference(u, v) => :difference(u.slope, v.slope)
    :multiple(factor, u) => :product(factor, u.slope)
    :product(u, v) => :sum(first_term(u, v), second_term(u, v))
    :quotient(u, v) => :quotient(:difference(first_term(u, v), second_term(u, v)), squared(v.value))
    :nested(outer, u) => :product(outer.slope_at(u.value), u.slope)
    :tower(u, v) => :sum(as_a_power(u, v), as_an_exponential(u, v))
  }
}

// These are the u′v and the uv′ of the product and quotient rules.
pub fn first_term(u: Operand, v: Operand) -> Expr { :product(u.slope, v.value) }
pub fn second_term(u: Operand, v: Operand) -> Expr { :product(u.value, v.slope) }

// The derivative of u^v is the sum of these two, each of which holds one operand still.
pub fn as_a_power(u: Operand, v: Operand) -> Expr {
  :product(Outer.power(v.value).slope_at(u.value), u.slope)
}

pub fn as_an_exponential(u: Operand, v: Operand) -> Expr {
  :product(Outer.exponential(u.value).slope_at(v.value), v.slope)
}

pub fn Outer.at(self, u: Expr) -> Expr {
  match self {
    :function(function) => :call(function, u)
    :power(exponent) => :power(u, exponent)
    :exponential(base) => :power(base, u)
    :reciprocal(top) => :quotient(top, u)
  }
}

pub fn Outer.slope_at(self, u: Expr) -> Expr {
  match self {
    :function(function) => function_slope(function, u)
    :power(exponent) => :product(exponent, :power(u, :difference(exponent, :whole(1))))
    :exponential(:e) => :power(:e, u)
    :exponential(base) => :product(:power(base, u), :call(:ln, base))
    :reciprocal(top) => :negation(:quotient(top, squared(u)))
  }
}

fn function_slope(function: Function, u: Expr) -> Expr {
  match function {
    :sin => :call(:cos, u)
    :cos => :negation(:call(:sin, u))
    :tan => squared(:call(:sec, u))
    :sec => :product(:call(:sec, u), :call(:tan, u))
    :csc => :negation(:product(:call(:csc, u), :call(:cot, u)))
    :cot => :negation(squared(:call(:csc, u)))
    :arcsin => one_over(:call(:sqrt, :difference(:whole(1), squared(u))))
    :arccos => :negation(one_over(:call(:sqrt, :difference(:whole(1), squared(u)))))
    :arctan => one_over(:sum(:whole(1), squared(u)))
    :sinh => :call(:cosh, u)
    :cosh => :call(:sinh, u)
    :tanh => squared(:call(:sech, u))
    :sech => :negation(:product(:call(:sech, u), :call(:tanh, u)))
    :ln => one_over(u)
    :sqrt => one_over(:product(:whole(2), :call(:sqrt, u)))
    :cbrt => one_over(:product(:whole(3), squared(:call(:cbrt, u))))
    :abs => :quotient(u, :call(:abs, u))
  }
}

pub fn squared(u: Expr) -> Expr { :power(u, :whole(2)) }

pub fn one_over(u: Expr) -> Expr { :quotient(:whole(1), u) }
