// Simplifies an expression for display, by gathering like factors and like terms. It never
// multiplies out a bracket, so the rule that made a derivative can still be seen in it. Marking
// doesn't use any of this.
import ./expr { Expr }
import ./ratio { Ratio, half, one, zero }

data Factor { base: Expr, exponent: Ratio }
data Term { coefficient: Ratio, factors: List<Factor> = [] }

// An expression that divides by zero or has huge numbers is left as it is.
pub fn tidy(expr: Expr) -> Expr { write_sum(terms_of(expr) else return expr) }

fn terms_of(expr: Expr) -> List<Term>? {
  match expr {
    :x | :e | :pi | :decimal(_) | :symbol(_) => [alone(expr)]
    :whole(n) => add([], [Term { coefficient: try ratio.of(n) }])
    :negation(a) => negate(try terms_of(a))
    :sum(a, b) => add(try terms_of(a), try terms_of(b))
    :difference(a, b) => add(try terms_of(a), negate(try terms_of(b)))
    :product(a, b) => multiply(try terms_of(a), try terms_of(b))
    :quotient(a, b) => multiply(try terms_of(a), try raise(try terms_of(b), one.negated()))
    :power(a, b) => power(try terms_of(a), try terms_of(b))
    :call(:sqrt, a) => raise(try terms_of(a), half)
    :call(:ln, :e) => [Term { coefficient: one }]
    :call(function, a) => [alone(:call(function, tidy(a)))]
  }
}

fn alone(base: Expr, exponent: Ratio = one) -> Term {
  Term { coefficient: one, factors: [Factor { base, exponent }] }
}

fn as_one_term(terms: [Term]) -> Term {
  match terms {
    [] => Term { coefficient: zero }
    [term] => term
    else => alone(write_sum(terms))
  }
}

fn negate(terms: [Term]) -> List<Term> {
  terms.map(term => Term { ..term, coefficient: term.coefficient.negated() })
}

fn add(terms: [Term], more: [Term]) -> List<Term>? {
  var sum = terms.list()
  for term in more {
    if sum.find_where(other => are_alike(other, term)) is some(at) {
      sum[at].coefficient = try sum[at].coefficient.plus(term.coefficient)
    } else {
      sum.push(term)
    }
  }

  sum.filter(term => term.coefficient != zero)
}

fn are_alike(a: Term, b: Term) -> Bool {
  a.factors.size == b.factors.size and a.factors.all(factor => b.factors.has(factor))
}

fn multiply(a: [Term], b: [Term]) -> List<Term>? {
  if a == [Term { coefficient: one }] { return b.list() }
  if b == [Term { coefficient: one }] { return a.list() }

  var product = as_one_term(a)
  other = as_one_term(b)
  product.coefficient = try product.coefficient.times(other.coefficient)
  for factor in other.factors {
    if product.factors.find_where(known => known.base == factor.base) is some(at) {
      product.factors[at].exponent = try product.factors[at].exponent.plus(factor.exponent)
    } else {
      product.factors.push(factor)
    }
  }

  product.factors.retain(factor => factor.exponent != zero)
  add([], [product])
}

fn power(base: [Term], exponent: [Term]) -> List<Term>? {
  number = as_one_term(exponent)
  if number.factors.is_empty() { return raise(base, number.coefficient) }
  [alone(:power(write_sum(base), write_sum(exponent)))]
}

fn raise(base: [Term], exponent: Ratio) -> List<Term>? {
  if exponent == zero { return [Term { coefficient: one }] }
  if exponent == one { return base.list() }

  // Only a whole exponent can be shared among the factors. The root of x² isn't x.
  if exponent.bottom != 1 { return [alone(write_sum(base), exponent: exponent)] }

  var term = as_one_term(base)

  // Sharing out a huge one would make each factor overflow, though their product doesn't.
  if term.factors.size > 1 and exponent.top.abs() > 30 { return none }

  term.coefficient = try term.coefficient.to_the(exponent.top)
  for edit factor in term.factors { factor.exponent = try factor.exponent.times(exponent) }
  add([], [term])
}

fn write_sum(terms: [Term]) -> Expr {
  [first, ..] = terms else return :whole(0)
  var sum = if first.coefficient.top < 0 { negative(unsigned(first)) } else { unsigned(first) }
  for term in terms[1..] {
    next = unsigned(term)
    sum = if term.coefficient.top < 0 { :difference(sum, next) } else { :sum(sum, next) }
  }

  sum
}

// The sign goes on the first factor, so that -2x needs no brackets.
fn negative(expr: Expr) -> Expr {
  if expr is :product(a, b) { :product(negative(a), b) } else { :negation(expr) }
}

fn unsigned(term: Term) -> Expr {
  factors = term.factors.sorted_by(factor => reading_order(factor.base))
  above = factors.filter(factor => factor.exponent.top > 0)
  below = factors.filter(factor => factor.exponent.top < 0)
  top = write_product(term.coefficient.top.abs(), above)
  bottom = write_product(term.coefficient.bottom, below)
  if bottom == :whole(1) { top } else { :quotient(top, bottom) }
}

// This is the order of 2π x (x + 1) e^x sin(x).
fn reading_order(base: Expr) -> Int {
  if not base.varies() { return 0 }
  match base {
    :x => 1
    :sum(_, _) | :difference(_, _) => 2
    :power(_, _) => 3
    else => 4
  }
}

fn write_product(number: Int, factors: [Factor]) -> Expr {
  var product: Expr = :whole(number)
  for factor in factors {
    next = write_factor(factor)
    product = if product == :whole(1) { next } else { :product(product, next) }
  }

  product
}

// The exponent's sign is left out, since that's shown by which side of the bar it's on.
fn write_factor(factor: Factor) -> Expr {
  match (factor.exponent.top.abs(), factor.exponent.bottom) {
    (1, 1) => factor.base
    (1, 2) => :call(:sqrt, factor.base)
    (top, 1) => :power(factor.base, :whole(top))
    (top, bottom) => :power(factor.base, :quotient(:whole(top), :whole(bottom)))
  }
}
