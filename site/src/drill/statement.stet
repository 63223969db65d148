// States the rule for a piece in letters, as in (uv)′ = u′v + uv′. The formulas come from running
// the very rules that are replayed, so what the page says of a fault is what it tried.
import ../math/derivative { Operand, Outer, Shape, derivative, shape_of }
import ../math/expr { Expr }
import ../math/tidy { tidy }
import ./faults { Fault, faulty_slope }

pub type Statement { pub readonly subject: Expr, shape: Shape }

const u = Operand { value: :symbol(:u), slope: :symbol(:du) }
const v = Operand { value: :symbol(:v), slope: :symbol(:dv) }
const c = Operand { value: :symbol(:c), slope: :whole(0) }

pub fn Statement.new(piece: Expr) -> Statement {
  (subject, shape): (Expr, Shape) = match shape_of(piece) {
    :constant(value) => (in_letters(value), :constant(in_letters(value)))
    :x => (:x, :x)
    :negation(_) => (:negation(u.value), :negation(u))
    :sum(a, b) => (:sum(term(a, u).value, term(b, v).value), :sum(term(a, u), term(b, v)))
    :difference(a, b) =>
      (:difference(term(a, u).value, term(b, v).value), :difference(term(a, u), term(b, v)))
    :multiple(_, a) => (:product(c.value, inside(a).value), :multiple(c.value, inside(a)))
    :product(_, _) => (:product(u.value, v.value), :product(u, v))
    :quotient(_, _) => (:quotient(u.value, v.value), :quotient(u, v))
    :nested(outer, a) => (general(outer).at(inside(a).value), :nested(general(outer), inside(a)))
    :tower(_, _) => (:power(u.value, v.value), :tower(u, v))
  }

  Statement { subject, shape }
}

fn in_letters(constant: Expr) -> Expr {
  match constant {
    :call(function, _) => :call(function, c.value)
    :power(_, _) => :power(c.value, :symbol(:n))
    else => c.value
  }
}

fn term(operand: Operand, letter: Operand) -> Operand {
  if operand.value.varies() { letter } else { c }
}

// A plain x is kept, so that the chain rule isn't brought in where it has nothing to do.
fn inside(operand: Operand) -> Operand {
  if operand.value == :x { operand } else { u }
}

fn general(outer: Outer) -> Outer {
  match outer {
    :function(_) | :exponential(:e) => outer
    :power(_) => :power(:symbol(:n))
    :exponential(_) => :exponential(:symbol(:a))
    :reciprocal(_) => :reciprocal(c.value)
  }
}

pub fn Statement.truly(self) -> Expr { tidy(@shape.slope()) }

pub fn Statement.with_fault(self, fault: Fault) -> Expr {
  tidy(faulty_slope(@shape, [fault]) else panic("a fault applies to its piece's statement too"))
}

// A line of a worked solution.
pub data Line { piece: Expr, slope: Expr }

// The derivative of each part, from the inside out. A part that appears twice is worked once.
pub fn worked_solution(question: Expr) -> List<Line> {
  var lines = List<Line>()
  for place in question.places() {
    piece = question.part_at(place) else panic("it's one of the question's places")
    is_obvious = not place.is_empty() and (piece == :x or not piece.varies())
    if is_obvious or lines.any(line => line.piece == piece) { continue }
    lines.push(Line { piece, slope: tidy(derivative(piece)) })
  }

  lines
}
