// Finds where an expression is defined, from -100 to 100.
import ./evaluate { evaluate }
import ./expr { Expr }

const reach = 100.0

// A step is under 0.2, so no stretch that wide is missed. With this many, none ends on a round
// number such as 0, where a hole would cut a stretch in two.
const steps = 1111

// Which side of each of an expression's corners a point is on.
pub type Kind = List<Bool>

pub data Stretch { low: F64, high: F64, kind: Kind }

pub fn Stretch.width(self) -> F64 { @high - @low }

// Of those that are about as wide, it's the one that starts nearest 0.
pub fn widest(stretches: [Stretch]) -> Stretch? {
  stretches.max_by(stretch => (stretch.width().round_to(2), -stretch.low.abs()))
}

// The stretches where it's defined, from left to right. A corner such as that of |x - 20| starts a
// new one, since an answer may be right on just one side of it.
pub fn stretches(expr: Expr) -> List<Stretch> {
  insides = corner_insides(expr)
  scan(x => {
    _ = try evaluate(expr, x)
    insides.map(inside => evaluate(inside, x) is some(u) and u.value > 0.0)
  })
}

// A cube root counts, since an answer that's written with a power of 1/3 only has one side.
fn corner_insides(expr: Expr) -> List<Expr> {
  deeper = expr.operands().flat_map(operand => corner_insides(operand))
  if expr is :call(:abs | :cbrt, inside) { deeper + [inside] } else { deeper }
}

// The stretches over which x has a kind, and keeps it.
pub fn scan(kind_at: fn(F64) -> Kind?) -> List<Stretch> {
  kinds = List.filled_by(steps + 1, step => (step, kind_at(position(step))))
  var found = List<Stretch>()
  for run in kinds.chunks_by(((_, kind)) => kind) {
    (first, some(kind)) = run[0] else continue
    last = first + run.size - 1
    low = edge(position(first), position(max(first - 1, 0)), x => kind_at(x) == kind)
    high = edge(position(last), position(min(last + 1, steps)), x => kind_at(x) == kind)
    if low < high { found.push(Stretch { low, high, kind }) }
  }

  found
}

fn position(step: Int) -> F64 { reach * F64(2 * step - steps) / F64(steps) }

// How far a stretch goes from one point towards another, to a thousandth of the way.
fn edge(from: F64, towards: F64, is_within: fn(F64) -> Bool) -> F64 {
  var inside = from, outside = towards
  for _ in 0..10 {
    middle = (inside + outside) / 2.0
    if is_within(middle) { inside = middle } else { outside = middle }
  }

  inside
}
