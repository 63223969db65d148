// Finds where an expression is defined, from -100 to 100.
import ./evaluate { evaluate }
import ./expr { Expr }

const reach = 100.0

// A step is under 0.2, so no stretch that wide is missed. With this many, none ends on a round
// number such as 0, where a hole would cut a stretch in two.
const steps = 1111

// Which side of each of an expression's corners a point is on.
pub type Kind = List<Bool>

pub data Stretch { low: F64, high: F64, kind: Kind }

pub fn Stretch.width(self) -> F64 { @high - @low }

// Of those that are about as wide, it's the one that starts nearest 0.
pub fn widest(stretches: [Stretch]) -> Stretch? {
  stretches.max_by(stretch => (stretch.width().round_to(2), -stretch.low.abs()))
}

// The stretches where it's defined, from left to right. A corner such as that of |x - 20| starts a
// new one, since an answer may be right on just one side of it.
pub fn stretches(expr: Expr) -> List<Stretch> {
  insides = corner_insides(expr)
  scan(x => {
    _ = try evaluate(expr, x)
    insides.map(inside => evaluate(inside, x) is some(u) and u.value > 0.0)
  })
}

// A cube root counts, since an answer that's written with a power of 1/3 only has one side.
pub fn corner_insides(expr: Expr) -> List<Expr> {
  deeper = expr.operands().flat_map(operand => corner_insides(operand))
  if expr is :call(:abs | :cbrt, inside) { deeper + [inside] } else { deeper }
}

data Probe { x: F64, kind: Kind? }

// A fast wave could have thousands in one step.
const most_edges_in_a_step = 3

// The stretches over which x has a kind, and keeps it.
pub fn scan(kind_at: fn(F64) -> Kind?) -> List<Stretch> {
  var probes: List<Probe> = [Probe { x: -reach, kind: kind_at(-reach) }]
  for step in 1..=steps {
    x = reach * F64(2 * step - steps) / F64(steps)
    next = Probe { x, kind: kind_at(x) }
    for _ in 0..most_edges_in_a_step {
      last = probes[probes.size - 1]
      if last.kind == next.kind { break }
      probes.append(astride_edge(last, next, kind_at))
    }

    probes.push(next)
  }

  probes
    .chunks_by(probe => probe.kind)
    .filter_map(run => Stretch { low: run[0].x, high: run[run.size - 1].x, kind: try run[0].kind })
    .filter(stretch => stretch.low < stretch.high)
}

// The two sides of where the left one's kind ends, which are a thousandth as far apart as these.
fn astride_edge(left: Probe, right: Probe, kind_at: fn(F64) -> Kind?) -> List<Probe> {
  var inside = copy left, outside = copy right
  for _ in 0..10 {
    x = (inside.x + outside.x) / 2.0
    middle = Probe { x, kind: kind_at(x) }
    if middle.kind == left.kind { inside = middle } else { outside = middle }
  }

  [inside, outside]
}
