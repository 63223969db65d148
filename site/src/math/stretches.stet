// Cuts the line from -100 to 100 into stretches, such as those where an expression is defined.
import ./evaluate { evaluate }
import ./expr { Expr }

const reach = 100.0

// A step is under 0.2, so no stretch that wide is missed. With this many, none ends on a round
// number such as 0, where a hole would cut a stretch in two.
const steps = 1111

// Every point in it has this label.
pub data Stretch<Label> { low: F64, high: F64, label: Label }

pub fn Stretch.width(self) -> F64 { @high - @low }

// Of those that are about as wide, it's the one that starts nearest 0.
pub fn widest<Label: Copy>(stretches: [Stretch<Label>]) -> Stretch<Label>? {
  stretches.max_by(stretch => (stretch.width().round_to(2), -stretch.low.abs()))
}

// Which side of each of an expression's corners a point is on.
pub type Sides = List<Bool>

// The stretches where it's defined, from left to right. A corner such as that of |x - 20| starts a
// new one, since an answer may be right on just one side of it.
pub fn stretches(expr: Expr) -> List<Stretch<Sides>> {
  insides = corner_insides(expr)
  scan(x => {
    _ = try evaluate(expr, x)
    insides.map(inside => evaluate(inside, x) is some(u) and u.value > 0.0)
  })
}

// A cube root counts, since an answer that's written with a power of 1/3 only has one side.
pub fn corner_insides(expr: Expr) -> List<Expr> {
  deeper = expr.operands().flat_map(operand => corner_insides(operand))
  if expr is :call(:abs | :cbrt, inside) { deeper + [inside] } else { deeper }
}

data Probe<Label> { x: F64, label: Label? }

// A fast wave could have thousands in one step.
const most_edges_in_a_step = 3

// The stretches over which x has a label, and keeps it.
pub fn scan<Label: Equal + Copy + Owned>(label_at: fn(F64) -> Label?) -> List<Stretch<Label>> {
  var probes: List<Probe<Label>> = [Probe { x: -reach, label: label_at(-reach) }]
  for step in 1..=steps {
    x = reach * F64(2 * step - steps) / F64(steps)
    next = Probe { x, label: label_at(x) }
    for _ in 0..most_edges_in_a_step {
      last = probes[probes.size - 1]
      if last.label == next.label { break }
      probes.append(astride_edge(last, next, label_at))
    }

    probes.push(next)
  }

  probes
    .chunks_by(probe => probe.label)
    .filter_map(run => Stretch {
      low: run[0].x,
      high: run[run.size - 1].x,
      label: try run[0].label,
    })
    .filter(stretch => stretch.low < stretch.high)
}

// The two sides of where the left one's label ends, which are a thousandth as far apart as these.
fn astride_edge<Label: Equal + Copy + Owned>(
  left: Probe<Label>,
  right: Probe<Label>,
  label_at: fn(F64) -> Label?,
) -> List<Probe<Label>> {
  var inside = copy left, outside = copy right
  for _ in 0..10 {
    x = (inside.x + outside.x) / 2.0
    middle = Probe { x, label: label_at(x) }
    if middle.label == left.label { inside = middle } else { outside = middle }
  }

  [inside, outside]
}
