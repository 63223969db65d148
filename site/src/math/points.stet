// Chooses the points at which answers to a question are compared. They depend on nothing but the
// question. Finding them takes a thousand evaluations, so don't do it in a loop.
import ./compare { differ_at, enough_points }
import ./derivative { derivative, slopes_with_an_x_held }
import ./evaluate { evaluate }
import ./expr { Expr }
import ./stretches { Sides, Stretch, scan, stretches, widest }

// Every question gets these. They crowd near 0, where most have their detail. The easy ones come
// first, because the first point of difference is shown.
pub const fixed_points: List<F64> = easy_points + other_points.map(x => unrounded(x))

// These can be tried by hand. But sin(100πx) is 0 at them all, so they're too few to pass an
// answer.
const easy_points: List<F64> = [0.7, 1.3, -0.6, 0.13, 5.6]

const other_points: List<F64> = [
  2.1, 0.3, 1.7, 2.6, 0.9, 1.1, 1.9, 2.3, 2.9, 0.45, 0.6, 1.45,
  -1.2, -2.2, -0.4, -1.6, -2.7, -0.8, -1.05, -1.4, -1.85, -2.45, -2.95,
  0.03, 0.06, 0.09, 0.16, 0.19, 0.23, 0.27, -0.04, -0.07, -0.11, -0.14, -0.18, -0.22, -0.29,
  3.3, 3.7, 4.2, 4.9, 6.4, 7.3, 8.2, 9.1, 10.6, 12.3, 14.8, 17.9,
  -3.4, -3.9, -4.4, -5.3, -6.1, -6.8, -7.7, -8.9, -10.3, -12.9, -15.2, -18.4,
]

// A point nearby with so many digits that no wave that can be worked out is in step with it.
fn unrounded(x: F64) -> F64 { (x * 1.000314159).round_to(11) }

pub fn sample_points(question: Expr) -> List<F64> {
  // Following the question only ever adds to the evidence.
  claim result.starts_with(fixed_points)

  fixed_points + following(question)
}

// The question's sample points at which it's defined.
pub fn domain(question: Expr) -> List<F64> {
  sample_points(question).filter(x => evaluate(question, x) is not none)
}

// A rounded answer such as 3.14 cos(3.14x) drifts off far from 0, and has to be close at three
// quarters of the points. So these keep the far points of a stretch to less than a quarter.
const ballast: List<F64> = spread(-0.45, 0.45, 48)

fn following(question: Expr) -> List<F64> {
  var points = worth_sampling(stretches(question)).flat_map(stretch => across(stretch)) + ballast

  // An x may only make a difference in one place, as the second in x + e^(-(x - 50)^2) does.
  slope = derivative(question)
  for held in slopes_with_an_x_held(question) {
    top_up(edit points, true, x => shows_at(question, held, slope, x))
  }

  // All the rise of tanh(2x - 100) fits between two points, and on either side it's as good as
  // flat.
  for exponent in exponents(question) {
    top_up(edit points, Phase.rising, x => phase_at(question, exponent, x))
  }

  points
}

// If too few of these points and the fixed ones have the label that's wanted, this adds twelve
// across the widest stretch that has it.
fn top_up<Label: Equal + Copy + Owned>(
  edit points: List<F64>,
  wanted: Label,
  label_at: fn(F64) -> Label?,
) {
  seen = fixed_points.count(x => label_at(x) == wanted) + points.count(x => label_at(x) == wanted)
  if seen >= enough_points { return }

  found = scan(label_at).filter(stretch => stretch.label == wanted)
  if widest(found) is some(stretch) { points.extend(across(stretch)) }
}

// Whether holding one x still, which gives the slope `held`, makes a difference at this point.
fn shows_at(question: Expr, held: Expr, slope: Expr, x: F64) -> Bool {
  evaluate(question, x) is not none and differ_at(held, slope, x)
}

// Each exponent with an x in it. A hyperbolic function's argument is one too.
fn exponents(expr: Expr) -> List<Expr> {
  deeper = expr.operands().flat_map(operand => exponents(operand))
  match expr {
    :power(_, u) | :call(:sinh | :cosh | :tanh | :sech, u) if u.varies() => deeper + [u]
    else => deeper
  }
}

// An exponent is rising between -10 and 10. Telling below from above lets a scan find a rise that's
// narrower than its steps.
type Phase = below | rising | above

// A rise only counts where the question is defined.
fn phase_at(question: Expr, exponent: Expr, x: F64) -> Phase? {
  u = (try evaluate(exponent, x)).value
  if u <= -10.0 { return :below }
  if u >= 10.0 { return :above }
  if evaluate(question, x) is none { none } else { :rising }
}

const most_stretches = 8

// A wave such as ln(sin(9x)) has hundreds of stretches, and a wrong answer may be tried against
// thousands of replays at each point. So those at the ends, and the widest on each side of the
// corners, stand for them.
fn worth_sampling(all: [Stretch<Sides>]) -> List<Stretch<Sides>> {
  if all.size <= most_stretches { return all.list() }

  ends = [all[0], all[all.size - 1]]
  sides = all.group_by(stretch => stretch.label).values().filter_map(alike => widest(alike))
  (ends.list() + sides.filter(stretch => not ends.has(stretch))).first_items(most_stretches).list()
}

// Ten points across the stretch, and one inside each end, by less than 0.05. An end may be a pole,
// and any closer, a rounded decimal that moves the pole would look like a wrong answer.
fn across<Label>(stretch: Stretch<Label>) -> List<F64> {
  margin = min(stretch.width(), 5.0) / (100.0 * golden_ratio)
  spread(stretch.low, stretch.high, 10)
    + [stretch.low + margin, stretch.high - margin].map(x => x.round_to(11))
}

// The fractions of its multiples fall evenly, and no wave is in step with them.
const golden_ratio = 1.618033988749895

fn spread(low: F64, high: F64, count: Int) -> List<F64> {
  List.filled_by(count, i => {
    multiple = F64(i + 1) * golden_ratio
    (low + (high - low) * (multiple - multiple.floor())).round_to(11)
  })
}
