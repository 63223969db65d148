// Works out a drawing of the true derivative beside an answer.
import ./derivative { derivative }
import ./evaluate { evaluate }
import ./evidence { compared_points, with_minus }
import ./expr { Expr }
import ./points { fixed_points }
import ./stretches { stretches, widest }

pub const width = 640.0
pub const height = 280.0
pub const dot_radius = 2.6
const steps = 320

// The most of one stretch that's shown.
const longest_view = 16.0

// A view that reached further from 0 would be too tall for a float to measure.
const furthest = 1e307

// These are in the drawing's units, with y going down.
pub data Point { x: F64, y: F64 }
pub data Tick { at: F64, label: Text }

// A curve is in several strokes if it has gaps or poles.
pub type Curve = List<List<Point>>

pub data Graph {
  truth: Curve,
  answer: Curve,
  // The answer's value at points in view where it was compared. No two are close together.
  dots: List<Point>,
  origin: Point,
  x_ticks: List<Tick>,
  y_ticks: List<Tick>,
}

data Span { low: F64, high: F64 }

fn Span.has(self, value: F64) -> Bool { @low <= value <= @high }

fn Span.share(self, value: F64) -> F64 { (value - @low) / (@high - @low) }

// The span, stretched towards the value, but not beyond `reach` from 0.
fn Span.reaching(self, value: F64, reach: F64) -> Span {
  end = value.clamp(-reach, reach)
  Span { low: min(@low, end), high: max(@high, end) }
}

fn Span.padded(self, share: F64) -> Span {
  margin = if @high - @low < 1e-9 { 1.0 } else { (@high - @low) * share }
  Span { low: @low - margin, high: @high + margin }
}

data Frame { xs: Span, ys: Span }

// A point far out of view is brought nearer, since a browser can't draw one at 1e300.
fn Frame.point(self, x: F64, y: F64) -> Point {
  Point { x: @xs.share(x) * width, y: (1.0 - @ys.share(y)).clamp(-10.0, 10.0) * height }
}

// `wrong_at` is the x that the verdict quotes, if the answer is wrong.
pub fn Graph.new(question: Expr, answer: Expr, wrong_at: F64? = none) -> Graph {
  usual = x_span(question)
  xs = (if wrong_at is some(x) { taking_in(x, usual, question) } else { usual }).padded(0.04)
  var inputs = List.filled_by(steps + 1, i => xs.low + (xs.high - xs.low) * F64(i) / F64(steps))

  // An answer may be wrong in a gap too narrow for any step to fall in.
  if wrong_at is some(x) { inputs.insert(inputs.partition_point(input => input < x), x) }

  slope = derivative(question)
  (slopes, given) = (values(slope, question, inputs), values(answer, question, inputs))

  // If the usual view missed the quoted x, the curves may agree everywhere but there.
  quoted = if wrong_at is some(x) and not usual.has(x) { gap_at(x, slope, answer) } else { none }
  frame = Frame { xs, ys: y_span(slopes, given, quoted) }

  // The quoted x goes first, so that its dot isn't crowded out.
  in_view = compared_points(question, answer).filter(x => xs.has(x)).sorted_by(x => x != wrong_at)
  dots = in_view.filter_map(x => frame.point(x, (try evaluate(answer, x)).value))
  Graph {
    truth: curve(frame, inputs, slopes),
    answer: curve(frame, inputs, given),
    dots: standing_apart(dots.filter(dot => 0.0 <= dot.y <= height)),
    origin: frame.point(0.0, 0.0),
    x_ticks: ticks(frame.xs, x => frame.point(x, 0.0).x),
    y_ticks: ticks(frame.ys, y => frame.point(0.0, y).y),
  }
}

pub type Side = above | below

// The side of the picture that the whole of the answer's curve is beyond, if there is one.
pub fn Graph.missed_side(self) -> Side? {
  points = @answer.flatten() + @dots
  if points.is_empty() { return none }
  if points.all(point => point.y < 0.0) { return :above }
  if points.all(point => point.y > height) { :below } else { none }
}

// Each dot that would leave a dot's width clear between it and those before it.
fn standing_apart(dots: [Point]) -> List<Point> {
  var kept = List<Point>()
  for dot in dots {
    if kept.all(other => (dot.x - other.x).hypot(dot.y - other.y) >= 4.0 * dot_radius) {
      kept.push(dot)
    }
  }

  kept
}

// The part of the question's domain that's nearest 0. If the fixed points hardly reach that, its
// stretches may be too far apart to see in one view, so just the widest is shown.
fn x_span(question: Expr) -> Span {
  points = fixed_points.filter(x => evaluate(question, x) is not none)
  if points.size < 10 and widest(stretches(question)) is some(stretch) {
    low = max(stretch.low, min(-longest_view / 2.0, stretch.high - longest_view))
    return Span { low, high: min(stretch.high, low + longest_view) }
  }

  near = points.filter(x => x.abs() <= 3.0)
  shown = if near.size >= 6 { near } else { points }
  Span { low: shown.min() else -3.0, high: shown.max() else 3.0 }
}

// A view that widened to a distant x would lose its detail, so it moves to that x's stretch.
fn taking_in(x: F64, usual: Span, question: Expr) -> Span {
  if usual.has(x) { return usual }

  wider = Span { low: min(usual.low, x), high: max(usual.high, x) }
  if wider.high - wider.low <= longest_view { return wider }

  near = Span { low: x - 3.0, high: x + 3.0 }
  stretch = stretches(question).first_where(it => it.low <= x <= it.high) else return near
  Span { low: max(near.low, stretch.low), high: min(near.high, stretch.high) }
}

data Gap { slope: F64, answer: F64 }

fn gap_at(x: F64, slope: Expr, answer: Expr) -> Gap? {
  Gap { slope: (try evaluate(slope, x)).value, answer: (try evaluate(answer, x)).value }
}

fn values(expr: Expr, question: Expr, inputs: [F64]) -> List<F64?> {
  inputs.map(x => if evaluate(question, x) is none { none } else { evaluate(expr, x)?.value })
}

// It takes in 0, most of the true curve and the middle of the answer. A pole or a steep end is left
// out, since it would flatten the rest, unless that's where the quoted gap is.
fn y_span(slopes: [F64?], answers: [F64?], quoted: Gap?) -> Span {
  reach = (40.0 * quantile(slopes.map(slope => slope?.abs()), 0.25)).clamp(10.0, furthest)
  low = max(-reach, min(0.0, quantile(slopes, 0.1)))
  high = min(reach, max(0.0, quantile(slopes, 0.9)))
  var span = Span { low, high }.reaching(quantile(answers, 0.5), reach)
  if quoted is some(gap) {
    further = (2.0 * gap.slope.abs()).clamp(reach, furthest)
    span = span.reaching(gap.slope, further).reaching(gap.answer, further)
  }

  span.padded(0.3)
}

// The value that this share of the known ones are below.
fn quantile(values: [F64?], share: F64) -> F64 {
  var known = values.filter_map(value => value)
  if known.is_empty() { return 0.0 }
  known.sort_with((a, b) => a < b)
  known[(share * F64(known.size)).to_int_clamped(low: 0, high: known.size - 1)]
}

fn curve(frame: Frame, inputs: [F64], outputs: [F64?]) -> Curve {
  var strokes = Curve(), previous: Point? = none
  for i, output in outputs {
    point = output.map(y => frame.point(inputs[i], y))
    if point is some(next) {
      if previous is some(last) and not is_a_pole(last, next) {
        strokes[strokes.size - 1].push(next)
      } else {
        strokes.push([next])
      }
    }

    previous = point
  }

  strokes
}

// A curve that leaves by one edge and is at once beyond the other didn't pass between them.
fn is_a_pole(a: Point, b: Point) -> Bool { min(a.y, b.y) < 0.0 and max(a.y, b.y) > height }

// Round numbers, a few to the span.
fn ticks(span: Span, position: fn(F64) -> F64) -> List<Tick> {
  rough = (span.high - span.low) / 7.0
  unit = 10.0.pow(rough.log10().floor())
  gap = [1.0, 2.0, 5.0, 10.0].map(n => n * unit).first_where(gap => gap >= rough) else rough
  (first, last) =
    ((span.low / gap).ceil().to_int_clamped(), (span.high / gap).floor().to_int_clamped())
  List.filled_by(last - first + 1, i => {
    value = F64(first + i) * gap
    Tick { at: position(value), label: label(value) }
  })
}

fn label(value: F64) -> Text {
  if value.abs() < 1e6 { return with_minus(value.round_to(10).without_exponent()) }
  exponent = value.abs().log10().floor()
  with_minus("{(value / 10.0.pow(exponent)).round_to(1)}e{exponent.to_int_clamped()}")
}
