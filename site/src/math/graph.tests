import ./compare { compare }
import ./parse { parse }
import ./points { domain }
import ./samples { sample }

// Reads a point back off the axes, as a person would.
fn Graph.read(self, point: Point) -> (F64, F64) {
  (read_scale(@x_ticks, point.x), read_scale(@y_ticks, point.y))
}

fn read_scale(ticks: [Tick], at: F64) -> F64 {
  number = ticks.map(tick => tick.label.replace("−", "-").to_float() else panic("it's a number"))
  number[0] + (number[1] - number[0]) * (at - ticks[0].at) / (ticks[1].at - ticks[0].at)
}

test "the curves and dots read back off the axes as the derivative and the answer" {
  graph = Graph(parse("x^2"), parse("x/2 + 1"))
  expect graph.x_ticks.map(tick => tick.label) == ["−3", "−2", "−1", "0", "1", "2", "3"]
  expect graph.truth.size == 1 and graph.dots.size == 29
  for point in graph.truth[0] {
    (x, y) = graph.read(point)
    expect (y - 2.0 * x).abs() < 1e-9
  }

  for point in graph.answer[0] + graph.dots {
    (x, y) = graph.read(point)
    expect (y - (x / 2.0 + 1.0)).abs() < 1e-9
  }

  (x, y) = graph.read(graph.origin)
  expect x.abs() + y.abs() < 1e-9
}

test "a curve is broken at a pole, and stops where the question is undefined" {
  expect Graph(parse("ln|x|"), parse("1")).truth.size == 2
  graph = Graph(parse("ln(x)"), parse("1/x"))
  expect graph.answer.all(stroke => stroke.all(point => point.x > graph.origin.x))
}

test "a steep derivative doesn't flatten the graph, and a distant answer is still in view" {
  steep = Graph(parse("e^(x^4)"), parse("1"))
  expect steep.read(Point { x: 0.0, y: 0.0 }).1 < 500.0
  expect not Graph(parse("x"), parse("9")).dots.is_empty()
}

test "a question that's only defined far from 0 is drawn there" {
  expect Graph(parse("ln(x - 4)"), parse("1")).x_ticks.map(tick => tick.label).has("10")
}

test "wherever a question is defined, its graph shows both curves there" {
  center = each("-99.9", "-70", "-19", "0", "5", "42.42", "99.9")
  u = "(x - {center})"
  shapes: List<Text> = [
    "ln({u} + 0.1)", "sqrt(0.1 - {u})", "arcsin(10{u})",
    "sqrt(cos{u} - 0.995)", "sqrt(0.01 - (|x| - |{center}|)^2)",
  ]
  for shape in shapes {
    graph = Graph(parse(shape), parse("1"))
    for curve in [graph.truth, graph.answer] {
      expect curve.flatten().count(point => 0.0 <= point.y <= height) >= 10
    }
  }
}

test "the largest slope that can be marked has a graph with numbers on its axis" {
  graph = Graph(parse("10^308 sin(x)"), parse("1"))
  expect graph.y_ticks.any(tick => tick.label == "0")
}

expect label(0.30000000000000004) == "0.3" and label(-2.5e7) == "−2.5e7"

test "any graph can be drawn" (seed: Int) {
  graph = Graph(sample(seed, depth: 2), sample(seed / 2, depth: 2))
  expect graph.y_ticks.size <= 8
  for stroke in graph.truth + graph.answer { expect stroke.all(point => point.y.is_finite()) }
}

test "a graph of any scale has an axis that can be read, and curves that can be drawn" {
  scale = each(-308, -100, -10, -9, -8, 0, 9, 100, 300, 307, 308)
  shape = each("x", "sin(x)", "x^2", "ln(x)")
  graph = Graph(parse("10^{scale} {shape}"), parse(each("0", "10^308", "-10^308")))
  expect 2 <= graph.y_ticks.size <= 8
  expect graph.y_ticks.all(tick => tick.label.replace("−", "-").to_float()?.is_finite() == true)
  for stroke in graph.truth + graph.answer { expect stroke.all(point => point.y.is_finite()) }
}

// The graph of a wrong answer, with the x that its verdict would quote.
fn wrong_graph(question: Expr, answer: Expr) -> (Graph, F64) {
  :different(x) =
    compare(answer, derivative(question), domain(question)) else panic("the answer is wrong")
  (Graph(question, answer, wrong_at: x), x)
}

// The curve's point at this x, which has to be in the picture.
fn Graph.point_at(self, curve: Curve, x: F64) -> Point {
  point = curve.flatten().first_where(point => (@read(point).0 - x).abs() < 1e-6)
    else panic("the curve doesn't reach {x}")
  expect 0.0 < point.x < width and 0.0 < point.y < height
  point
}

test "an answer that's only wrong far from 0 is drawn where it's wrong" {
  (graph, x) = wrong_graph(parse("|x - 20|"), parse("-1"))
  expect x > 20.0
  expect (graph.read(graph.point_at(graph.truth, x)).1 - 1.0).abs() < 1e-9
  expect (graph.read(graph.point_at(graph.answer, x)).1 + 1.0).abs() < 1e-9
}

test "wherever an answer goes wrong, the curves are seen apart at the quoted x" {
  center = each("-99", "-42.42", "-12", "-4", "3.5", "5", "9", "17", "70", "99")
  u = "(x - {center})"
  cases: List<(Text, Text)> = [
    ("|{u}|", "-1"),
    ("|{u}|", "1"),
    ("e^x |{u}|", "-e^x ({u} + 1)"),
    ("sqrt(0.01 - (|x| - |{center}|)^2)", "(|{center}| - |x|)/sqrt(0.01 - (|x| - |{center}|)^2)"),
  ]
  for (question, answer) in cases {
    (graph, x) = wrong_graph(parse(question), parse(answer))

    // The derivative is drawn as a band that's 7 wide.
    expect (graph.point_at(graph.truth, x).y - graph.point_at(graph.answer, x).y).abs() > 7.0
  }
}

test "a quoted x that's in the usual view doesn't move it" {
  (question, answer) = (parse("x^2 sin(3x)"), parse("x + 10"))
  (graph, usual) = (wrong_graph(question, answer).0, Graph(question, answer))
  expect graph.x_ticks == usual.x_ticks
}

test "any wrong answer's graph has the quoted x" (seed: Int) {
  (question, answer) = (sample(seed, depth: 2), sample(seed / 2, depth: 2))
  :different(x) = compare(answer, derivative(question), domain(question)) else return
  graph = Graph(question, answer, wrong_at: x)
  expect graph.read(Point { x: 0.0, y: 0.0 }).0 < x < graph.read(Point { x: width, y: 0.0 }).0
}

test "no two dots touch" (seed: Int) {
  (question, answer) = (sample(seed, depth: 2), sample(seed / 2, depth: 2))
  graph = Graph(question, answer)
  for i, dot in graph.dots {
    expect graph.dots[..i].all(other => distance(dot, other) > 5.2)
  }
}

test "a point only goes without a dot when it's close to another's" {
  line = Graph(parse("x^2"), parse("x"))
  for x in compared_points(parse("x^2"), parse("x")).filter(x => x.abs() < 3.0) {
    expect line.dots.any(dot => (line.read(dot).0 - x).abs() < 0.11)
  }
}

fn distance(a: Point, b: Point) -> F64 { (a.x - b.x).hypot(a.y - b.y) }

test "the quoted x has a dot, however crowded it is there" {
  (question, answer) = (parse("x^2"), parse("x"))
  for x in compared_points(question, answer).filter(x => x.abs() < 0.1) {
    graph = Graph(question, answer, wrong_at: x)
    expect graph.dots.any(dot => (graph.read(dot).0 - x).abs() < 1e-9)
  }
}

test "a curve is only said to miss the picture if all of it is on one side" {
  sides: List<(Text, Side?)> = [
    ("2x + 1000", :above), ("2x - 1000", :below), ("1000 + sqrt(x)", :above), ("10^308", :above),
    ("2x + 1", none), ("2x + 50", none), ("1000x^2", none), ("1000/x", none),
  ]
  for (answer, side) in sides {
    expect wrong_graph(parse("x^2"), parse(answer)).0.missed_side() == side
  }

  expect Graph(parse("x^2"), parse("ln(x - 50)")).missed_side() is none
}
