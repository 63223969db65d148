import ../math/compare { compare }
import ../math/notation { written }
import ../math/parse { parse }
import ../math/points { domain }
import ./diagnosis { possible_slips, spoils }
import ./marking { mark }
import ./questions { Level, generate }
import ./rules { Rule }

fn any_slip(edit rng: Rng, question: Expr) -> Slip {
  rng.choice(possible_slips(question)) else panic("a generated question can go wrong")
}

fn check_rungs(edit rng: Rng, question: Expr) {
  slip = any_slip(edit rng, question)
  ladder = Ladder(edit rng, slip)
  for step in 0..rung_count {
    (rung, place) = (ladder.rungs()[step], ladder.place_in(step))
    if step == 0 and not rung.varies() {
      expect mark(rung, "0").verdict is :right
    } else {
      expect is_fair(rung)
    }

    expect rung.part_at(place) == slip.piece
    expect spoils(rung, Slip { ..slip, place }, domain(rung))
  }
}

test "each rung is fair, has the piece, and would show the fault" (
  seed: Int,
  rule: Rule,
  level: Level,
) {
  var rng = random.new(seed)
  question = generate(edit rng, rule, level)
  check_rungs(edit rng, question)
}

test "each rung is fair and shows the fault, if the piece is only defined or changing far from 0" (
  seed: Int,
) {
  var rng = random.new(seed)
  for own in ["(x - 60)^(3/2)", "(-90 - x)^(1/3)", "arcsin(x + 70)", "e^(-(x - 50)^2)"] {
    check_rungs(edit rng, parse(own))
  }
}

test "each rung is fair and shows the fault, if the piece is a constant" (seed: Int) {
  var rng = random.new(seed)
  for constant in ["ln(5)", "sqrt(2)", "e^2", "2^3", "cos(1)"] {
    check_rungs(edit rng, parse(constant))
  }
}

test "a piece that's nearly always negative isn't put where it's hardly ever defined" {
  var rng = random.new(each(0..100))
  ladder = Ladder(edit rng, Slip { fault: :factor_dropped, place: [], piece: parse("-7x^2") })
  expect ladder.rungs().all(rung => is_fair(rung))
}

test "a ladder is climbed a rung at a time, and ends at the top" {
  var rng = random.new(1)
  var ladder = Ladder(edit rng, Slip { fault: :sine_sign, place: [], piece: parse("sin x") })
  for step in 1..=3 {
    ladder = ladder.climbed() else panic("there are four rungs")
    expect ladder.step == step
  }

  expect ladder.climbed() is none
}

test "slipping on the largest piece again and again doesn't grow questions without end" {
  var rng = random.new(each(1..=3))
  var top = parse("x^2 sin(3x)")
  for _ in 0..12 {
    slip = possible_slips(top).max_by(slip => slip.piece.size()) else panic("it can go wrong")
    top = Ladder(edit rng, slip).rungs()[rung_count - 1]
    expect top.size() <= 36
  }
}

// The slope that comes of giving the part at this place a wrong one, and getting the rest right.
fn carried(expr: Expr, place: [Int], wrong: Expr) -> Expr {
  [position, ..] = place else return wrong
  var slopes = expr.operands().map(operand => derivative(operand))
  slopes[position] = carried(expr.operands()[position], place[1..], wrong)
  shape_with(expr, slopes).slope()
}

fn check_error_shows(ladder: Ladder, wrong: Expr) {
  for step, rung in ladder.rungs() {
    place = ladder.place_in(step)
    expect rung.part_at(place) == ladder.piece
    expect mark(rung, written(derivative(rung))).verdict is :right
    expect compare(carried(rung, place, wrong), derivative(rung), domain(rung)) is :different(_)
  }
}

test "an error in a found piece shows on every rung" (seed: Int, rule: Rule, level: Level) {
  var rng = random.new(seed)
  piece = generate(edit rng, rule, level)
  ladder = Ladder.for_found(edit rng, piece, none, none)
  expect ladder.fault is none and ladder.step == 0
  check_error_shows(ladder, :product(:whole(2), derivative(piece)))
}

test "an error that's tiny, far from 0 or on one side of a corner shows on a found piece's rungs" {
  var rng = random.new(each(0..12))
  errors: List<(Text, Text)> = [
    ("(x - 60)^(3/2)", "3sqrt(x - 60)"),
    ("10^-20 x^2", "10^-20 x"),
    ("e^(-x) sqrt(x - 60)", "e^(-x) sqrt(x - 60)"),
    ("x + e^(-(x - 50)^2)", "1"),
    ("|x - 60|", "-1"),
    ("|x + 2|", "1"),
    ("ln(5)", "7"),
    ("x", "7"),
  ]
  for (piece, wrong) in errors {
    check_error_shows(Ladder.for_found(edit rng, parse(piece), none, none), parse(wrong))
  }
}

test "the very mistake that was made in a found piece shows on every rung, however odd it is" {
  var rng = random.new(each(0..12))
  mistakes: List<(Text, Text)> = [
    ("sqrt(x^2)", "1"),
    ("x^2", "2x + (x - 80) + |x - 80|"),
    ("x^3", "3x^2 + 10^-20/x^8"),
  ]
  for (piece, wrong) in mistakes {
    check_error_shows(Ladder.for_found(edit rng, parse(piece), parse(wrong), none), parse(wrong))
  }
}

test "a found piece's ladder keeps its fault, and its rungs unless they'd hide the mistake" {
  var rng = random.new(1)
  (piece, mistake) = (parse("sqrt(x^2)"), parse("1"))
  term = Wrap.plus(parse("x^2"))
  wraps: List<Wrap> = [term, :times(:x), :to_the(:whole(2))]
  telling = Ladder { fault: :inner_forgotten, piece, wraps, step: 2 }
  hiding = Ladder { ..telling, wraps: [term, :times(:x), :inside(:ln)] }
  expect Ladder.for_found(edit rng, piece, mistake, telling) == Ladder { ..telling, step: 0 }

  rebuilt = Ladder.for_found(edit rng, piece, mistake, hiding)
  expect rebuilt.fault == :inner_forgotten and rebuilt.step == 0
  check_error_shows(rebuilt, mistake)
  check_error_shows(rebuilt, parse("1/(2sqrt(x^2))"))
}

test "holding a tiny piece's second factor still is marked wrong on every rung" {
  var rng = random.new(each(0..12))
  piece = parse("e^(-x) sqrt(x - 60)")
  [slip] = mark(piece, "-e^(-x) sqrt(x - 60)").verdict.likeliest() else panic("one slip gives it")
  expect slip.fault == :first_term_only
  ladder = Ladder(edit rng, slip)
  for step, rung in ladder.rungs() {
    slipped = carried(rung, ladder.place_in(step), parse("-e^(-x) sqrt(x - 60)"))
    expect mark(rung, written(slipped)).verdict is :wrong(_, _)
    expect mark(rung, written(derivative(rung))).verdict is :right
  }
}

// Each makes a question so small, or so large, that a term or a function round it may hide a slip.
const scalings: List<Text> = [
  "10^-30 (Q)",
  "(Q) e^(-x^2 - 90)",
  "e^(-x) sqrt(x - 60) (Q)",
  "(Q)/10^200",
  "10^200 (Q)",
]

test "whatever the size of its piece, the slip that started a ladder is marked wrong on each rung" (
  seed: Int,
  rule: Rule,
) {
  set_time_limit(120s)
  var rng = random.new(seed)
  scaling = scalings[rng.below(scalings.size)]
  question = parse(scaling.replace("Q", written(generate(edit rng, rule, :easy))))
  slip = rng.choice(possible_slips(question).filter(it => it.place.is_empty())) else return
  ladder = Ladder(edit rng, slip)
  for step, rung in ladder.rungs() {
    slipped = replay(rung, [Slip { ..slip, place: ladder.place_in(step) }]) else panic("it applies")
    expect mark(rung, written(slipped)).verdict is :wrong(_, _)
    expect mark(rung, written(derivative(rung))).verdict is :right
  }
}

// From one end to the other, the slip goes from plain to invisible beside a term.
test "a slip that a term would nearly hide is marked wrong on each rung, even in a long answer" {
  var rng = random.new(each(0..3))
  piece = parse("e^(-x) sqrt(x - {each(44..=64)}/2)")
  slip = Slip { fault: :first_term_only, place: [], piece }
  ladder = Ladder(edit rng, slip)
  for step, rung in ladder.rungs() {
    slipped = replay(rung, [Slip { ..slip, place: ladder.place_in(step) }]) else panic("it applies")
    expect mark(rung, "3({written(slipped)}) - 2({written(slipped)})").verdict is :wrong(_, _)
  }
}
