import ../math/parse { parse }
import ./diagnosis { possible_slips }
import ./marking { mark }
import ./questions { Level, generate }
import ./rules { Rule }

fn any_slip(edit rng: Rng, question: Expr) -> Slip {
  rng.choice(possible_slips(question)) else panic("a generated question can go wrong")
}

fn check_rungs(edit rng: Rng, question: Expr) {
  slip = any_slip(edit rng, question)
  ladder = Ladder(edit rng, slip)
  for step in 0..rung_count {
    (rung, place) = (ladder.rungs()[step], ladder.place_in(step))
    if step == 0 and not rung.varies() {
      expect mark(rung, "0").verdict is :right
    } else {
      expect is_fair(rung)
    }

    expect rung.part_at(place) == slip.piece
    expect spoils(rung, Slip { ..slip, place }, domain(rung))
  }
}

test "each rung is fair, has the piece, and would show the fault" (
  seed: Int,
  rule: Rule,
  level: Level,
) {
  var rng = random.new(seed)
  question = generate(edit rng, rule, level)
  check_rungs(edit rng, question)
}

test "so is each rung of a piece that's only defined, or only changes, far from 0" (seed: Int) {
  var rng = random.new(seed)
  for own in ["(x - 60)^(3/2)", "(-90 - x)^(1/3)", "arcsin(x + 70)", "e^(-(x - 50)^2)"] {
    check_rungs(edit rng, parse(own))
  }
}

test "and of a constant" (seed: Int) {
  var rng = random.new(seed)
  for constant in ["ln(5)", "sqrt(2)", "e^2", "2^3", "cos(1)"] {
    check_rungs(edit rng, parse(constant))
  }
}

test "a piece that's nearly always negative isn't put where it's hardly ever defined" {
  var rng = random.new(each(0..100))
  ladder = Ladder(edit rng, Slip { fault: :factor_dropped, place: [], piece: parse("-7x^2") })
  expect ladder.rungs().all(rung => is_fair(rung))
}

test "a ladder is climbed a rung at a time, and ends at the top" {
  var rng = random.new(1)
  var ladder = Ladder(edit rng, Slip { fault: :sine_sign, place: [], piece: parse("sin x") })
  for step in 1..=3 {
    ladder = ladder.climbed() else panic("there are four rungs")
    expect ladder.step == step
  }

  expect ladder.climbed() is none
}

test "slipping on the largest piece again and again doesn't grow questions without end" {
  var rng = random.new(each(1..=3))
  var top = parse("x^2 sin(3x)")
  for _ in 0..12 {
    slip = possible_slips(top).max_by(slip => slip.piece.size()) else panic("it can go wrong")
    top = Ladder(edit rng, slip).rungs()[rung_count - 1]
    expect top.size() <= 36
  }
}
