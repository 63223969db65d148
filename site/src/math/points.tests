import ./parse { parse }
import ./samples { sample }

test "there are 66 different fixed points, from -18.4 to 17.9, and none is whole" {
  expect Set.of(fixed_points.map(x => "{x}")).size == 66 and fixed_points.size == 66
  expect fixed_points.min() == -18.4057805256 and fixed_points.max() == 17.9056234461
  expect fixed_points.all(x => x != x.round())
}

test "the points are all different, from -100 to 100, and not too many" (seed: Int) {
  points = sample_points(sample(seed))
  expect points.all(x => -100.0 <= x <= 100.0)
  expect Set.of(points.map(x => "{x}")).size == points.size and points.size <= 250
}

test "the points go to within 0.05 of both ends of where the question is defined" {
  ends: List<(Text, F64, F64)> = [
    ("x^2", -100.0, 100.0),
    ("ln(x - 5)", 5.0, 100.0),
    ("sqrt(-42 - x)", -100.0, -42.0),
    ("arccos(3x - 2)", 0.3333, 1.0),
    ("arcsin(x + 70)", -71.0, -69.0),
    ("sqrt(-(x^2 - 2500)(x^2 - 2601))", -51.0, 51.0),
    ("sqrt(cos(pi x/3) - 1/2)", -97.0, 97.0),
  ]
  for (question, low, high) in ends {
    points = domain(parse(question))
    expect points.min() is some(first) and low < first < low + 0.05
    expect points.max() is some(last) and high - 0.05 < last < high
  }
}

test "each of a few stretches has twelve points" {
  points = domain(parse("sqrt(sin(pi x/25) - 0.999)"))
  for center in [-87.5, -37.5, 12.5, 62.5] {
    expect points.count(x => (x - center).abs() < 1.0) >= 12
  }
}

test "a question with hundreds of stretches has no more points than one with eight" {
  for wave in ["ln(sin(9x))", "|sin(2x)| + |sin(3x)| + |sin(5x)| + |sin(7x)| + |sin(11x)|"] {
    expect sample_points(parse(wave)).size <= 66 + 48 + 8 * 12
  }
}

test "a point where the question is defined all alone isn't a stretch" {
  expect domain(parse("x^x")).all(x => x > 0.0)
}

type Frequency = Int where 1 <= it <= 1000

// An answer may be defined at only a few of the points, so every few have to see the wave.
test "a wave of any frequency shows at all but a few of its own points" (digits: Frequency) {
  wave = parse("sin({digits} * 10^{each(0..=6)} pi x)")
  blind = domain(wave).count(x => not differ_at(wave, :whole(0), x))
  expect blind < enough_points
}

test "a wave of any frequency shows at a stretch's points" (digits: Frequency) {
  wave = parse("sin({digits} * 10^{each(0..=6)} pi x)")
  points = domain(parse(each("arcsin(x + 70)", "ln(x - 20)", "arcsin(10x - 5)")))
  blind = points.count(x => evaluate(wave, x) is not none and not differ_at(wave, :whole(0), x))
  expect blind == 0
}
