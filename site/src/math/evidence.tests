import ./parse { parse }
import ./points { sample_points }

test "only points where the question and the answer are defined were compared" {
  expect compared_points(parse("x^2"), parse("2x")) == sample_points(parse("x^2"))
  expect compared_points(parse("ln(x)"), parse("1/x + 0sqrt(0.1 - x)"))
    == sample_points(parse("ln(x)")).filter(x => 0.0 < x < 0.1)
  expect compared_points(parse("ln(x)"), parse("1/x + 0sqrt(0.1 - x)"))
    .starts_with([0.03000942477, 0.06001884954, 0.09002827431])
}

test "two values get as many digits as it takes to tell them apart" {
  expect values_at(parse("x^2"), parse("-x"), 0.7) == ("−0.70", "1.40")
  expect values_at(parse("x^2"), parse("2x + 1/10000"), 0.7) == ("1.4001", "1.4000")
  expect values_at(parse("x^2"), parse("-1/1000"), 0.7) == ("0.00", "1.40")
  expect values_at(parse("x"), parse("10^30"), 0.7).0.size < 25
}
