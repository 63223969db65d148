// The figures that are shown to back up a verdict.
import ./compare { are_both_defined }
import ./derivative { derivative }
import ./evaluate { evaluate }
import ./expr { Expr }
import ./points { domain }

// The points at which an answer was compared with the question's derivative.
pub fn compared_points(question: Expr, answer: Expr) -> List<F64> {
  slope = derivative(question)
  domain(question).filter(x => are_both_defined(answer, slope, x))
}

// The answer's value and the true slope at a point where they differ, with enough digits to show
// it.
pub fn values_at(question: Expr, answer: Expr, x: F64) -> (Text, Text) {
  given = evaluate(answer, x) else panic("both are defined where they differ")
  truth = evaluate(derivative(question), x) else panic("both are defined where they differ")
  for places in 2..=8 {
    texts = (rounded(given.value, places), rounded(truth.value, places))
    if texts.0 != texts.1 and max(given.value.abs(), truth.value.abs()) < 1e12 { return texts }
  }

  (with_minus("{given.value}"), with_minus("{truth.value}"))
}

// Adding 0 turns a -0 into 0.
fn rounded(value: F64, places: Int) -> Text {
  with_minus((value.round_to(places) + 0.0).to_fixed(places))
}

pub fn with_minus(number: Str) -> Text { number.replace("-", "−") }
