// Marks a typed answer, or declines to.
import ../math/compare { Comparison, are_both_defined, are_far_apart, compare, differ_at }
import ../math/derivative { derivative }
import ../math/evaluate { evaluate }
import ../math/expr { Expr }
import ../math/parse { parse, reading }
import ../math/points { domain, sample_points }
import ../math/readings { other_readings }
import ../math/rounding { is_within_about_a_percent, looks_rounded }
import ./diagnosis { Diagnosis, diagnose, reproduces }

// A wrong answer comes with a point where it's wrong, and has no diagnoses if no fault explains it.
pub type Verdict = right | wrong(at: F64, diagnoses: List<Diagnosis>)

// The diagnosis that's highlighted and recorded, which is empty if there's none.
pub fn Verdict.likeliest(self) -> Diagnosis {
  claim if self is :wrong(_, [first, ..]) { result == first } else { result.is_empty() }

  match self {
    :wrong(_, [first, ..]) => first
    else => []
  }
}

pub data Marked { answer: Expr, verdict: Verdict }

// Why an answer was neither right nor wrong.
pub type Unmarked =
  | unreadable(advice: Text)
  // It's wrong as it stands, but would be right with brackets that were probably meant.
  | needs_brackets(meant: Expr)
  | rounded
  | too_few_points
  // It's only far from the slope where there aren't two values to quote, or to diagnose it by.
  | too_large(at: F64)

// What answers to a question are compared with. It takes a while to make, so keep it for several.
pub data AnswerKey { slope: Expr, points: List<F64> }

// Only points where the question is defined count. So 1/x and 1/|x| are both right for ln(x).
pub fn AnswerKey.new(question: Expr) -> AnswerKey {
  AnswerKey { slope: derivative(question), points: domain(question) }
}

fn AnswerKey.check(self, answer: Expr) -> Comparison { compare(answer, @slope, @points) }

// Whether an answer with these values would be marked wrong, unless `mark` let it off.
pub fn AnswerKey.rejects(self, answer: Expr) -> Bool { @check(answer) is :different(_) }

pub fn mark(question: Expr, typed: Str) -> Marked fails Unmarked {
  spec within = sample_points(question).filter(x => evaluate(question, x) is not none)
  spec truth = derivative(question)

  claim if reading(typed) is none { fails }
  claim if succeeds { reading(typed) == result.answer }

  // An answer is right exactly when it has the derivative's values, whatever its form.
  claim if reading(typed) is some(answer) {
    (compare(answer, truth, within) is :same) == (succeeds and result.verdict is :right)
  }

  // Nobody is marked wrong without a point where both are defined and they differ.
  claim if succeeds and result.verdict is :wrong(x, _) {
    are_both_defined(result.answer, truth, x) and differ_at(result.answer, truth, x)
  }

  // A wrong answer is only let off for a rounded decimal, or for being right when it's read another
  // way.
  claim if reading(typed) is some(answer) and compare(answer, truth, within) is :different(_) {
    succeeds
      or is_within_about_a_percent(answer, truth, within)
      or any other in other_readings(typed) { compare(other, truth, within) is :same }
  }

  // And such an answer is always let off, though a decimal doesn't excuse what slips give exactly.
  claim if succeeds and result.verdict is :wrong(_, diagnoses) {
    (not diagnoses.is_empty() or not is_within_about_a_percent(result.answer, truth, within))
      and every other in other_readings(typed) { compare(other, truth, within) is not :same }
  }

  // A wrong answer that slips would give is told so, unless it's right when it's read another way.
  claim if reading(typed) is some(answer) and compare(answer, truth, within) is :different(_) {
    succeeds
      or diagnose(question, answer).is_empty()
      or any other in other_readings(typed) { compare(other, truth, within) is :same }
  }

  // The reason that's given for not marking it is the true one.
  claim (fails :unreadable(_)) == (reading(typed) is none)
  claim if fails :needs_brackets(meant) {
    other_readings(typed).has(meant) and compare(meant, truth, within) is :same
  }

  claim if reading(typed) is some(answer) and fails :rounded {
    is_within_about_a_percent(answer, truth, within)
  }

  claim if reading(typed) is some(answer) and fails :too_few_points {
    within.count(x => are_both_defined(answer, truth, x)) < 6
  }

  claim if reading(typed) is some(answer) and fails :too_large(x) {
    are_far_apart(answer, truth, x)
  }

  claim if succeeds and result.verdict is :wrong(_, diagnoses) {
    diagnoses == diagnose(question, result.answer)
      and every diagnosis in diagnoses { reproduces(question, diagnosis, result.answer, within) }
  }

  answer = parse(typed) catch problem { fail Unmarked.unreadable(problem.advice) }
  key = AnswerKey(question)
  comparison = key.check(answer)
  if comparison is :same { return Marked { answer, verdict: :right } }

  if other_readings(typed).first_where(other => key.check(other) is :same) is some(meant) {
    fail Unmarked.needs_brackets(meant)
  }

  if comparison is :far_apart(x) { fail Unmarked.too_large(x) }
  :different(x) = comparison else fail Unmarked.too_few_points
  diagnoses = diagnose(question, answer)
  if diagnoses.is_empty() and looks_rounded(answer, key.slope, key.points) { fail Unmarked.rounded }
  Marked { answer, verdict: :wrong(x, diagnoses) }
}
