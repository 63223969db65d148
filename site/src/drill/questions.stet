// Makes up questions, by filling in patterns.
import random { Rng }
import ../math/compare { are_both_defined, differ_at }
import ../math/derivative { derivative, slopes_with_an_x_held }
import ../math/evaluate { evaluate }
import ../math/expr { Expr }
import ../math/parse { parse }
import ../math/points { fixed_points, sample_points }
import ../math/tokens { Unreadable }
import ./marking { AnswerKey }
import ./rules { Rule }

pub type Level = easy | medium | hard

// Each capital letter is a blank, which `fillings` has the choices for.
table patterns(rule: Rule, level: Level) -> Str {
  :sums         | :easy   => "Ax^2 S Ax S A; Ax^M S Ax^2 S A; A - Ax^N"
  :sums         | :medium => "x^M/A S Ax S pi; Ax^M - A T(x) S A; A(x^N S Ax) S e^2"
  :sums         | :hard   => "Ax^M - (Ax^2 - A T(x)); (Ax^N S e^x)/A S ln(A); pi x^N - A(F S A)"
  :powers       | :easy   => "Ax^M; x^-N; A sqrt(x); A/x"
  :powers       | :medium => "Ax^-N S x^M; x^R; A/x S sqrt(x); A/x^N"
  :powers       | :hard   => "Ax^R S A/x; A/sqrt(x) S x^-N; x^(-R) S A sqrt(x); x^pi S Ax^-N"
  :trigonometry | :easy   => "A sin(x) S cos(x); A cos(x) S Ax; A tan(x)"
  :trigonometry | :medium => "A tan(x) S A cos(x); sec(x) S A sin(x); cos(Ax)"
  :trigonometry | :hard   => "cot(x) S A sec(x); tan(Ax) S cos(Nx); csc(x) S T(x)^2; sec(Ax)"
  :exponentials | :easy   => "Ae^x S x^N; A^x; e^(Ax)"
  :exponentials | :medium => "N^x S x^N; Ae^(-Nx); e^x S x^e; A^x S e^(-x)"
  :exponentials | :hard   => "A^(Nx); e^(-x^2/N); N^T(x); x^x"
  :logarithms   | :easy   => "A ln(x); ln(x) S x^N; ln(x S N)"
  :logarithms   | :medium => "ln(Ax); ln(L); A ln(x) S A/x; ln(x^2 + A)"
  :logarithms   | :hard   => "ln(T(x)); ln(x)^N; ln(ln(x)); ln(A + e^(Nx))"
  :product      | :easy   => "x^N F; x F; e^x T(x)"
  :product      | :medium => "(Q) F; x^N G; sqrt(x) F; sin(x) cos(x)"
  :product      | :hard   => "e^(Nx) T(Ax); x^N e^x T(x); (L)^N G; x^N G S x F"
  :quotient     | :easy   => "F/x; x/(L); (x S A)/(L)"
  :quotient     | :medium => "F/x^N; (L)/(x^2 + A); x^N/(A + T(x))"
  :quotient     | :hard   => "G/(x^2 + A); x F/(L); (e^x - A)/(e^x + A); sqrt(x)/(Q)"
  :chain        | :easy   => "T(Ax); (L)^M; e^(x^N); T(x^N)"
  :chain        | :medium => "sqrt(x^2 + A); T(x)^M; e^T(x); T(Q); A/(Q); (Q)^M"
  :chain        | :hard   => "T(Ax)^N; sqrt(A + G); e^T(x^2); ln(A + T(Nx)); T(sqrt(L))"
  :inverse_trig | :easy   => "A arctan(x); arcsin(x) S Ax; A arccos(x)"
  :inverse_trig | :medium => "arctan(Ax); arcsin(x/A); arccos(Nx); x arctan(x)"
  :inverse_trig | :hard   => "arctan(e^(Nx)); arcsin(x^N); arctan(sqrt(x)); arccos(x)^N"
}

table fillings(blank: Char) -> Str? {
  'A'  => "2; 3; 4; 5; 6; 7"
  'N'  => "2; 3; 4"
  'M'  => "3; 4; 5; 6"
  'R'  => "(1/3); (2/3); (3/2); (5/2); (3/4)"
  'S'  => "+; -"
  'T'  => "sin; cos"
  'L'  => "Nx S 1; Nx S 5"
  'Q'  => "x^2 S Ax; x^3 S A; Nx^2 + 1"
  'F'  => "sin(x); cos(x); e^x; ln(x)"
  'G'  => "T(Nx); e^(Nx); e^(-x); ln(L)"
  else => none
}

pub fn is_fair(question: Expr) -> Bool { question.varies() and can_be_marked(question) }

// It leaves room to compare an answer that's defined at fewer points than it is.
pub fn can_be_marked(question: Expr) -> Bool {
  slope = derivative(question)
  sample_points(question).count(x => are_both_defined(question, slope, x)) >= 10
}

// Whether taking any one x for a constant would be marked wrong. It wouldn't in e^(-(x - 200)^2),
// whose slope is too small to see at any sample point.
fn does_every_x_show(question: Expr) -> Bool {
  key = AnswerKey(question)
  slopes_with_an_x_held(question).all(held => key.rejects(held))
}

// Beyond these, an expression has too many pairs of slips to try while someone waits.
const largest_own = 30
const deepest_own = 12

spec fn do_fixed_points_suffice(question: Expr) -> Bool {
  slope = derivative(question)
  fixed_points.count(x => are_both_defined(question, slope, x)) >= 10
    and every held in slopes_with_an_x_held(question) {
      any x in fixed_points {
        evaluate(question, x) is not none and differ_at(held, slope, x)
      }
    }
}

pub fn read_own(text: Str) -> Expr fails Unreadable {
  claim if succeeds { is_fair(result) and result.varies() }

  // Wherever the other points fall, they never get an expression refused.
  claim if parse(text) returns expr and expr.varies() and expr.size() <= 30 and expr.depth() <= 12 {
    succeeds or not do_fixed_points_suffice(expr)
  }

  question = parse(text)
  if not question.varies() { fail Unreadable { advice: "It needs an x in it." } }
  if question.size() > largest_own or question.depth() > deepest_own {
    fail Unreadable { advice: "That's too large to drill. Try a part of it." }
  }

  if not is_fair(question) {
    fail Unreadable {
      advice: "It needs to be defined on a stretch at least 0.2 wide, from −100 to 100.",
    }
  }

  if not does_every_x_show(question) {
    fail Unreadable {
      advice: "An x in it makes no difference from −100 to 100, where answers are compared.",
    }
  }

  question
}

pub fn generate(edit rng: Rng, rule: Rule, level: Level) -> Expr {
  pick(edit rng, patterns(rule, level))
}

// Fills in one of the patterns, which have semicolons between them.
pub fn pick(edit rng: Rng, choices: Str) -> Expr {
  parse(fill(edit rng, choices)) catch problem { panic("a pattern is wrong: {problem.advice}") }
}

fn fill(edit rng: Rng, choices: Str) -> Text {
  options = choices.split(';').list()
  var text = ""
  for c in options[rng.below(options.size)].trim().chars {
    text.add(if fillings(c) is some(inner) { fill(edit rng, inner) } else { "{c}" })
  }

  text
}
