// The reference page's contents: each rule's formulas, and the faults that imitate it.
import ../math/derivative { derivative, shape_of }
import ../math/expr { Expr }
import ../math/parse { parse }
import ../math/tidy { tidy }
import ./faults { Fault, faulty_slope }
import ./rules { Rule }
import ./statement { Statement }

// One piece for each of the rule's formulas, which is stated from the piece's shape.
table pieces(rule: Rule) -> Str {
  :sums         => "x + x; 2x^2; 2"
  :powers       => "x^2; sqrt(x); 1/x"
  :trigonometry => "sin(x); cos(x); tan(x); cot(x); sec(x); csc(x)"
  :exponentials => "e^x; 2^x"
  :logarithms   => "ln(x)"
  :product      => "x * x"
  :quotient     => "x/x"
  :chain        => "sin(2x); e^(2x); ln(2x); (2x)^2"
  :inverse_trig => "arcsin(x); arccos(x); arctan(x)"
}

pub fn formulas(rule: Rule) -> List<Statement> {
  pieces(rule).split(';').list().map(piece => Statement(read(piece)))
}

pub data Pitfall { key fault: Fault, question: Expr, wrong: Expr, right: Expr }

pub fn pitfalls(rule: Rule) -> List<Pitfall> {
  Fault.all.filter(fault => fault.rule == rule).map(fault => {
    question = read(fault.example)
    wrong = faulty_slope(shape_of(question), [fault]) else panic("a fault applies to its example")
    Pitfall { fault, question, wrong: tidy(wrong), right: tidy(derivative(question)) }
  })
}

fn read(text: Str) -> Expr {
  parse(text) catch problem { panic("an example is wrong: {problem.advice}") }
}
