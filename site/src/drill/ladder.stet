// After a slip, its piece is asked alone, and then inside larger and larger expressions.
import json { Json }
import random { Rng }
import ../math/expr { Expr, Function, Place }
import ../math/points { domain }
import ./diagnosis { Slip, spoils }
import ./faults { Fault }
import ./questions { is_fair, pick }

pub const rung_count = 4

pub type Step = Int where 0 <= it < rung_count

// Something to put round an expression.
type Wrap = plus(Expr) | times(Expr) | over(Expr) | to_the(Expr) | exponent_of_e | inside(Function)

fn Wrap.around(self, take inner: Expr) -> Expr {
  match self {
    :plus(term) => :sum(inner, term)
    :times(factor) => :product(factor, inner)
    :over(divisor) => :quotient(inner, divisor)
    :to_the(exponent) => :power(inner, exponent)
    :exponent_of_e => :power(:e, inner)
    :inside(function) => :call(function, inner)
  }
}

// Where the innermost expression ends up, once each of these has been put round it in turn.
fn place_within(wraps: [Wrap]) -> Place {
  wraps.reversed().map(wrap => if wrap is :times(_) | :exponent_of_e { 1 } else { 0 })
}

pub type Ladder {
  pub readonly fault: Fault,
  pub readonly piece: Expr,
  wraps: List<Wrap>,
  // The rung that's to be answered next.
  pub readonly step: Step = 0,
} where wraps.size == rung_count - 1

pub Ladder is Json

pub fn Ladder.new(edit rng: Rng, slip: Slip) -> Ladder {
  claim identical(result.piece, slip.piece) and result.fault == slip.fault and result.step == 0

  var kinds = [Kind.factor, Kind.function]
  rng.shuffle(edit kinds)
  first = next_wrap(edit rng, slip, [], :term)
  second = next_wrap(edit rng, slip, [first], kinds[0])
  third = next_wrap(edit rng, slip, [first, second], kinds[1])
  Ladder { fault: slip.fault, piece: slip.piece, wraps: [first, second, third] }
}

pub fn Ladder.rungs(self) -> List<Expr> {
  claim result.size == 4 and result[0] == @piece

  // Each rung is the one below with something more round it.
  claim every i in 1..rung_count { result[i].operands().has(result[i - 1]) }

  second = @wraps[0].around(@piece)
  third = @wraps[1].around(second)
  [@piece, second, third, @wraps[2].around(third)]
}

// Where the piece is in one of the rungs.
pub fn Ladder.place_in(self, step: Step) -> Place { place_within(@wraps[..step]) }

// The ladder with one more rung climbed, or none if that was the top.
pub fn Ladder.climbed(self) -> Ladder? {
  claim (result is none) == (@step == rung_count - 1)
  claim if result is some(next) {
    identical(next.piece, @piece) and identical(next.wraps, @wraps) and next.step == @step + 1
  }

  Ladder { ..self, step: try Step.of(@step + 1) }
}

type Kind = term | factor | function

// A slip on a rung can start a new ladder from the whole of that rung. So that questions can't grow
// for ever, a rung above this size only gains a term, and a plain sum has no fault of its own.
const largest_to_wrap = 20

// The wrap for the next rung up, which has to be a fair question on which the same fault would
// show. Even a term may hide it, as e^x does beside (x - 60)^(3/2).
fn next_wrap(edit rng: Rng, slip: Slip, below: [Wrap], kind: Kind) -> Wrap {
  var inner = copy slip.piece
  for wrap in below { inner = wrap.around(inner) }

  for tried in [if inner.size() <= largest_to_wrap { kind } else { :term }, :term] {
    for _ in 0..8 {
      wrap = any_wrap(edit rng, tried, inner)
      rung = wrap.around(copy inner)
      place = place_within([wrap]) + place_within(below)
      if is_fair(rung) and spoils(rung, Slip { ..slip, place }, domain(rung)) { return wrap }
    }
  }

  :plus(:x)
}

// After a polynomial comes a term of another kind, so that there's nothing to gather.
fn any_term(edit rng: Rng, inner: Expr) -> Wrap {
  :plus(pick(edit rng, if has_function(inner) { "Ax; x^N" } else { "T(x); e^x" }))
}

fn has_function(expr: Expr) -> Bool {
  expr is :e | :call(_, _) or expr.operands().any(operand => has_function(operand))
}

fn any_wrap(edit rng: Rng, kind: Kind, inner: Expr) -> Wrap {
  match (kind, rng.below(6)) {
    (:term, _) => any_term(edit rng, inner)
    (:factor, 0) => :over(pick(edit rng, "x; x + N"))
    (:factor, _) => :times(pick(edit rng, "x; x^N; T(x)"))
    (:function, 0) => :inside(:sin)
    (:function, 1) => :inside(:ln)
    (:function, 2) => :inside(:sqrt)
    (:function, 3) => :exponent_of_e
    (:function, _) => :to_the(pick(edit rng, "N"))
  }
}
