// After a slip, its piece is asked alone, and then inside larger and larger expressions.
import random { Rng }
import ../math/expr { Expr, Place }
import ./diagnosis { Slip, spoils }
import ./faults { Fault }
import ./questions { is_fair, pick }

pub const rung_count = 4

pub type Step = Int where 0 <= it < rung_count

pub type Ladder {
  pub readonly fault: Fault,
  pub readonly rungs: List<Expr>,
  // The rung that's to be answered next.
  pub readonly step: Step = 0,
} where rungs.size == rung_count
  // Each rung is the one below with something more round it.
  claim every i in 1..@rungs.size { encloses(@rungs[i], @rungs[i - 1]) }

fn encloses(outer: Expr, inner: Expr) -> Bool { outer.operands().has(inner) }

pub fn Ladder.new(edit rng: Rng, slip: Slip) -> Ladder {
  claim result.piece() == slip.piece and result.step == 0

  second = with_term(edit rng, slip.piece)
  var wrappings = [Wrapping.factor, Wrapping.function]
  rng.shuffle(edit wrappings)
  third = grow(edit rng, [slip.piece, second], wrappings[0], slip.fault)
  fourth = grow(edit rng, [slip.piece, second, third], wrappings[1], slip.fault)
  Ladder { fault: slip.fault, rungs: [slip.piece, second, third, fourth] }
}

pub fn Ladder.piece(self) -> Expr { @rungs[0] }

// The ladder with one more rung climbed, or none if that was the top.
pub fn Ladder.climbed(self) -> Ladder? {
  claim (result is none) == (@step == rung_count - 1)
  claim if result is some(next) { identical(next.rungs, @rungs) and next.step == @step + 1 }

  Ladder { ..self, step: try Step.of(@step + 1) }
}

// Where the piece is in one of the rungs.
pub fn Ladder.place_in(self, step: Step) -> Place { place_of_piece(@rungs[..step + 1]) }

fn place_of_piece(rungs: [Expr]) -> Place {
  var place = Place()
  for i in reverse 1..rungs.size {
    place.push(rungs[i].operands().find(rungs[i - 1]) else panic("each rung has the one below"))
  }

  place
}

type Wrapping = factor | function

// A slip on a rung can start a new ladder from the whole of that rung. So that questions can't grow
// for ever, a rung above this size only gains a term, and a plain sum has no fault of its own.
const largest_to_wrap = 20

// The next rung up. It has to be a fair question, on which the same fault would show.
fn grow(edit rng: Rng, rungs: [Expr], wrapping: Wrapping, fault: Fault) -> Expr {
  proved require not rungs.is_empty()
  claim encloses(result, rungs[rungs.size - 1])

  inner = rungs[rungs.size - 1]
  if inner.size() <= largest_to_wrap {
    for _ in 0..8 {
      rung = wrap(edit rng, inner, wrapping)
      slip = Slip { fault, place: place_of_piece(rungs.list() + [rung]), piece: rungs[0] }
      if is_fair(rung) and spoils(rung, slip) { return rung }
    }
  }

  with_term(edit rng, inner)
}

fn with_term(edit rng: Rng, inner: Expr) -> Expr {
  claim encloses(result, inner)

  // After a polynomial comes a term of another kind, so that there's nothing to gather.
  :sum(inner, pick(edit rng, if has_function(inner) { "Ax; x^N" } else { "T(x); e^x" }))
}

fn has_function(expr: Expr) -> Bool {
  expr is :e | :call(_, _) or expr.operands().any(operand => has_function(operand))
}

fn wrap(edit rng: Rng, inner: Expr, wrapping: Wrapping) -> Expr {
  claim encloses(result, inner)

  match (wrapping, rng.below(6)) {
    (:factor, 0) => :quotient(inner, pick(edit rng, "x; x + N"))
    (:factor, _) => :product(pick(edit rng, "x; x^N; T(x)"), inner)
    (:function, 0) => :call(:sin, inner)
    (:function, 1) => :call(:ln, inner)
    (:function, 2) => :call(:sqrt, inner)
    (:function, 3) => :power(:e, inner)
    (:function, _) => :power(inner, pick(edit rng, "N"))
  }
}
