// A piece that was slipped on or found is asked alone, and then inside larger and larger
// expressions.
import json { Json }
import random { Rng }
import ../math/derivative { derivative, shape_with, slopes_with_an_x_held }
import ../math/expr { Expr, Function, Place }
import ../math/stretches { corner_insides }
import ./diagnosis { Slip, replay }
import ./faults { Fault }
import ./marking { AnswerKey }
import ./questions { is_fair, pick }

pub const rung_count = 4

pub type Step = Int where 0 <= it < rung_count

// Something to put round an expression.
type Wrap = plus(Expr) | times(Expr) | over(Expr) | to_the(Expr) | exponent_of_e | inside(Function)

fn Wrap.around(self, take inner: Expr) -> Expr {
  match self {
    :plus(term) => :sum(inner, term)
    :times(factor) => :product(factor, inner)
    :over(divisor) => :quotient(inner, divisor)
    :to_the(exponent) => :power(inner, exponent)
    :exponent_of_e => :power(:e, inner)
    :inside(function) => :call(function, inner)
  }
}

// Which operand the inner expression becomes.
fn Wrap.position(self) -> Int {
  if self is :times(_) | :exponent_of_e { 1 } else { 0 }
}

// Where the innermost expression ends up, once each of these has been put round it in turn.
fn place_within(wraps: [Wrap]) -> Place { wraps.reversed().map(wrap => wrap.position()) }

pub type Ladder {
  // This is none for a piece that was found by taking an answer apart.
  pub readonly fault: Fault?,
  pub readonly piece: Expr,
  wraps: List<Wrap>,
  // The rung that's to be answered next.
  pub readonly step: Step = 0,
  // The missed questions that fall due when it's finished, in the order that they started it.
  pub readonly brings_back: List<Expr> = [],
} where wraps.size == rung_count - 1

pub Ladder is Json

pub fn Ladder.new(edit rng: Rng, slip: Slip) -> Ladder {
  claim identical(result.piece, slip.piece) and result.fault == slip.fault and result.step == 0

  bottom = Rung { expr: slip.piece, errors: faulty_slopes(slip.piece, slip.fault) }
  Ladder { fault: slip.fault, piece: slip.piece, wraps: wraps_for(edit rng, bottom) }
}

// The ladder for a piece that was found. `mistake` is the wrong answer that it got, if it got one,
// and `had` is the ladder that it has already.
pub fn Ladder.for_found(edit rng: Rng, piece: Expr, mistake: Expr?, had: read Ladder?) -> Ladder {
  claim identical(result.piece, piece) and result.fault == had?.fault and result.step == 0

  fault = had?.fault
  errors = faulty_slopes(piece, fault) + likely_errors(piece, mistake)
  bottom = Rung { expr: piece, errors }
  if had is some(ladder) and bottom.stays_telling_in(ladder.wraps) {
    return Ladder { ..ladder, piece, step: 0 }
  }

  Ladder { fault, piece, wraps: wraps_for(edit rng, bottom) }
}

// A new ladder takes over the questions of any that its piece had, and adds the one just missed.
// The piece itself needn't come back, since the bottom rung asks it.
pub fn Ladder.started_by(self, missed: Expr?, had: read Ladder?) -> Ladder {
  var brings_back: List<Expr> = had?.brings_back else []
  if missed is some(question) and question != @piece { brings_back.push_unique(question) }
  Ladder { ..self, brings_back }
}

pub fn Ladder.rungs(self) -> List<Expr> {
  claim result.size == 4 and result[0] == @piece

  // Each rung is the one below with something more round it.
  claim every i in 1..rung_count { result[i].operands().has(result[i - 1]) }

  second = @wraps[0].around(@piece)
  third = @wraps[1].around(second)
  [@piece, second, third, @wraps[2].around(third)]
}

// Where the piece is in one of the rungs.
pub fn Ladder.place_in(self, step: Step) -> Place { place_within(@wraps[..step]) }

// The ladder with one more rung climbed, or none if that was the top.
pub fn Ladder.climbed(self) -> Ladder? {
  claim (result is none) == (@step == rung_count - 1)
  claim if result is some(next) {
    identical(next.piece, @piece) and identical(next.wraps, @wraps) and next.step == @step + 1
  }

  Ladder { ..self, step: try Step.of(@step + 1) }
}

type WrapKind = term | factor | function

// A slip on a rung can start a new ladder from the whole of that rung. So that questions can't grow
// for ever that way, a rung above this size only gains a term, and a plain sum has no fault of its
// own. A sum can still be found by taking it apart, and then it grows by no more than those terms.
const largest_to_wrap = 20

// An expression, and the wrong slopes that the errors in its piece would give it.
data Rung { expr: Expr, errors: List<Expr> }

fn Rung.inside(self, wrap: Wrap) -> Rung {
  expr = wrap.around(copy @expr)
  errors = @errors.map(error => {
    var slopes = expr.operands().map(operand => derivative(operand))
    slopes[wrap.position()] = error
    shape_with(expr, slopes).slope()
  })

  Rung { expr, errors }
}

// It's a fair question on which every error would show. Even a term may hide one, as e^x does
// beside (x - 60)^(3/2). A hundredth of each has to show, since a longer answer or the next rung
// has more rounding to hide it in.
fn Rung.is_telling(self) -> Bool {
  if not is_fair(@expr) { return false }

  key = AnswerKey(@expr)
  @errors.all(error => key.rejects(a_hundredth_as_wrong(error, key.slope)))
}

fn a_hundredth_as_wrong(error: Expr, truth: Expr) -> Expr {
  :sum(truth, :quotient(:difference(error, truth), :whole(100)))
}

fn Rung.stays_telling_in(self, wraps: [Wrap]) -> Bool {
  [wrap, ..] = wraps else return true
  above = @inside(wrap)
  above.is_telling() and above.stays_telling_in(wraps[1..])
}

fn faulty_slopes(piece: Expr, fault: Fault?) -> List<Expr> {
  made = fault else return []
  [replay(piece, [Slip { fault: made, place: [], piece }]) else return []]
}

// No rule says what went wrong in a found piece, so these stand for whatever could: the mistake
// that was made, a stray term, any x overlooked, and a wrong sign on just one side of a corner.
fn likely_errors(piece: Expr, mistake: Expr?) -> List<Expr> {
  key = AnswerKey(piece)
  var errors = slopes_with_an_x_held(piece) + [:sum(key.slope, :whole(1))]
  if mistake is some(made) { errors.push(made) }
  for inside in corner_insides(piece) {
    one_sided: Expr = :product(key.slope, :quotient(inside, :call(:abs, inside)))
    errors.extend([one_sided, :negation(one_sided)])
  }

  errors.filter(error => key.rejects(error))
}

// Any term would hide an error in 10^-20 x^2, but a multiple hides nothing.
const last_resort = Wrap.times(:whole(2))

fn wraps_for(edit rng: Rng, bottom: Rung) -> List<Wrap> {
  claim result.size == rung_count - 1

  var kinds = [WrapKind.factor, WrapKind.function]
  rng.shuffle(edit kinds)
  first = next_wrap(edit rng, bottom, :term) else last_resort
  second = next_wrap(edit rng, bottom.inside(first), kinds[0]) else last_resort
  third = next_wrap(edit rng, bottom.inside(first).inside(second), kinds[1]) else last_resort
  [first, second, third]
}

// A wrap that makes a telling rung from the one below, if one turns up.
fn next_wrap(edit rng: Rng, below: Rung, kind: WrapKind) -> Wrap? {
  for tried in [if below.expr.size() <= largest_to_wrap { kind } else { :term }, :term] {
    for _ in 0..8 {
      wrap = any_wrap(edit rng, tried, below.expr)
      if below.inside(wrap).is_telling() { return wrap }
    }
  }

  none
}

// After a polynomial comes a term of another kind, so that there's nothing to gather.
fn any_term(edit rng: Rng, inner: Expr) -> Wrap {
  :plus(pick(edit rng, if has_function(inner) { "Ax; x^N" } else { "T(x); e^x" }))
}

fn has_function(expr: Expr) -> Bool {
  expr is :e | :call(_, _) or expr.operands().any(operand => has_function(operand))
}

fn any_wrap(edit rng: Rng, kind: WrapKind, inner: Expr) -> Wrap {
  match (kind, rng.below(6)) {
    (:term, _) => any_term(edit rng, inner)
    (:factor, 0) => :over(pick(edit rng, "x; x + N"))
    (:factor, _) => :times(pick(edit rng, "x; x^N; T(x)"))
    (:function, 0) => :inside(:sin)
    (:function, 1) => :inside(:ln)
    (:function, 2) => :inside(:sqrt)
    (:function, 3) => :exponent_of_e
    (:function, _) => :to_the(pick(edit rng, "N"))
  }
}
