// What a move has to do to the record and the ladders, in the words that the claims on
// `Session.play` use. None of this is run. Its numbers are README.md's, and on purpose aren't the
// code's constants, so that changing one of those breaks a proof.
import ../math/expr { Expr }
import ./diagnosis { Diagnosis, Slip }
import ./faults { Fault }
import ./ladder { Ladder }
import ./marking { Verdict }
import ./record { Record }
import ./rules { Rule }

pub spec fn is_counted(verdict: Verdict, before: Record, after: Record) -> Bool {
  after.answered == before.answered + 1
    and after.right == before.right + (if verdict is :right { 1 } else { 0 })
    and after.traced == before.traced + (if verdict.likeliest().is_empty() { 0 } else { 1 })
}

// The answer is on top of the history, with the 99 before it below.
pub spec fn is_listed(
  question: Expr,
  typed: Str,
  verdict: Verdict,
  before: Record,
  after: Record,
) -> Bool {
  entry = after.history.first() else return false
  is_described = match entry.outcome {
    :right => verdict is :right
    :untraced => verdict is :wrong(_, [])
    :traced(faults) =>
      not faults.is_empty() and faults == verdict.likeliest().map(slip => slip.fault)
  }

  entry.question == question
    and entry.typed == typed
    and is_described
    and after.history.size == min(100, before.history.size + 1)
    and every i in 1..after.history.size { after.history[i] == before.history[i - 1] }
}

// Each slip is counted, each rule that was slipped on loses one dot, and nothing is earned.
pub spec fn blames_just(diagnosis: Diagnosis, before: Record, after: Record) -> Bool {
  are_slips_counted = every fault: Fault {
    after.times_made(fault)
      == before.times_made(fault) + diagnosis.count(slip => slip.fault == fault)
  }

  are_dots_lost = every rule: Rule {
    lost = if any slip in diagnosis { slip.fault.rule == rule } { 1 } else { 0 }
    after.strength(rule) == max(0, before.strength(rule) - lost)
  }

  are_slips_counted and are_dots_lost and after.ladders_climbed == before.ladders_climbed
}

pub spec fn earns_just(rewarded: Rule?, before: Record, after: Record) -> Bool {
  every rule: Rule {
    after.strength(rule) == min(5, before.strength(rule) + if rewarded == rule { 1 } else { 0 })
  }
}

pub spec fn is_one_rung_higher(front: Ladder, before: [Ladder], after: [Ladder]) -> Bool {
  if front.step == 3 { return after == before[1..] }
  after.first() is some(higher)
    and higher.step == front.step + 1
    and higher.rungs() == front.rungs()
    and higher.fault == front.fault
    and after[1..] == before[1..]
}

// Each piece that was slipped on has a ladder on its bottom rung, in front of all the others, which
// wait as they were.
pub spec fn has_ladders_for(diagnosis: Diagnosis, before: [Ladder], after: [Ladder]) -> Bool {
  (every slip in diagnosis {
    any ladder in after { ladder.piece == slip.piece }
  })
    and (every ladder in after {
      if is_slipped_on(diagnosis, ladder.piece) { ladder.step == 0 }
    })
    and are_slipped_first(diagnosis, after)
    and unslipped(diagnosis, after) == unslipped(diagnosis, before)
}

// A ladder's fault decides which rule gets a dot when it's finished.
pub spec fn drills_its_faults(diagnosis: Diagnosis, ladders: [Ladder]) -> Bool {
  every ladder in ladders {
    if is_slipped_on(diagnosis, ladder.piece) {
      any slip in diagnosis { slip.piece == ladder.piece and slip.fault == ladder.fault }
    }
  }
}

pub spec fn is_slipped_on(diagnosis: [Slip], piece: Expr) -> Bool {
  any slip in diagnosis { slip.piece == piece }
}

pub spec fn are_slipped_first(diagnosis: [Slip], ladders: [Ladder]) -> Bool {
  every i in 0..ladders.size {
    every j in i..ladders.size {
      if is_slipped_on(diagnosis, ladders[j].piece) { is_slipped_on(diagnosis, ladders[i].piece) }
    }
  }
}

pub spec fn unslipped(diagnosis: [Slip], ladders: [Ladder]) -> [Ladder] {
  ladders.filter(ladder => not is_slipped_on(diagnosis, ladder.piece))
}

pub proof fn unslipped_in_turn(diagnosis: [Slip], ladders: [Ladder]) {
  require diagnosis.size > 0
  claim unslipped(diagnosis, ladders)
    == unslipped(diagnosis[1..], ladders).filter(ladder => ladder.piece != diagnosis[0].piece)
  claim unslipped(diagnosis, ladders)
    == unslipped(diagnosis, ladders.filter(ladder => ladder.piece != diagnosis[0].piece))
}

pub proof fn stay_first(diagnosis: [Slip], ladders: [Ladder]) {
  require diagnosis.size > 0 and are_slipped_first(diagnosis[1..], ladders)
  claim are_slipped_first(diagnosis, ladders.filter(ladder => ladder.piece != diagnosis[0].piece))
}
