// What a move has to do to the record, the ladders, a search and what's due, in the words that the
// claims on `Session.play` use. None of this is run. Its numbers are README.md's, and on purpose
// aren't the code's constants, so that changing one of those breaks a proof.
import ../math/expr { Expr }
import ./diagnosis { Diagnosis, Slip }
import ./faults { Fault }
import ./ladder { Ladder }
import ./marking { Verdict, mark }
import ./questions { can_be_marked }
import ./record { Record }
import ./rules { Rule }
import ./search { Reply, Search, Solved, holds_function_or_power }
import ./session { Move, Session }

// Answers and the record

// The verdict that a move gets, which is none unless it's a markable answer to an open question.
pub spec fn verdict_on(move: Move, before: Session) -> Verdict? {
  if move is :answer(typed)
      and before.stage is :asking
      and mark(before.question, typed) returns marked {
    marked.verdict
  } else {
    none
  }
}

pub spec fn is_counted(verdict: Verdict, before: Record, after: Record) -> Bool {
  after.answered == before.answered + 1
    and after.right == before.right + (if verdict is :right { 1 } else { 0 })
    and after.traced == before.traced + (if verdict.likeliest().is_empty() { 0 } else { 1 })
}

// The answer is on top of the history, with the 99 before it below.
pub spec fn is_listed(
  question: Expr,
  typed: Str,
  verdict: Verdict,
  before: Record,
  after: Record,
) -> Bool {
  entry = after.history.first() else return false
  is_described = match entry.outcome {
    :right => verdict is :right
    :untraced => verdict is :wrong(_, [])
    :traced(faults) =>
      not faults.is_empty() and faults == verdict.likeliest().map(slip => slip.fault)
  }

  entry.question == question
    and entry.typed == typed
    and is_described
    and after.history.size == min(100, before.history.size + 1)
    and every i in 1..after.history.size { after.history[i] == before.history[i - 1] }
}

// Each slip is counted, each rule that was slipped on loses one dot, and nothing is earned.
pub spec fn blames_just(diagnosis: Diagnosis, before: Record, after: Record) -> Bool {
  are_slips_counted = every fault: Fault {
    after.times_made(fault)
      == before.times_made(fault) + diagnosis.count(slip => slip.fault == fault)
  }

  are_dots_lost = every rule: Rule {
    lost = if any slip in diagnosis { slip.fault.rule == rule } { 1 } else { 0 }
    after.strength(rule) == max(0, before.strength(rule) - lost)
  }

  are_slips_counted and are_dots_lost and after.ladders_climbed == before.ladders_climbed
}

// The rule that a right answer to the question would earn a dot for.
pub spec fn rule_to_reward(session: Session) -> Rule? {
  if session.origin is :rule(rule) and session.is_first_try { return rule }
  if rung_being_asked(session) is some(ladder) and ladder.step == 3 {
    ladder.fault?.rule
  } else {
    none
  }
}

pub spec fn earns_just(rewarded: Rule?, before: Record, after: Record) -> Bool {
  every rule: Rule {
    after.strength(rule) == min(5, before.strength(rule) + if rewarded == rule { 1 } else { 0 })
  }
}

// Ladders

// The front ladder, if the question is the rung that it's waiting at.
pub spec fn rung_being_asked(session: Session) -> Ladder? {
  if session.origin is :rung(ladder) and session.ladders.first() == ladder { ladder } else { none }
}

pub spec fn is_one_rung_higher(front: Ladder, before: [Ladder], after: [Ladder]) -> Bool {
  if front.step == 3 { return after == before[1..] }
  after.first() is some(higher)
    and higher.step == front.step + 1
    and higher.rungs() == front.rungs()
    and higher.fault == front.fault
    and higher.brings_back == front.brings_back
    and after[1..] == before[1..]
}

pub spec fn is_slipped_on(diagnosis: [Slip], piece: Expr) -> Bool {
  any slip in diagnosis { slip.piece == piece }
}

pub spec fn are_slipped_first(diagnosis: [Slip], ladders: [Ladder]) -> Bool {
  every i in 0..ladders.size {
    every j in i..ladders.size {
      if is_slipped_on(diagnosis, ladders[j].piece) { is_slipped_on(diagnosis, ladders[i].piece) }
    }
  }
}

pub spec fn unslipped(diagnosis: [Slip], ladders: [Ladder]) -> [Ladder] {
  ladders.filter(ladder => not is_slipped_on(diagnosis, ladder.piece))
}

// Each piece that was slipped on has a ladder on its bottom rung, in front of all the others, which
// wait as they were.
pub spec fn has_ladders_for(diagnosis: Diagnosis, before: [Ladder], after: [Ladder]) -> Bool {
  (every slip in diagnosis {
    any ladder in after { ladder.piece == slip.piece }
  })
    and (every ladder in after {
      if is_slipped_on(diagnosis, ladder.piece) { ladder.step == 0 }
    })
    and are_slipped_first(diagnosis, after)
    and unslipped(diagnosis, after) == unslipped(diagnosis, before)
}

// A ladder's fault decides which rule gets a dot when it's finished.
pub spec fn drills_its_faults(diagnosis: Diagnosis, ladders: [Ladder]) -> Bool {
  every ladder in ladders {
    if is_slipped_on(diagnosis, ladder.piece) {
      any slip in diagnosis { slip.piece == ladder.piece and slip.fault == ladder.fault }
    }
  }
}

// The found piece's ladder is in front, on its bottom rung, with the fault of any that it had. The
// others wait as they were.
pub spec fn drills_found(piece: Expr, before: [Ladder], after: [Ladder]) -> Bool {
  after.first() is some(front)
    and front.piece == piece
    and front.step == 0
    and front.fault == before.first_where(ladder => ladder.piece == piece)?.fault
    and after[1..] == before.filter(ladder => ladder.piece != piece)
}

// The questions that come back

// The question that a wrong answer or a found piece counts as missing: the whole one, and no rung.
pub spec fn question_missed(session: Session) -> Expr? {
  search = session.search() else {
    return if session.origin is :rung(_) { none } else { session.question }
  }

  is_rung = match search.is_of_rung {
    some(was_rung) => was_rung
    none => session.ladders.first() is some(front) and front.rungs()[front.step] == search.whole
  }

  if is_rung { none } else { search.whole }
}

pub spec fn awaited(piece: Expr, ladders: [Ladder]) -> [Expr] {
  if ladders.first_where(it => it.piece == piece) is some(ladder) { ladder.brings_back } else { [] }
}

// The ladder brings back what its piece's last one did, and then the question that was just missed,
// unless that's among them or is the piece itself.
pub spec fn is_started_by(missed: Expr?, before: [Ladder], ladder: Ladder) -> Bool {
  had = awaited(ladder.piece, before)
  if missed is some(question) and question != ladder.piece and not had.has(question) {
    ladder.brings_back == had + [question]
  } else {
    ladder.brings_back == had
  }
}

pub spec fn are_started_by(
  missed: Expr?,
  diagnosis: Diagnosis,
  before: [Ladder],
  after: [Ladder],
) -> Bool {
  every ladder in after {
    if is_slipped_on(diagnosis, ladder.piece) { is_started_by(missed, before, ladder) }
  }
}

// Any other question that a ladder brings back was already its piece's.
pub spec fn gain_only(missed: Expr?, before: [Ladder], after: [Ladder]) -> Bool {
  every ladder in after {
    every question in ladder.brings_back {
      missed == question or any earlier in before {
        earlier.piece == ladder.piece and earlier.brings_back.has(question)
      }
    }
  }
}

// Each question joins the end of those that are due, unless it's there already.
pub spec fn after_falling_due(questions: [Expr], due: [Expr]) -> [Expr] {
  last = questions.last() else return due
  earlier = after_falling_due(questions[..questions.size - 1], due)
  if earlier.has(last) { earlier } else { earlier + [last] }
}

// The question has come back, and the move marks an answer to it, skips it or shows its solution.
pub spec fn settles(move: Move, before: Session) -> Bool {
  before.origin is :missed
    and (verdict_on(move, before) is not none
      or move is :next | :leave_ladder
      or (move is :show_solution and before.stage is :asking))
}

// Searches

// The wrong answer with no diagnosis that a move takes apart, if it does.
pub spec fn answer_taken_apart(move: Move, before: Session) -> Text? {
  if move is :take_apart
      and before.search() is none
      and before.stage is :answered(typed)
      and mark(before.question, typed) returns marked
      and marked.verdict is :wrong(_, []) {
    typed
  } else {
    none
  }
}

// What a move says of the step that's open, if it says anything.
pub spec fn reply_in(move: Move, before: Session) -> Reply? {
  if before.search() is none or before.stage is not :asking { return none }
  if move is :dont_know { return :unknown }
  :answer(typed) = move else return none
  match verdict_on(move, before) {
    none => none
    some(:right) => :right(typed)
    some(:wrong(_, [])) => :wrong(typed)
    some(:wrong(_, _)) => :diagnosed
  }
}

// A step that's open is the one that its search is waiting for.
pub spec fn is_in_step(session: Session) -> Bool {
  if session.origin is :step(search, place) and session.stage is :asking {
    search.progress is :next(part) and part.place == place and part.expr == session.question
  } else {
    true
  }
}

pub spec fn finds(move: Move, before: Session, after: Session) -> Bool {
  after.search()?.progress is some(:found)
    and (answer_taken_apart(move, before) is not none or reply_in(move, before) is not none)
}

// A search's next part is asked at once, except that a step's verdict waits for `next_part`.
pub spec fn steps_on(move: Move, before: Session, after: Session) -> Bool {
  after.search()?.progress is some(:next(_))
    and (answer_taken_apart(move, before) is not none
      or reply_in(move, before) is some(:unknown)
      or (move is :next_part and before.stage is not :asking))
}

pub spec fn is_solved(search: Search, part: Expr) -> Bool {
  any solved in search.solved { solved.part == part }
}

// Whether one of the suspect's parts can be asked, and hasn't been got right.
spec fn is_left_to_ask(search: Search, part: Expr) -> Bool {
  is_term_or_factor = search.suspect.expr is :sum(_, _)
    | :difference(_, _)
    | :negation(_)
    | :product(_, _)
    | :quotient(_, _)
  part != :x
    and not is_solved(search, part)
    and can_be_marked(part)
    and (part.varies() or (is_term_or_factor and holds_function_or_power(part)))
}

// The next step is the suspect's first part that's left to ask. It's found just when there's none.
pub spec fn asks_first_part_left(search: Search) -> Bool {
  parts = search.suspect.expr.operands()
  match search.progress {
    :next(step) => any i in 0..parts.size {
      step.expr == parts[i]
        and step.place == search.suspect.place + [i]
        and is_left_to_ask(search, parts[i])
        and every earlier in 0..i { not is_left_to_ask(search, parts[earlier]) }
    }
    :found => every part in parts { not is_left_to_ask(search, part) }
    :diagnosed => false
  }
}

pub spec fn starts_from(question: Expr, mistake: Str, search: Search) -> Bool {
  search.whole == question
    and search.suspect.place.is_empty()
    and search.suspect.expr == question
    and search.mistake == mistake
    and search.solved.is_empty()
    and asks_first_part_left(search)
}

// A part is only listed as right if it was, and only becomes the suspect if it wasn't.
pub spec fn follows(before: Search, reply: Reply, after: Search) -> Bool {
  :next(step) = before.progress else return false
  is_suspected = after.suspect == step and after.solved == before.solved
  after.whole == before.whole and after.is_of_rung == before.is_of_rung and match reply {
    :right(typed) => after.suspect == before.suspect
      and after.mistake == before.mistake
      and after.solved == before.solved + [Solved { part: step.expr, typed }]
      and asks_first_part_left(after)
    :wrong(typed) => is_suspected and after.mistake == typed and asks_first_part_left(after)
    :unknown => is_suspected and after.mistake is none and asks_first_part_left(after)
    :diagnosed => after.progress is :diagnosed
  }
}

// It's over, or has a smaller suspect, or the same one with fewer parts that aren't yet right.
pub spec fn is_nearer_the_end(before: Search, after: Search) -> Bool {
  parts = before.suspect.expr.operands()
  after.progress is not :next(_)
    or after.suspect.expr.size() < before.suspect.expr.size()
    or (after.suspect == before.suspect
      and parts.count(part => is_solved(after, part))
        > parts.count(part => is_solved(before, part)))
}
