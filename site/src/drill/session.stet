// Everything that's kept between visits, and the moves that change it.
import json { Json }
import random { Rng }
import ../math/expr { Expr, Place }
import ../math/notation { written }
import ./diagnosis { Diagnosis }
import ./faults { Fault }
import ./ladder { Ladder }
import ./marking { Marked, Unmarked, Verdict, mark, reading }
import ./promises {
  gain_only, after_falling_due, are_started_by, is_started_by, are_slipped_first, blames_just,
  drills_found, drills_its_faults, earns_just, follows, has_ladders_for, is_counted, is_listed,
  is_nearer_the_end, is_one_rung_higher, is_slipped_on, is_solved, starts_from, stay_first,
  unslipped, unslipped_in_turn,
}
import ./questions { generate }
import ./record { Record, full_strength }
import ./rules { Rule }
import ./search { Reply, Search }

// Why a question is being asked. A rung has its ladder as it stood then. A step has its search as
// it stands now, and its own place in the question that's being taken apart.
pub type Origin = rule(Rule) | rung(Ladder) | own | step(Search, Place) | missed

// `shown` is for a question that was closed without an answer.
pub type Stage = asking | answered(typed: Text) | shown

pub type Move =
  | answer(Text)
  | show_solution
  | try_again
  // This also stops a search.
  | next
  | leave_ladder
  // With no rule, the questions are a mix.
  | choose(Rule?)
  | ask_own(Expr)
  | take_apart
  | dont_know
  | next_part

// Everyone starts with x² sin(3x), which can go wrong in most of the usual ways.
const opener: Expr = :product(:power(:x, :whole(2)), :call(:sin, :product(:whole(3), :x)))

pub type Session {
  // It's different for each question that's asked.
  pub readonly number: Int = 1,
  pub readonly question: Expr = opener,
  pub readonly origin: Origin = :rule(:product),
  pub readonly stage: Stage = :asking,
  is_first_try: Bool = true,
  // The ladders that aren't finished. The first one has the next question.
  pub readonly ladders: List<Ladder> = [],
  // The missed questions whose ladders are finished, in the order that they fell due. One stays
  // here while it's being asked, so that putting it off can't lose it.
  pub readonly due: List<Expr> = [],
  pub readonly chosen_rule: Rule? = none,
  pub readonly record: Record = Record(),
}
  // A search that's over has no open step.
  claim if @origin is :step(search, _) and @stage is :asking { search.progress is :next(_) }
  // A method that's added later can't go round `play` and its claims.
  claim every method except [play, answer, reward, reply, follow] {
    identical(@record, old @record) and identical(@ladders, old @ladders)
  }
  claim every method except [play, answer, reward, settle, go_on] { identical(@due, old @due) }

pub Session is Json

pub fn Session.new() -> Session {
  claim is_in_step(result)

  Session {}
}

// What tells one question from another. The number alone won't do, since erasing starts it again.
pub fn Session.question_key(self) -> Text { "{@number} {written(@question)}" }

// The verdict is worked out from what was typed, so it needn't be saved.
pub fn Session.marked(self) -> Marked? {
  :answered(typed) = @stage else return none
  mark(@question, typed) catch _ { return none }
}

// The search that the question is a step of. It's kept when it's over, until the next question.
pub fn Session.search(self) -> Search? {
  if @origin is :step(search, _) { search } else { none }
}

// The verdict that a move gets, which is none unless it's a markable answer to an open question.
spec fn verdict_on(move: Move, before: Session) -> Verdict? {
  if move is :answer(typed)
      and before.stage is :asking
      and mark(before.question, typed) returns marked {
    marked.verdict
  } else {
    none
  }
}

// The front ladder, if the question is the rung that it's waiting at.
spec fn rung_being_asked(session: Session) -> Ladder? {
  if session.origin is :rung(ladder) and session.ladders.first() == ladder { ladder } else { none }
}

// The rule that a right answer to the question would earn a dot for.
spec fn rule_to_reward(session: Session) -> Rule? {
  if session.origin is :rule(rule) and session.is_first_try { return rule }
  if rung_being_asked(session) is some(ladder) and ladder.step == 3 {
    ladder.fault?.rule
  } else {
    none
  }
}

// The wrong answer with no diagnosis that a move takes apart, if it does.
spec fn answer_taken_apart(move: Move, before: Session) -> Text? {
  if move is :take_apart
      and before.search() is none
      and before.stage is :answered(typed)
      and mark(before.question, typed) returns marked
      and marked.verdict is :wrong(_, []) {
    typed
  } else {
    none
  }
}

// What a move says of the step that's open, if it says anything.
spec fn reply_in(move: Move, before: Session) -> Reply? {
  if before.search() is none or before.stage is not :asking { return none }
  if move is :dont_know { return :unknown }
  :answer(typed) = move else return none
  match verdict_on(move, before) {
    none => none
    some(:right) => :right(typed)
    some(:wrong(_, [])) => :wrong(typed)
    some(:wrong(_, _)) => :diagnosed
  }
}

// The question that a wrong answer or a found piece counts as missing: the whole one, and no rung.
spec fn question_missed(session: Session) -> Expr? {
  search = session.search() else {
    return if session.origin is :rung(_) { none } else { session.question }
  }

  is_rung = match search.is_of_rung {
    some(was_rung) => was_rung
    none => session.ladders.first() is some(front) and front.rungs()[front.step] == search.whole
  }

  if is_rung { none } else { search.whole }
}

// The question has come back, and the move marks an answer to it, skips it or shows its solution.
spec fn settles(move: Move, before: Session) -> Bool {
  before.origin is :missed
    and (verdict_on(move, before) is not none
      or move is :next | :leave_ladder
      or (move is :show_solution and before.stage is :asking))
}

// A step that's open is the one that its search is waiting for.
spec fn is_in_step(session: Session) -> Bool {
  if session.origin is :step(search, place) and session.stage is :asking {
    search.progress is :next(part) and part.place == place and part.expr == session.question
  } else {
    true
  }
}

spec fn finds(move: Move, before: Session, after: Session) -> Bool {
  after.search()?.progress is some(:found)
    and (answer_taken_apart(move, before) is not none or reply_in(move, before) is not none)
}

// A search's next part is asked at once, except that a step's verdict waits for `next_part`.
spec fn steps_on(move: Move, before: Session, after: Session) -> Bool {
  after.search()?.progress is some(:next(_))
    and (answer_taken_apart(move, before) is not none
      or reply_in(move, before) is some(:unknown)
      or (move is :next_part and before.stage is not :asking))
}

// The page calls only this, so the drill's rules are claimed here and not on its helpers.
pub fn Session.play(edit self, move: Move, seed: Int) fails Unmarked {
  spec verdict = verdict_on(move, old self)
  spec taken_apart = answer_taken_apart(move, old self)
  spec reply = reply_in(move, old self)
  spec is_searching = taken_apart is not none or reply is not none
  spec is_leaving = move is :next | :leave_ladder | :choose(_) | :ask_own(_)

  // Unreadable input changes nothing, and nor does any other answer that isn't marked.
  claim if move is :answer(typed) and reading(typed) is none { identical(self, old self) }
  claim if move is :answer(_) and verdict is none { identical(self, old self) }
  claim if fails { identical(self, old self) }
  claim fails
    == (move is :answer(typed) and old @stage is :asking and mark(old @question, typed) fails)

  // Only an answer to an open question reaches the record, so none is counted twice.
  claim if move is not :answer(_) or old @stage is not :asking { identical(@record, old @record) }

  // The verdict that the page then shows is the one that's recorded, for this question and answer.
  claim if move is :answer(typed) and verdict is some(given) {
    @question == old @question
      and @stage == :answered(typed)
      and @marked() is some(shown)
      and identical(shown.verdict, given)
  }

  claim if verdict is some(given) { is_counted(given, old @record, @record) }
  claim if move is :answer(typed) and verdict is some(given) {
    is_listed(@question, typed, given, old @record, @record)
  }

  // A wrong answer is blamed on just the diagnosis that's highlighted.
  claim if verdict is some(wrong) and wrong is :wrong(_, _) {
    blames_just(wrong.likeliest(), old @record, @record)
  }

  // An answer with no diagnosis blames no rule, and starts no ladder unless it finds a piece.
  claim if verdict is some(:wrong(_, [])) {
    identical(@record.slips, old @record.slips)
      and (finds(move, old self, self) or identical(@ladders, old @ladders))
      and every rule: Rule { @record.strength(rule) == (old @record).strength(rule) }
  }

  // A right answer never costs anything.
  claim if verdict is some(:right) {
    @record.right == old @record.right + 1
      and identical(@record.slips, old @record.slips)
      and every rule: Rule { @record.strength(rule) >= (old @record).strength(rule) }
  }

  // The piece that was diagnosed is the next thing to be asked, and it's asked alone.
  claim if verdict is some(:wrong(_, [[slip, ..], ..])) {
    @ladders.first() is some(ladder) and ladder.rungs()[ladder.step] == slip.piece
  }

  claim if verdict is some(wrong) and wrong is :wrong(_, _) and not finds(move, old self, self) {
    has_ladders_for(wrong.likeliest(), old @ladders, @ladders)
      and drills_its_faults(wrong.likeliest(), @ladders)
  }

  // A right answer to the front ladder's rung climbs just that rung. Any other leaves them all,
  // unless it finds a piece.
  spec answered_rung = if verdict is some(:right) { rung_being_asked(old self) } else { none }
  claim if answered_rung is some(ladder) { is_one_rung_higher(ladder, old @ladders, @ladders) }
  claim if verdict is some(:right) and answered_rung is none and not finds(move, old self, self) {
    identical(@ladders, old @ladders)
  }

  // A dot is earned for a generated question that's right first time, or for a finished ladder.
  claim if verdict is some(:right) { earns_just(rule_to_reward(old self), old @record, @record) }
  claim @record.ladders_climbed
    == old @record.ladders_climbed
      + if answered_rung is some(ladder) and ladder.step == 3 { 1 } else { 0 }

  // No other move touches a ladder, except to leave the one that's being asked or to find a piece.
  claim if move is :leave_ladder and old @origin is :rung(left) {
    @ladders == (old @ladders).filter(ladder => ladder.piece != left.piece)
  } else {
    move is :answer(_) or finds(move, old self, self) or identical(@ladders, old @ladders)
  }

  // Going on always asks the waiting ladder's rung.
  claim if move is :next | :leave_ladder and @ladders.first() is some(ladder) {
    @question == ladder.rungs()[ladder.step] and @origin == :rung(ladder)
  }

  // A ladder that's started or restarted brings back the question that was missed.
  spec missed = question_missed(old self)
  claim if verdict is some(wrong) and wrong is :wrong(_, _) {
    are_started_by(missed, wrong.likeliest(), old @ladders, @ladders)
  }

  claim if finds(move, old self, self) {
    @ladders.first() is some(front) and is_started_by(missed, old @ladders, front)
  }

  // Its questions fall due when it's finished, and each stays so until it's back and dealt with.
  spec finished = if answered_rung is some(top) and top.step == 3 { answered_rung } else { none }
  claim if finished is some(ladder) {
    @due == after_falling_due(ladder.brings_back, old @due)
  } else if settles(move, old self) {
    @due == (old @due).filter(question => question != old @question)
  } else {
    identical(@due, old @due)
  }

  // With no ladder waiting, going on asks the first that's due.
  claim if move is :next | :leave_ladder and @ladders.is_empty() and @due.first() is some(first) {
    @question == first and @origin is :missed
  }

  // No question comes back that wasn't missed, or whose ladder wasn't finished.
  spec is_missing = verdict is some(:wrong(_, _)) or is_searching
  claim gain_only(if is_missing { missed } else { none }, old @ladders, @ladders)
  claim every question in @due {
    (old @due).has(question) or (finished is some(ladder) and ladder.brings_back.has(question))
  }

  // When one comes back, no ladder is left that could bring it back a second time.
  claim if @number != old @number and @origin is :missed {
    (old @due).has(@question) and @ladders.is_empty()
  }

  // No new question is drawn while one is due, unless a rule is chosen.
  claim if @number != old @number and @origin is :rule(_) { @due.is_empty() or move is :choose(_) }

  // A search starts from a wrong answer with no diagnosis, and follows the replies to its steps.
  claim if taken_apart is some(typed) {
    @search() is some(search)
      and starts_from(old @question, typed, search)
      and search.is_of_rung == (old @origin is :rung(_))
  }

  claim if reply is some(given) {
    old @search() is some(before) and @search() is some(after) and follows(before, given, after)
  }

  claim if is_in_step(old self) { is_in_step(self) }
  claim if is_leaving { @search() is none } else { is_searching or @search() == old @search() }
  claim if finds(move, old self, self) and @search() is some(search) {
    drills_found(search.suspect.expr, old @ladders, @ladders)
  }

  // Every search ends, and marks no part twice. A step is never one that was right, and it's
  // smaller than any that was wrong, since each of those became the suspect.
  claim if reply is not none and old @search() is some(before) and @search() is some(after) {
    is_nearer_the_end(before, after)
      and before.progress is :next(step)
      and not is_solved(before, step.expr)
      and step.expr.size() < before.suspect.expr.size()
  }

  // Nothing in a search earns a dot or finishes a ladder.
  claim if old @search() is not none {
    @record.ladders_climbed == old @record.ladders_climbed
      and every rule: Rule { @record.strength(rule) <= (old @record).strength(rule) }
  }

  // A new question is open, and a question that's opened again is no longer on its first try.
  claim if is_leaving or steps_on(move, old self, self) {
    @number == old @number + 1 and @stage is :asking and @is_first_try
  } else {
    @number == old @number
      and @question == old @question
      and (is_searching or @origin == old @origin)
      and @is_first_try
        == (old @is_first_try and not (old @stage is not :asking and @stage is :asking))
  }

  // A step has no second try, and its solution can't be asked for.
  claim if move is :show_solution | :try_again and old @search() is not none {
    identical(self, old self)
  } else {
    (if move is :show_solution { @stage is not :asking })
      and (if move is :try_again { @stage is :asking })
  }

  claim if move is :ask_own(question) { @question == question and @origin is :own }
  claim if move is :choose(some(rule)) { @origin == :rule(rule) }

  var rng = random.new(seed)
  match move {
    :answer(typed) => if @stage is :asking { @answer(edit rng, typed) }
    :show_solution => if @stage is :asking and @origin is not :step(_, _) {
      @stage = :shown
      @settle()
    }
    :try_again => if @stage is not :asking and @origin is not :step(_, _) {
      (@stage, @is_first_try) = (:asking, false)
    }
    :next => @go_on(edit rng)
    :leave_ladder => {
      if @origin is :rung(left) { @ladders.retain(ladder => ladder.piece != left.piece) }
      @go_on(edit rng)
    }
    :ask_own(question) => @ask(question, :own)
    :choose(rule) => {
      @chosen_rule = rule
      @ask_new(edit rng)
    }
    :take_apart => if @origin is not :step(_, _)
        and @stage is :answered(typed)
        and @marked()?.verdict is some(:wrong(_, [])) {
      @follow(edit rng, Search(@question, typed, is_of_rung: @origin is :rung(_)), [])
      @ask_next_part()
    }
    :dont_know => if @stage is :asking and @origin is :step(_, _) {
      @stage = :shown
      @reply(edit rng, :unknown)
      @ask_next_part()
    }
    :next_part => if @stage is not :asking { @ask_next_part() }
  }
}

fn Session.answer(edit self, edit rng: Rng, typed: Str) fails Unmarked {
  claim gain_only(question_missed(old self), old @ladders, @ladders)

  verdict = mark(@question, typed).verdict
  @stage = :answered(typed)
  @settle()
  match verdict {
    :right => {
      @record.add(@question, typed, :right)
      prove rule_to_reward(self) == rule_to_reward(old self)
      @reward()
      prove earns_just(rule_to_reward(old self), old @record, @record)
      prove if @origin is :step(_, _) {
        identical(@ladders, old @ladders) and question_missed(self) == question_missed(old self)
      }

      @reply(edit rng, :right(typed))
    }
    :wrong(_, [diagnosis, ..]) => {
      faults = diagnosis.map(slip => slip.fault)
      prove every fault: Fault {
        faults.count(other => other == fault) == diagnosis.count(slip => slip.fault == fault)
      }

      prove every rule: Rule {
        (any fault in faults { fault.rule == rule })
          == (any slip in diagnosis { slip.fault.rule == rule })
      }

      @record.add(@question, typed, :traced(faults))
      prove blames_just(diagnosis, old @record, @record)
      @ladders = with_ladders_for(edit rng, diagnosis, @to_bring_back(), @ladders)
      prove gain_only(question_missed(old self), old @ladders, @ladders)
      spec started = @ladders
      @reply(edit rng, :diagnosed)
      prove identical(@ladders, started)
    }
    :wrong(_, []) => {
      @record.add(@question, typed, :untraced)
      prove question_missed(self) == question_missed(old self)
      @reply(edit rng, :wrong(typed))
      prove gain_only(question_missed(old self), old @ladders, @ladders)
    }
  }
}

fn Session.reward(edit self) {
  claim earns_just(rule_to_reward(old self), old @record, @record)
  claim gain_only(none, old @ladders, @ladders)

  match @origin {
    :rule(rule) => if @is_first_try { @record.strengthen(rule) }
    :own | :step(_, _) | :missed => {}
    :rung(ladder) => {
      // Trying a rung again after it was climbed mustn't climb it twice.
      if @ladders.first() != ladder { return }
      if ladder.climbed() is some(higher) {
        @ladders[0] = higher
      } else {
        _ = @ladders.remove(0)
        @record.finish_ladder(ladder.fault)
        @due = with_each_due(ladder.brings_back, @due)
      }
    }
  }
}

fn with_each_due(questions: [Expr], due: [Expr]) -> List<Expr> {
  claim result == after_falling_due(questions, due)
  claim every question in result { due.has(question) or questions.has(question) }

  var longer = due.list()
  for question in questions { longer.push_unique(question) }
  longer
}

// If the question is one that has come back, it's no longer due.
fn Session.settle(edit self) {
  if @origin is :missed { @due.retain(question => question != @question) }
}

// If the question is a step, this tells its search what came of it.
fn Session.reply(edit self, edit rng: Rng, reply: Reply) {
  proved require @stage is not :asking
  claim gain_only(question_missed(old self), old @ladders, @ladders)
  claim if reply is :diagnosed or old @origin is not :step(_, _) {
    identical(@ladders, old @ladders)
  }

  :step(search, place) = @origin else return
  @follow(edit rng, search.after(reply), copy place)
}

// A piece's ladder starts the moment that it's found, so that leaving then can't lose it.
fn Session.follow(edit self, edit rng: Rng, take search: Search, take place: Place) {
  proved require @stage is not :asking
  claim gain_only(question_missed(old self), old @ladders, @ladders)

  if search.progress is :found {
    piece = search.suspect.expr
    mistake = if search.mistake is some(typed) { reading(typed) } else { none }
    had: read Ladder? = @ladders.first_where(ladder => ladder.piece == piece)
    front = Ladder.for_found(edit rng, piece, mistake, had).started_by(@to_bring_back(), had)
    @ladders = [front] + @ladders.filter(ladder => ladder.piece != piece)
  }

  @origin = :step(search, place)
}

// The question that a ladder would bring back if it started now. That's never a rung or a step.
fn Session.to_bring_back(self) -> Expr? {
  claim result == question_missed(self)

  match @origin {
    :rung(_) => none
    :step(search, _) => {
      // If an earlier page didn't say, a rung is still in front, since a search moves no ladder.
      is_of_rung = search.is_of_rung
        else (@ladders.first() is some(front) and front.rungs()[front.step] == search.whole)
      if is_of_rung { none } else { search.whole }
    }
    :rule(_) | :own | :missed => @question
  }
}

fn Session.ask_next_part(edit self) {
  if @search() is some(search) and search.progress is :next(part) {
    @ask(part.expr, :step(search, part.place))
  }
}

// Each piece that was slipped on gets a ladder in front of the others, in place of any that it had.
fn with_ladders_for(
  edit rng: Rng,
  diagnosis: Diagnosis,
  missed: Expr?,
  waiting: [Ladder],
) -> List<Ladder> {
  claim if diagnosis.first() is some(slip) {
    result.first() is some(ladder) and ladder.piece == slip.piece and ladder.step == 0
  }

  claim has_ladders_for(diagnosis, waiting, result)
  claim drills_its_faults(diagnosis, result)
  claim are_started_by(missed, diagnosis, waiting, result)
  claim gain_only(missed, waiting, result)

  [slip, ..] = diagnosis else return waiting.list()
  later = with_ladders_for(edit rng, diagnosis[1..].list(), missed, waiting)
  spec others = later.filter(ladder => ladder.piece != slip.piece)
  had: read Ladder? = waiting.first_where(ladder => ladder.piece == slip.piece)
  front = Ladder(edit rng, slip).started_by(missed, had)
  ladders = [front] + later.filter(ladder => ladder.piece != slip.piece)
  proof unslipped_in_turn(diagnosis, later)
  proof unslipped_in_turn(diagnosis, waiting)
  proof stay_first(diagnosis, later)
  prove every other in diagnosis {
    any ladder in ladders { ladder.piece == other.piece }
  }

  prove every ladder in ladders {
    if is_slipped_on(diagnosis, ladder.piece) { ladder.step == 0 }
  }

  prove are_slipped_first(diagnosis, ladders)
  prove unslipped(diagnosis, ladders) == unslipped(diagnosis, others)
  ladders
}

fn Session.go_on(edit self, edit rng: Rng) {
  @settle()
  if @ladders.first() is some(ladder) {
    @ask(ladder.rungs()[ladder.step], :rung(ladder))
  } else if @due.first() is some(question) {
    @ask(question, :missed)
  } else {
    @ask_new(edit rng)
  }
}

fn Session.ask_new(edit self, edit rng: Rng) {
  rule = @chosen_rule else weak_rule(edit rng, @record)
  level = @record.level(rule)
  var question = generate(edit rng, rule, level)
  while question == @question or question == @search()?.whole {
    question = generate(edit rng, rule, level)
  }

  @ask(question, :rule(rule))
}

// The weaker a rule is, the more often it comes up.
fn weak_rule(edit rng: Rng, record: Record) -> Rule {
  weights = Rule.all.map(rule => F64(1 + full_strength - record.strength(rule)))
  Rule.all[rng.weighted(weights) else panic("every weight is positive")]
}

fn Session.ask(edit self, take question: Expr, take origin: Origin) {
  proved require if origin is :step(search, _) { search.progress is :next(_) }

  @number += 1
  (@question, @origin) = (question, origin)
  (@stage, @is_first_try) = (:asking, true)
}
