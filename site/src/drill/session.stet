// Everything that's kept between visits, and the moves that change it. The page makes each move
// through `Session.play`, which is in session/play.stet with its claims.
import json { Json }
import random { Rng }
import ../math/expr { Expr, Place }
import ../math/notation { written }
import ../math/parse { reading }
import ./diagnosis { Diagnosis, Slip }
import ./faults { Fault }
import ./ladder { Ladder }
import ./marking { Marked, Unmarked, Verdict, mark }
import ./promises {
  after_falling_due, answer_taken_apart, are_slipped_first, are_started_by, awaited, blames_just,
  drills_found, drills_its_faults, earns_just, finds, follows, gain_only, has_ladders_for,
  is_counted, is_in_step, is_listed, is_nearer_the_end, is_one_rung_higher, is_slipped_on,
  is_solved, is_started_by, question_missed, reply_in, rule_to_reward, rung_being_asked, settles,
  starts_from, steps_on, unslipped, verdict_on,
}
import ./questions { generate }
import ./record { Record, full_strength }
import ./rules { Rule }
import ./search { Reply, Search }

part session/play, session/ladders, session/due, session/apart

// Why a question is being asked. A rung has its ladder as it stood then. A step has its search as
// it stands now, and its own place in the question that's being taken apart.
pub type Origin = rule(Rule) | rung(Ladder) | own | step(Search, Place) | missed

// `shown` is for a question that was closed without an answer.
pub type Stage = asking | answered(typed: Text) | shown

pub type Move =
  | answer(Text)
  | show_solution
  | try_again
  // This also stops a search.
  | next
  | leave_ladder
  // With no rule, the questions are a mix.
  | choose(Rule?)
  | ask_own(Expr)
  | take_apart
  | dont_know
  | next_part

// Everyone starts with x² sin(3x), which can go wrong in most of the usual ways.
const opener: Expr = :product(:power(:x, :whole(2)), :call(:sin, :product(:whole(3), :x)))

pub type Session {
  // It's different for each question that's asked.
  pub readonly number: Int = 1,
  pub readonly question: Expr = opener,
  pub readonly origin: Origin = :rule(:product),
  pub readonly stage: Stage = :asking,
  pub readonly is_first_try: Bool = true,
  // The ladders that aren't finished. The first one has the next question.
  pub readonly ladders: List<Ladder> = [],
  // The missed questions whose ladders are finished, in the order that they fell due. One stays
  // here while it's being asked, so that putting it off can't lose it.
  pub readonly due: List<Expr> = [],
  pub readonly chosen_rule: Rule? = none,
  pub readonly record: Record = Record(),
}
  // A search that's over has no open step.
  claim if @origin is :step(search, _) and @stage is :asking { search.progress is :next(_) }
  // A method that's added later can't go round `play` and its claims.
  claim every method except [play, carry_out, answer, climb, finish_front_ladder, reply, follow] {
    identical(@record, old @record) and identical(@ladders, old @ladders)
  }
  claim every method except [play, carry_out, answer, climb, finish_front_ladder, settle, go_on] {
    identical(@due, old @due)
  }

pub Session is Json

pub fn Session.new() -> Session {
  claim is_in_step(result)

  Session {}
}

// What tells one question from another. The number alone won't do, since erasing starts it again.
pub fn Session.question_key(self) -> Text { "{@number} {written(@question)}" }

// The verdict is worked out from what was typed, so it needn't be saved.
pub fn Session.marked(self) -> Marked? {
  :answered(typed) = @stage else return none
  mark(@question, typed) catch _ { return none }
}

// The search that the question is a step of. It's kept when it's over, until the next question.
pub fn Session.search(self) -> Search? {
  if @origin is :step(search, _) { search } else { none }
}

fn Session.carry_out(edit self, edit rng: Rng, move: Move) fails Unmarked {
  match move {
    :answer(typed) => if @stage is :asking { @answer(edit rng, typed) }
    :show_solution => if @stage is :asking and @origin is not :step(_, _) {
      @stage = :shown
      @settle()
    }
    :try_again => if @stage is not :asking and @origin is not :step(_, _) {
      (@stage, @is_first_try) = (:asking, false)
    }
    :next => @go_on(edit rng)
    :leave_ladder => {
      if @origin is :rung(left) { @ladders.retain(ladder => ladder.piece != left.piece) }
      @go_on(edit rng)
    }
    :ask_own(question) => @ask(question, :own)
    :choose(rule) => {
      @chosen_rule = rule
      @ask_new(edit rng)
    }
    :take_apart => if @origin is not :step(_, _)
        and @stage is :answered(typed)
        and @marked()?.verdict is some(:wrong(_, [])) {
      @follow(edit rng, Search(@question, typed, is_of_rung: @origin is :rung(_)), [])
      @ask_next_part()
    }
    :dont_know => if @stage is :asking and @origin is :step(_, _) {
      @stage = :shown
      @reply(edit rng, :unknown)
      @ask_next_part()
    }
    :next_part => if @stage is not :asking { @ask_next_part() }
  }
}

fn Session.answer(edit self, edit rng: Rng, typed: Str) fails Unmarked {
  claim gain_only(question_missed(old self), old @ladders, @ladders)

  verdict = mark(@question, typed).verdict
  @stage = :answered(typed)
  @settle()
  match verdict {
    :right => {
      @record.add(@question, typed, :right)
      prove rule_to_reward(self) == rule_to_reward(old self)
      if @origin is :rule(rule) and @is_first_try { @record.strengthen(rule) }
      @climb()
      prove earns_just(rule_to_reward(old self), old @record, @record)
      prove if @origin is :step(_, _) {
        identical(@ladders, old @ladders) and question_missed(self) == question_missed(old self)
      }

      @reply(edit rng, :right(typed))
    }
    :wrong(_, [diagnosis, ..]) => {
      faults = diagnosis.map(slip => slip.fault)
      prove every fault: Fault {
        faults.count(other => other == fault) == diagnosis.count(slip => slip.fault == fault)
      }

      prove every rule: Rule {
        (any fault in faults { fault.rule == rule })
          == (any slip in diagnosis { slip.fault.rule == rule })
      }

      @record.add(@question, typed, :traced(faults))
      prove blames_just(diagnosis, old @record, @record)
      @ladders = with_ladders_for(edit rng, diagnosis, @to_bring_back(), @ladders)
      prove gain_only(question_missed(old self), old @ladders, @ladders)
      spec started = @ladders
      @reply(edit rng, :diagnosed)
      prove identical(@ladders, started)
    }
    :wrong(_, []) => {
      @record.add(@question, typed, :untraced)
      prove question_missed(self) == question_missed(old self)
      @reply(edit rng, :wrong(typed))
      prove gain_only(question_missed(old self), old @ladders, @ladders)
    }
  }
}

fn Session.go_on(edit self, edit rng: Rng) {
  @settle()
  if @ladders.first() is some(ladder) {
    @ask(ladder.rungs()[ladder.step], :rung(ladder))
  } else if @due.first() is some(question) {
    @ask(question, :missed)
  } else {
    @ask_new(edit rng)
  }
}

fn Session.ask_new(edit self, edit rng: Rng) {
  rule = @chosen_rule else weak_rule(edit rng, @record)
  level = @record.level(rule)
  var question = generate(edit rng, rule, level)
  while question == @question or question == @search()?.whole {
    question = generate(edit rng, rule, level)
  }

  @ask(question, :rule(rule))
}

// The weaker a rule is, the more often it comes up.
fn weak_rule(edit rng: Rng, record: Record) -> Rule {
  weights = Rule.all.map(rule => F64(1 + full_strength - record.strength(rule)))
  Rule.all[rng.weighted(weights) else panic("every weight is positive")]
}

fn Session.ask(edit self, take question: Expr, take origin: Origin) {
  proved require if origin is :step(search, _) { search.progress is :next(_) }

  @number += 1
  (@question, @origin) = (question, origin)
  (@stage, @is_first_try) = (:asking, true)
}
