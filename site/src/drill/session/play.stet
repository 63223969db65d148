// The one way to change a session, with all that's proved of it. promises.stet defines the claims'
// words.
part of session

// The page calls only this, so the drill's rules are claimed here and not on its helpers.
pub fn Session.play(edit self, move: Move, seed: Int) fails Unmarked {
  spec verdict = verdict_on(move, old self)
  spec taken_apart = answer_taken_apart(move, old self)
  spec reply = reply_in(move, old self)
  spec is_searching = taken_apart is not none or reply is not none
  spec is_leaving = move is :next | :leave_ladder | :choose(_) | :ask_own(_)

  // Answers and the record

  // Unreadable input changes nothing, and nor does any other answer that isn't marked.
  claim if move is :answer(typed) and reading(typed) is none { identical(self, old self) }
  claim if move is :answer(_) and verdict is none { identical(self, old self) }
  claim if fails { identical(self, old self) }
  claim fails
    == (move is :answer(typed) and old @stage is :asking and mark(old @question, typed) fails)

  // Only an answer to an open question reaches the record, so none is counted twice.
  claim if move is not :answer(_) or old @stage is not :asking { identical(@record, old @record) }

  // The verdict that the page then shows is the one that's recorded, for this question and answer.
  claim if move is :answer(typed) and verdict is some(given) {
    @question == old @question
      and @stage == :answered(typed)
      and @marked() is some(shown)
      and identical(shown.verdict, given)
  }

  claim if verdict is some(given) { is_counted(given, old @record, @record) }
  claim if move is :answer(typed) and verdict is some(given) {
    is_listed(@question, typed, given, old @record, @record)
  }

  // A wrong answer is blamed on just the diagnosis that's highlighted.
  claim if verdict is some(wrong) and wrong is :wrong(_, _) {
    blames_just(wrong.likeliest(), old @record, @record)
  }

  // An answer with no diagnosis blames no rule, and starts no ladder unless it finds a piece.
  claim if verdict is some(:wrong(_, [])) {
    identical(@record.slips, old @record.slips)
      and (finds(move, old self, self) or identical(@ladders, old @ladders))
      and every rule: Rule { @record.strength(rule) == (old @record).strength(rule) }
  }

  // A right answer never costs anything.
  claim if verdict is some(:right) {
    @record.right == old @record.right + 1
      and identical(@record.slips, old @record.slips)
      and every rule: Rule { @record.strength(rule) >= (old @record).strength(rule) }
  }

  // Ladders

  // The piece that was diagnosed is the next thing to be asked, and it's asked alone.
  claim if verdict is some(:wrong(_, [[slip, ..], ..])) {
    @ladders.first() is some(ladder) and ladder.rungs()[ladder.step] == slip.piece
  }

  claim if verdict is some(wrong) and wrong is :wrong(_, _) and not finds(move, old self, self) {
    has_ladders_for(wrong.likeliest(), old @ladders, @ladders)
      and drills_its_faults(wrong.likeliest(), @ladders)
  }

  // A piece that's found has its ladder in front too.
  claim if finds(move, old self, self) and @search() is some(search) {
    drills_found(search.suspect.expr, old @ladders, @ladders)
  }

  // A right answer to the front ladder's rung climbs just that rung. Any other leaves them all,
  // unless it finds a piece.
  spec answered_rung = if verdict is some(:right) { rung_being_asked(old self) } else { none }
  claim if answered_rung is some(ladder) { is_one_rung_higher(ladder, old @ladders, @ladders) }
  claim if verdict is some(:right) and answered_rung is none and not finds(move, old self, self) {
    identical(@ladders, old @ladders)
  }

  // A dot is earned for a generated question that's right first time, or for a finished ladder.
  claim if verdict is some(:right) { earns_just(rule_to_reward(old self), old @record, @record) }
  claim @record.ladders_climbed
    == old @record.ladders_climbed
      + if answered_rung is some(ladder) and ladder.step == 3 { 1 } else { 0 }

  // No other move touches a ladder, except to leave the one that's being asked or to find a piece.
  claim if move is :leave_ladder and old @origin is :rung(left) {
    @ladders == (old @ladders).filter(ladder => ladder.piece != left.piece)
  } else {
    move is :answer(_) or finds(move, old self, self) or identical(@ladders, old @ladders)
  }

  // Going on always asks the waiting ladder's rung.
  claim if move is :next | :leave_ladder and @ladders.first() is some(ladder) {
    @question == ladder.rungs()[ladder.step] and @origin == :rung(ladder)
  }

  // The questions that come back

  // A ladder that's started or restarted brings back the question that was missed.
  spec missed = question_missed(old self)
  claim if verdict is some(wrong) and wrong is :wrong(_, _) {
    are_started_by(missed, wrong.likeliest(), old @ladders, @ladders)
  }

  claim if finds(move, old self, self) {
    @ladders.first() is some(front) and is_started_by(missed, old @ladders, front)
  }

  // Its questions fall due when it's finished, and each stays so until it's back and dealt with.
  spec finished = if answered_rung is some(top) and top.step == 3 { answered_rung } else { none }
  claim if finished is some(ladder) {
    @due == after_falling_due(ladder.brings_back, old @due)
  } else if settles(move, old self) {
    @due == (old @due).filter(question => question != old @question)
  } else {
    identical(@due, old @due)
  }

  // With no ladder waiting, going on asks the first that's due.
  claim if move is :next | :leave_ladder and @ladders.is_empty() and @due.first() is some(first) {
    @question == first and @origin is :missed
  }

  // No question comes back that wasn't missed, or whose ladder wasn't finished.
  spec is_missing = verdict is some(:wrong(_, _)) or is_searching
  claim gain_only(if is_missing { missed } else { none }, old @ladders, @ladders)
  claim every question in @due {
    (old @due).has(question) or (finished is some(ladder) and ladder.brings_back.has(question))
  }

  // When one comes back, no ladder is left that could bring it back a second time.
  claim if @number != old @number and @origin is :missed {
    (old @due).has(@question) and @ladders.is_empty()
  }

  // No new question is drawn while one is due, unless a rule is chosen.
  claim if @number != old @number and @origin is :rule(_) { @due.is_empty() or move is :choose(_) }

  // Searches

  // A search starts from a wrong answer with no diagnosis, and follows the replies to its steps.
  claim if taken_apart is some(typed) {
    @search() is some(search)
      and starts_from(old @question, typed, search)
      and search.is_of_rung == (old @origin is :rung(_))
  }

  claim if reply is some(given) {
    old @search() is some(before) and @search() is some(after) and follows(before, given, after)
  }

  // The open step is always the search's own, and a search lasts until it's left.
  claim if is_in_step(old self) { is_in_step(self) }
  claim if is_leaving { @search() is none } else { is_searching or @search() == old @search() }

  // Every search ends, and marks no part twice. A step is never one that was right, and it's
  // smaller than any that was wrong, since each of those became the suspect.
  claim if reply is not none and old @search() is some(before) and @search() is some(after) {
    is_nearer_the_end(before, after)
      and before.progress is :next(step)
      and not is_solved(before, step.expr)
      and step.expr.size() < before.suspect.expr.size()
  }

  // Nothing in a search earns a dot or finishes a ladder.
  claim if old @search() is not none {
    @record.ladders_climbed == old @record.ladders_climbed
      and every rule: Rule { @record.strength(rule) <= (old @record).strength(rule) }
  }

  // A step has no second try, and its solution can't be asked for.
  claim if move is :show_solution | :try_again and old @search() is not none {
    identical(self, old self)
  } else {
    (if move is :show_solution { @stage is not :asking })
      and (if move is :try_again { @stage is :asking })
  }

  // The question that's asked

  // A new question is open, and a question that's opened again is no longer on its first try.
  claim if is_leaving or steps_on(move, old self, self) {
    @number == old @number + 1 and @stage is :asking and @is_first_try
  } else {
    @number == old @number
      and @question == old @question
      and (is_searching or @origin == old @origin)
      and @is_first_try
        == (old @is_first_try and not (old @stage is not :asking and @stage is :asking))
  }

  claim if move is :ask_own(question) { @question == question and @origin is :own }
  claim if move is :choose(some(rule)) { @origin == :rule(rule) }

  var rng = random.new(seed)
  @carry_out(edit rng, move)
}
