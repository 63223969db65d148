// Starting and climbing a session's ladders.
part of session

// Puts a piece's ladder in front, in place of any that it had, whose questions it takes over.
fn with_in_front(ladder: Ladder, missed: Expr?, waiting: [Ladder]) -> List<Ladder> {
  front = ladder.started_by(missed, ladder_of(ladder.piece, waiting))
  [front] + waiting.filter(other => other.piece != ladder.piece)
}

fn ladder_of(piece: Expr, waiting: [Ladder]) -> read Ladder? {
  waiting.first_where(ladder => ladder.piece == piece)
}

// Each piece that was slipped on gets a ladder in front of the others, with the first slip's first.
fn with_ladders_for(
  edit rng: Rng,
  diagnosis: Diagnosis,
  missed: Expr?,
  waiting: [Ladder],
) -> List<Ladder> {
  claim if diagnosis.first() is some(slip) {
    result.first() is some(ladder) and ladder.piece == slip.piece and ladder.step == 0
  }

  claim has_ladders_for(diagnosis, waiting, result)
  claim drills_its_faults(diagnosis, result)
  claim are_started_by(missed, diagnosis, waiting, result)
  claim gain_only(missed, waiting, result)
  claim every piece: Expr {
    is_slipped_on(diagnosis, piece) or awaited(piece, result) == awaited(piece, waiting)
  }

  [slip, ..] = diagnosis else return waiting.list()
  later = with_ladders_for(edit rng, diagnosis[1..].list(), missed, waiting)
  spec others = later.filter(ladder => ladder.piece != slip.piece)
  ladders = with_in_front(Ladder(edit rng, slip), missed, later)
  proof unslipped_in_turn(diagnosis, later)
  proof unslipped_in_turn(diagnosis, waiting)
  proof stay_first(diagnosis, later)
  prove every other in diagnosis {
    any ladder in ladders { ladder.piece == other.piece }
  }

  prove every ladder in ladders {
    if is_slipped_on(diagnosis, ladder.piece) { ladder.step == 0 }
  }

  prove is_started_by(missed, waiting, ladders[0])
  prove are_slipped_first(diagnosis, ladders)
  prove unslipped(diagnosis, ladders) == unslipped(diagnosis, others)
  ladders
}

proof fn unslipped_in_turn(diagnosis: [Slip], ladders: [Ladder]) {
  require diagnosis.size > 0
  claim unslipped(diagnosis, ladders)
    == unslipped(diagnosis[1..], ladders).filter(ladder => ladder.piece != diagnosis[0].piece)
  claim unslipped(diagnosis, ladders)
    == unslipped(diagnosis, ladders.filter(ladder => ladder.piece != diagnosis[0].piece))
}

proof fn stay_first(diagnosis: [Slip], ladders: [Ladder]) {
  require diagnosis.size > 0 and are_slipped_first(diagnosis[1..], ladders)
  claim are_slipped_first(diagnosis, ladders.filter(ladder => ladder.piece != diagnosis[0].piece))
}

// If the question is the rung that the front ladder is waiting at, this climbs it. So a rung that's
// tried again after it was climbed isn't climbed twice.
fn Session.climb(edit self) {
  claim gain_only(none, old @ladders, @ladders)
  claim if old @origin is :rung(_) { earns_just(rule_to_reward(old self), old @record, @record) }
  claim if rung_being_asked(old self) is some(ladder) {
    is_one_rung_higher(ladder, old @ladders, @ladders)
  } else {
    identical(self, old self)
  }

  :rung(ladder) = @origin else return
  if @ladders.first() != ladder { return }
  if ladder.climbed() is some(higher) { @ladders[0] = higher } else { @finish_front_ladder(ladder) }
}

// It leaves the waiting ladders and goes in the record, and its questions fall due.
fn Session.finish_front_ladder(edit self, front: Ladder) {
  claim @ladders == (old @ladders)[1..]
  claim earns_just(front.fault?.rule, old @record, @record)
  claim @record.ladders_climbed == old @record.ladders_climbed + 1
  claim @due == after_falling_due(front.brings_back, old @due)
  claim every question in @due { (old @due).has(question) or front.brings_back.has(question) }

  _ = @ladders.remove(0)
  @record.finish_ladder(front.fault)
  @due = with_each_due(front.brings_back, @due)
}
