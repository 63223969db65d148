// The page's state, and the one way to change the session.
import ./drill/diagnosis { Diagnosis }
import ./drill/marking { Unmarked, mark }
import ./drill/session { Move, Session }

pub var session = Session()

// The verdict is worked out from what was typed, so it needn't be kept.
pub live marked = if @session.stage is :answered(typed) {
  some(mark(@session.question, typed)) catch _ { none }
} else {
  none
}

// The likeliest explanation of the answer, which is empty if there's none.
pub live diagnosis: Diagnosis = match @marked?.verdict {
  some(:wrong(_, [likeliest, ..])) => likeliest
  else => []
}

// Returns why, if the move was an answer that couldn't be marked.
pub fn play(move: Move) -> ignorable Unmarked? {
  @session.play(move, Random.below(1 << 48)) catch reason { return reason }
  none
}
