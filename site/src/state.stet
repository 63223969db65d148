// The page's state, and the one way to change the session.
import json
import storage
import ./drill/diagnosis { Diagnosis }
import ./drill/marking { Unmarked }
import ./drill/session { Move, Session }

live saved = storage.slot("derivatives", Session(), to_text: encoded)

fn encoded(session: Session) -> Text {
  json.encode_deep(session) catch _ { panic("no question is ever that deep") }
}

pub live session = @saved.value

// The session then starts afresh. The next save moves the old text to "derivatives.unread".
pub live is_unreadable = @saved.is_unreadable

pub live marked = @session.marked()

// The slips to highlight.
pub live diagnosis: Diagnosis = @marked?.verdict.likeliest() else []

// Returns why, if the move was an answer that couldn't be marked. Then nothing is saved.
pub fn play(move: Move) -> ignorable Unmarked? {
  (seed, on_screen) = (Random.below(1 << 48), @session.question_key())
  @saved.change(newest => {
    // If another tab has just gone on to a new question, this move wasn't meant for that one.
    if newest.question_key() == on_screen { newest.play(move, seed) }
  }) catch reason {
    return reason
  }

  none
}

pub fn erase() { @saved.set(Session()) }
