import ../../math/derivative { derivative }
import ../../math/parse { parse }
import ../examples { inner_forgotten }

// What each ladder would bring back.
fn Session.awaited(self) -> List<List<Text>> {
  @ladders.map(ladder => ladder.brings_back.map(question => written(question)))
}

test "a ladder is for the question that started it, unless that's its whole piece" {
  var session = Session()
  session.make(:answer("2x cos(3x)"))
  expect session.pieces() == ["sin(3x)", "x^2 sin(3x)"]
  expect session.awaited() == [["x^2 sin(3x)"], []]
}

test "a ladder that a search starts is for the whole question, and not the step" {
  var session = Session()
  session.take_apart("x^2 ln(5)", "2x/5")
  session.step("x^2", "2x")
  session.step("ln(5)", "1/5")
  session.take_apart("x sec(x)", "sec(x) + x sec^2(x)")
  session.make(each(Move.answer("sec^2(x)"), Move.dont_know))
  session.take_apart("csc(x)", "100")
  expect session.pieces() == ["csc(x)", "sec(x)", "ln(5)"]
  expect session.awaited() == [[], ["x sec(x)"], ["x^2 ln(5)"]]
}

test "a restarted ladder keeps its question, and adds each other that restarts it, once" {
  var session = on_second_rung().0
  session.miss("x sin(3x)", "sin(3x) + x cos(3x)")
  session.miss("sin(3x)", "cos(3x)")
  session.take_apart("sin(3x)/x", "100")
  session.make(:dont_know)
  session.step("3x", "3")
  session.miss("x^2 sin(3x)", inner_forgotten)
  expect session.pieces() == ["sin(3x)"]
  expect session.awaited() == [["x^2 sin(3x)", "x sin(3x)", "sin(3x)/x"]]
}

test "a missed rung isn't brought back, even if it's taken apart" {
  (start, term) = on_second_rung()
  var slipped = copy start
  slipped.make(:answer("cos(3x) + {written(derivative(term))}"))
  expect slipped.awaited() == [["x^2 sin(3x)"]]

  var session = start
  session.make(:answer("100"))
  session.make(:take_apart)
  session.make(:dont_know)
  session.make(each(Move.answer("1"), Move.dont_know))
  expect session.pieces() == ["3x", "sin(3x)"] and session.awaited() == [[], ["x^2 sin(3x)"]]
}

test "an expression of one's own is brought back, though a ladder is waiting at just that rung" {
  var session = Session()
  session.make(:answer(inner_forgotten))
  session.take_apart("sin(3x)", "100")
  session.make(:dont_know)
  expect session.pieces() == ["3x", "sin(3x)"]
  expect session.awaited() == [["sin(3x)"], ["x^2 sin(3x)"]]
}

// What going on brings back, each skipped in its turn, before there's a new question.
fn Session.skip_missed(edit self) -> List<Text> {
  var questions = List<Text>()
  loop {
    @make(:next)
    if @origin is :rule(_) { return questions }
    expect @origin is :missed
    questions.push(written(@question))
  }
}

test "a question with two ladders comes back once, after both, if either was finished" {
  var session = Session()
  session.miss("sin(3x) + e^(2x)", "cos(3x) + e^(2x)")
  expect session.ladders.size == 2
  (is_first_finished, is_second_finished) = (each(true, false), each(true, false))
  for is_finished in [is_first_finished, is_second_finished] {
    if session.stage is not :asking { session.make(:next) }
    expect session.origin is :rung(_)
    if is_finished {
      session.answer_rightly()
      session.finish_ladder(rungs_left: 3)
    } else {
      session.make(:leave_ladder)
    }
  }

  if is_second_finished { session.make(:next) }
  expect (session.origin is :missed) == (is_first_finished or is_second_finished)
  expect session.skip_missed() == []
}

// Both x² sin(3x) and x e^(2x) are due, and the first has come back.
fn with_two_due() -> Session {
  var session = Session()
  session.make(:answer(inner_forgotten))
  session.finish_ladder()
  session.miss("x e^(2x)", "e^(2x) + x e^(2x)")
  session.finish_ladder()
  session.make(:next)
  session
}

test "a question that's missed again while it's put off keeps its one place" {
  var session = with_two_due()
  session.miss("x^2 sin(3x)", inner_forgotten)
  session.finish_ladder()
  expect session.skip_missed() == ["x^2 sin(3x)", "x e^(2x)"]
}

test "a question that's missed when it comes back goes behind the others, even if it's taken apart" {
  var session = with_two_due()
  if each(true, false) {
    session.make(:answer(inner_forgotten))
  } else {
    for move in [Move.answer("100"), Move.take_apart, Move.dont_know] { session.make(move) }
  }

  session.finish_ladder()
  expect session.skip_missed() == ["x e^(2x)", "x^2 sin(3x)"]
}

test "a marked answer ends a question's being due, and what follows costs no other its turn" {
  var session = with_two_due()
  session.make(:answer("100"))
  session.make(each(Move.try_again, Move.take_apart, Move.choose(none), Move.ask_own(:x)))
  expect session.skip_missed() == ["x e^(2x)"]
}

// These share pieces, so that ladders are often restarted.
table Own | text: Str {
  piece   | "sin(3x)"
  product | "x sin(3x)"
  sum     | "sin(3x) + e^(2x)"
  other   | "x e^(2x)"
}

type Turn =
  | miss(Own, slip: u8)
  | search(Own)
  | climb
  | right
  | slip(u8)
  | take_apart
  | give_up_on_next
  | dont_know
  | show
  | go_on
  | leave
  | choose(Rule?)

type Turns = List<Turn> where it.size <= 20

// README.md's rules for what comes back, kept apart from the ladders, as a plain list of misses.
data Miss { piece: Expr, question: Expr }

data Model {
  misses: List<Miss> = [],
  due: List<Expr> = [],
  // The question on the screen, or the one being taken apart, unless that's a rung.
  whole: Expr? = opener,
  is_back: Bool = false,
}

// Makes the move in both. The model is only told which ladders start and end.
fn Model.make(edit self, edit session: Session, move: Move) {
  before = copy session
  session.make(move) catch _ { return }
  is_marked = session.record.answered > before.record.answered
  if @is_back and (is_marked or move is :next | :show_solution) {
    _ = @due.remove(0)
    @is_back = false
  }

  var pieces = List<Expr>()
  if is_marked {
    pieces = session.marked()?.verdict.likeliest().map(slip => slip.piece) else []
  }

  if session.found() is not none and before.found() is none {
    pieces.push(session.ladders[0].piece)
  }

  for piece in pieces {
    if @whole is some(question) and question != piece { @misses.push(Miss { piece, question }) }
  }

  is_finished = session.record.ladders_climbed > before.record.ladders_climbed
  if before.origin is :rung(ladder) and (is_finished or move is :leave_ladder) {
    for miss in @misses {
      if is_finished and miss.piece == ladder.piece and not @due.has(miss.question) {
        @due.push(miss.question)
      }
    }

    @misses.retain(miss => miss.piece != ladder.piece)
  }

  if move is :next | :leave_ladder | :choose(_) | :ask_own(_) {
    is_going_on = move is :next | :leave_ladder
    is_rung = is_going_on and not session.ladders.is_empty()
    @is_back = is_going_on and not is_rung and not @due.is_empty()
    @whole = if is_rung { none } else { session.question }
    expect (session.origin is :missed) == @is_back and (session.origin is :rung(_)) == is_rung
    expect not @is_back or session.question == @due[0]
  }

  expect session.due == @due
}

// Finishes the front ladder, if there is one.
fn Model.climb(edit self, edit session: Session) {
  step = session.ladders.first()?.step else return
  for _ in step..4 {
    @make(edit session, :next)
    @make(edit session, rightly(session.question))
  }
}

fn rightly(question: Expr) -> Move { :answer(written(derivative(question))) }

fn slipping(question: Expr, pick: u8) -> Move {
  slips = diagnosis.possible_slips(question)
  if slips.is_empty() { return :answer("100") }
  slip = slips[pick % slips.size]
  :answer(written(diagnosis.replay(question, [slip]) else panic("it's a possible slip")))
}

test "what comes back follows a plain model, and is saved whole" (turns: Turns) {
  set_time_limit(120s)
  var session = Session(), model = Model {}
  for turn in turns {
    moves: List<Move> = match turn {
      :miss(own, pick) => [:ask_own(parse(own.text)), slipping(parse(own.text), pick)]
      :search(own) => [:ask_own(parse(own.text)), :answer("100"), :take_apart]
      :climb => []
      :right => [rightly(session.question), :next_part]
      :slip(pick) => [slipping(session.question, pick)]
      :take_apart => [:answer("100"), :take_apart]
      :give_up_on_next => [:next, :answer("100"), :take_apart, :dont_know, :dont_know]
      :dont_know => [:dont_know]
      :show => [:show_solution]
      :go_on => [:next]
      :leave => if session.origin is :rung(_) { [:leave_ladder] } else { [] }
      :choose(rule) => [:choose(rule)]
    }

    for move in moves { model.make(edit session, move) }
    if turn is :climb { model.climb(edit session) }
    expect json.decode<Session>(json.encode_deep(session)) == session
  }

  // Whatever is still waiting has to come back in the end.
  while not session.ladders.is_empty() { model.climb(edit session) }
  while not model.due.is_empty() { model.make(edit session, :next) }
}
