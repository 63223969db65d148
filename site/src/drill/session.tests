import ../math/compare { compare }
import ../math/derivative { derivative }
import ../math/notation { written }
import ../math/parse { parse }
import ../math/points { domain }
import ../math/tidy { tidy }
import ./examples { inner_forgotten, no_usual_slip }

fn Session.make(edit self, move: Move) { @play(move, @number) }

fn Session.answer_rightly(edit self) { @make(:answer(written(tidy(derivative(@question))))) }

// Answers an expression of one's own, wrongly.
fn Session.miss(edit self, question: Str, typed: Str) {
  @make(:ask_own(parse(question)))
  @make(:answer(typed))
}

// Goes on to each of the front ladder's last few rungs, and answers it rightly.
fn Session.finish_ladder(edit self, rungs_left: Int = 4) {
  for _ in 0..rungs_left {
    @make(:next)
    @answer_rightly()
  }
}

fn Session.pieces(self) -> List<Text> { @ladders.map(ladder => written(ladder.piece)) }

test "a slipped piece is asked alone, then in three larger expressions, and then its question again" {
  var session = Session()
  session.make(:answer(inner_forgotten))
  var asked = List<Expr>()
  for _ in 0..4 {
    session.make(:next)
    asked.push(session.question)
    session.answer_rightly()
  }

  expect written(asked[0]) == "sin(3x)"
  for i in 1..4 {
    expect asked[i].size() > asked[i - 1].size() and asked[i].operands().has(asked[i - 1])
  }

  expect session.record.ladders_climbed == 1 and session.record.strength(:chain) == 1
  session.make(:next)
  expect session.origin is :missed and written(session.question) == "x^2 sin(3x)"
  session.make(:next)
  expect session.origin is :rule(_)
}

test "two slips get a ladder each" {
  var session = Session()
  session.make(:answer("2x cos(3x)"))
  expect session.pieces() == ["sin(3x)", "x^2 sin(3x)"]
  session.make(:next)
  session.make(:leave_ladder)
  expect written(session.question) == "x^2 sin(3x)" and session.ladders.size == 1
}

// The second rung, which is sin(3x) plus a term.
fn on_second_rung() -> (Session, Expr) {
  var session = Session()
  session.make(:answer(inner_forgotten))
  session.make(:next)
  session.answer_rightly()
  session.make(:next)
  :sum(_, term) = session.question else panic("the second rung adds a term")
  (session, copy term)
}

test "slipping on the same piece starts its ladder again" {
  (start, term) = on_second_rung()
  var session = start
  session.make(:answer("cos(3x) + {written(derivative(term))}"))
  expect session.pieces() == ["sin(3x)"] and session.ladders[0].step == 0
}

test "slipping on another piece puts its ladder first, and the old one waits at its rung" {
  (start, term) = on_second_rung()
  var session = start
  slip = diagnosis.possible_slips(session.question).first_where(slip => slip.piece == term)
    else panic("the term can go wrong")
  session.make(
    :answer(written(diagnosis.replay(session.question, [slip]) else panic("it applies")))
  )
  expect session.pieces() == [written(term), "sin(3x)"]
  expect session.ladders.map(ladder => ladder.step) == [0, 1]
}

test "any number of ladders can wait, and each is asked in its turn" {
  var session = Session()
  for n in 2..=7 {
    session.make(:ask_own(parse("sin({n}x)")))
    session.make(:answer("cos({n}x)"))
  }

  session.make(:next)
  for n in reverse 2..=7 {
    expect written(session.question) == "sin({n}x)"
    session.make(:leave_ladder)
  }

  expect session.ladders.is_empty()
}

test "a rung that's shown, or wrong for no known reason, is asked again" {
  var session = on_second_rung().0
  rung = copy session.question
  for move in [Move.show_solution, Move.answer("42")] {
    session.make(move)
    session.make(:next)
    expect session.question == rung
  }
}

test "a rung is only climbed once" {
  var session = on_second_rung().0
  session.answer_rightly()
  session.make(:try_again)
  session.answer_rightly()
  expect session.ladders[0].step == 2
}

test "only a first try strengthens a rule" {
  var first = Session(), second = Session()
  first.answer_rightly()
  second.make(:show_solution)
  second.make(:try_again)
  second.answer_rightly()
  expect first.record.strength(:product) == 1 and second.record.strength(:product) == 0
}

test "choosing a rule asks about it at once, and ladders wait their turn" {
  var session = Session()
  session.make(:answer(inner_forgotten))
  session.make(:choose(:quotient))
  expect session.origin == :rule(:quotient) and session.question is :quotient(_, _)
  session.make(:next)
  expect written(session.question) == "sin(3x)"
  session.make(:leave_ladder)
  expect session.origin == :rule(:quotient)
}

test "questions get harder as a rule gets stronger" {
  var session = Session(), sizes = List<Int>()
  session.make(:choose(:product))
  for _ in 0..6 {
    sizes.push(session.question.size())
    session.answer_rightly()
    session.make(:next)
  }

  // The largest easy product has 6 parts, and the smallest hard one has 10.
  expect sizes[..2].all(size => size <= 6) and sizes[4..].all(size => size >= 10)
}

test "the mix favors weak rules, and never repeats a question at once" {
  var session = Session(), counts = Map<Rule, Int>()
  for _ in 0..5 { session.record.strengthen(:sums) }
  for _ in 0..900 {
    before = copy session.question
    session.make(:next)
    expect session.question != before
    if session.origin is :rule(rule) { counts.get_or_insert(rule, 0) += 1 }
  }

  expect counts.size == Rule.all.size and 3 * counts[:sums] < counts[:chain]
}

test "in the mix, each question is as hard as its own rule's dots say" {
  var session = Session(), sizes = List<Int>()
  for _ in 0..5 { session.record.strengthen(:product) }
  for _ in 0..300 {
    session.make(:next)
    if session.origin == :rule(:product) { sizes.push(session.question.size()) }
  }

  expect not sizes.is_empty() and sizes.all(size => size >= 10)
}

type Act = right | slip(u8) | nonsense | unreadable | move_on | leave | choose(Rule)

test "a learner who slips at random is always diagnosed, counted and saved" (acts: List<Act>) {
  var session = Session(), right = 0, traced = 0, untraced = 0
  for act in acts {
    is_open = session.stage is :asking
    match act {
      :right => {
        session.answer_rightly()
        if is_open { right += 1 }
      }
      :slip(pick) => {
        slips = diagnosis.possible_slips(session.question)
        slip = slips[pick % slips.size]
        answer = diagnosis.replay(session.question, [slip]) else panic("it's a possible slip")

        // A few slips leave too little defined to compare, such as the root of a negative slope.
        if compare(answer, answer, domain(session.question)) != :same { continue }

        // Nor is a slip marked if it happens to be the right answer with its brackets left out.
        session.make(:answer(written(answer))) catch :needs_brackets(_) { continue }
        if is_open { traced += 1 }
      }
      :nonsense => {
        session.make(:answer("1234 + 567x"))
        if is_open { untraced += 1 }
      }
      :unreadable => session.make(:answer("x +")) catch :unreadable(_) {}
      :move_on => session.make(:next)
      :leave => session.make(:leave_ladder)
      :choose(rule) => session.make(:choose(rule))
    }
  }

  record = session.record
  expect (record.right, record.traced, record.answered)
    == (right, traced, right + traced + untraced)
  expect json.decode<Session>(json.encode_deep(session)) == session
}

// Answers one's own expression wrongly, and takes it apart.
fn Session.take_apart(edit self, question: Str, typed: Str) {
  @miss(question, typed)
  @make(:take_apart)
}

// Answers the step, which has to be this part, and goes on to any next one.
fn Session.step(edit self, part: Str, typed: Str) {
  expect @question == parse(part) and @stage is :asking and @origin is :step(_, _)
  @make(:answer(typed))
  @make(:next_part)
}

fn Session.found(self) -> Text? {
  search = try @search()
  if search.progress is :found { written(search.suspect.expr) } else { none }
}

fn Session.totals(self) -> (Int, Int, Int, Int) {
  (@record.answered, @record.right, @record.traced, @record.ladders_climbed)
}

test "a piece that's found is drilled, and its ladder counts as climbed but earns no dot" {
  var session = Session()
  session.make(:answer(no_usual_slip))
  session.make(:take_apart)
  session.step("x^2", "2x")
  session.step("sin(3x)", "6cos(3x)")
  expect session.ladders.is_empty()
  session.step("3x", "3")
  expect session.found() == "sin(3x)" and session.pieces() == ["sin(3x)"]
  expect session.totals() == (4, 2, 0, 0) and session.record.slips.is_empty()
  session.finish_ladder()
  expect session.totals() == (8, 6, 0, 1) and session.ladders.is_empty()
  expect Rule.all.all(rule => session.record.strength(rule) == 0)
}

test "a step that's diagnosed ends the search, and only that answer is blamed" {
  var session = Session()
  session.take_apart("x^2 ln(5)", "2x/5")
  session.step("x^2", "2x")
  session.step("ln(5)", "1/5")
  expect session.search()?.progress == :diagnosed and session.stage == :answered("1/5")
  expect session.pieces() == ["ln(5)"] and session.ladders[0].fault == :constant_as_variable
  expect session.totals() == (3, 1, 1, 0)
  expect session.record.usual_slips() == [(:constant_as_variable, 1)]
  expect session.record.history.map(entry => entry.outcome)
    == [:traced([:constant_as_variable]), :right, :untraced]
}

test "not knowing a part records nothing" {
  var session = Session()
  session.take_apart("sin(x) + x sin(x)", "sin(x) + x cos(x)")
  session.step("sin(x)", "cos(x)")
  before = copy session.record
  session.make(:dont_know)
  expect session.found() == "x sin(x)" and session.record == before and before.answered == 2
}

test "the whole question may be found, even with no step, and its ladder goes in front" {
  var session = Session()
  session.take_apart("x^2 + sin(x) + 7", "2x + sin(x)")
  session.step("x^2 + sin(x)", "2x + cos(x)")
  expect session.found() == "x^2 + sin(x) + 7"
  session.take_apart("sec(x)", "sec^2(x)")
  expect session.found() == "sec(x)" and session.totals() == (3, 1, 0, 0)
  expect session.pieces() == ["sec(x)", "x^2 + sin(x) + 7"]
}

test "a piece's own ladder goes to the front and to its bottom rung, with its fault and its dot" {
  var session = on_second_rung().0
  rungs = session.ladders[0].rungs()
  session.take_apart("sec(x)", "sec^2(x)")
  session.take_apart("sin(3x)", "6cos(3x)")
  session.step("3x", "3")
  expect session.pieces() == ["sin(3x)", "sec(x)"] and session.ladders[0].rungs() == rungs
  expect session.ladders[0].step == 0 and session.ladders[0].fault == :inner_forgotten
  session.finish_ladder()
  expect session.record.strength(:chain) == 1
}

test "a slip on a found piece's ladder gives it a fault, and so a dot to win back" {
  var session = Session()
  session.take_apart("sin(x)", "7")
  session.make(:next)
  session.make(:answer("-cos(x)"))
  expect session.ladders.map(ladder => ladder.fault) == [:sine_sign]
}

test "a right step climbs no rung, even if it's the very rung that a ladder is waiting at" {
  var session = Session()
  session.make(:answer(inner_forgotten))
  waiting = copy session.ladders
  session.take_apart("sin(3x) + x^2", "100")
  session.step("sin(3x)", "3cos(3x)")
  expect session.ladders == waiting
  expect Rule.all.all(rule => session.record.strength(rule) == 0)
}

test "leaving a search, at a step or at its verdict, starts no ladder and loses none" {
  var session = on_second_rung().0
  (rung, waiting) = (copy session.question, copy session.ladders)
  session.make(:answer("100"))
  session.make(:take_apart)
  if each(false, true) { session.make(:answer("6cos(3x)")) }
  move = each(Move.next, Move.leave_ladder, Move.choose(:product), Move.ask_own(:x))
  session.make(move)
  expect session.search() is none and session.ladders == waiting
  expect (session.question == rung) == (move is :next | :leave_ladder)
}

test "only a wrong answer with no diagnosis can be taken apart" {
  var session = Session()
  match each(0..4) {
    0 => {}
    1 => session.make(:show_solution)
    2 => session.answer_rightly()
    else => session.make(:answer(inner_forgotten))
  }

  before = copy session
  for move in [Move.take_apart, Move.dont_know, Move.next_part] { session.make(move) }
  expect session == before
}

test "a step can't be tried again, passed over or taken apart, and its solution isn't shown" {
  var session = Session()
  session.take_apart("sin(3x) x^2", "100")
  asking = copy session
  for move in [Move.show_solution, Move.next_part, Move.take_apart] { session.make(move) }
  expect session == asking
  session.make(:answer("100"))
  answered = copy session
  for move in [Move.try_again, Move.take_apart, Move.dont_know, Move.answer("3cos(3x)")] {
    session.make(move)
  }

  expect session == answered
}

test "stopping never asks the question that was being taken apart" {
  var session = Session()
  session.make(:choose(:trigonometry))
  session.take_apart("2 tan(x)", "100")
  for seed in 0..100 {
    var stopped = copy session
    stopped.play(:next, seed)
    expect stopped.question != parse("2 tan(x)")
  }
}

type Attempt = knows | careless | slips | gives_up

// The parts that README.md says are left to ask, in a generated question, where any can be marked.
fn parts_to_ask(suspect: Expr, right: [Expr]) -> List<Expr> {
  is_arithmetic = suspect is not :call(_, _) | :power(_, _)
  suspect.operands().filter(part => {
    is_in_doubt = is_arithmetic and ["^", "ln", "sqrt"].any(sign => written(part).contains(sign))
    part != :x and not right.has(part) and (part.varies() or is_in_doubt)
  })
}

test "a search of any generated question follows a plain model, and is saved whole at each step" (
  seed: Int,
  rule: Rule,
  attempts: [Attempt; 8],
) {
  set_time_limit(120s)
  var rng = random.new(seed), session = Session()
  var suspect = generate(edit rng, rule, :hard), right = List<Expr>(), marked = List<Expr>()
  session.take_apart(written(suspect), "1234 + 567x")
  suspect = parse(written(suspect))
  for attempt in attempts {
    [part, ..] = parts_to_ask(suspect, right) else break
    expect session.question == part and not marked.has(part) and session.ladders.is_empty()
    session.make(:answer("x +")) catch :unreadable(_) {}
    if attempt is not :gives_up { marked.push(part) }
    match attempt {
      :knows => {
        session.answer_rightly()
        right.push(part)
      }
      :careless | :gives_up => {
        session.make(if attempt is :careless { :answer("1234 + 567x") } else { :dont_know })
        suspect = part
      }
      :slips => {
        slip = diagnosis.possible_slips(part).first() else return
        wrong = diagnosis.replay(part, [slip]) else panic("it's a possible slip")
        session.make(:answer(written(wrong))) catch _ { return }
        expect session.search()?.progress == :diagnosed and session.record.traced == 1
        return
      }
    }

    expect session.totals() == (1 + marked.size, right.size, 0, 0)
    expect json.decode<Session>(json.encode_deep(session)) == session
    session.make(:next_part)
  }

  is_found = parts_to_ask(suspect, right).is_empty()
  expect session.found() == (if is_found { some(written(suspect)) } else { none })
  expect session.pieces() == (if is_found { [written(suspect)] } else { [] })
  expect session.record.slips.is_empty() and Rule.all.all(it => session.record.strength(it) == 0)
}

// What each ladder would bring back.
fn Session.awaited(self) -> List<List<Text>> {
  @ladders.map(ladder => ladder.brings_back.map(question => written(question)))
}

test "a ladder is for the question that started it, unless that's its whole piece" {
  var session = Session()
  session.make(:answer("2x cos(3x)"))
  expect session.pieces() == ["sin(3x)", "x^2 sin(3x)"]
  expect session.awaited() == [["x^2 sin(3x)"], []]
}

test "a ladder that a search starts is for the whole question, and not the step" {
  var session = Session()
  session.take_apart("x^2 ln(5)", "2x/5")
  session.step("x^2", "2x")
  session.step("ln(5)", "1/5")
  session.take_apart("x sec(x)", "sec(x) + x sec^2(x)")
  session.make(each(Move.answer("sec^2(x)"), Move.dont_know))
  session.take_apart("csc(x)", "100")
  expect session.pieces() == ["csc(x)", "sec(x)", "ln(5)"]
  expect session.awaited() == [[], ["x sec(x)"], ["x^2 ln(5)"]]
}

test "a restarted ladder keeps its question, and adds each other that restarts it, once" {
  var session = on_second_rung().0
  session.miss("x sin(3x)", "sin(3x) + x cos(3x)")
  session.miss("sin(3x)", "cos(3x)")
  session.take_apart("sin(3x)/x", "100")
  session.make(:dont_know)
  session.step("3x", "3")
  session.miss("x^2 sin(3x)", inner_forgotten)
  expect session.pieces() == ["sin(3x)"]
  expect session.awaited() == [["x^2 sin(3x)", "x sin(3x)", "sin(3x)/x"]]
}

test "a missed rung isn't brought back, even if it's taken apart" {
  (start, term) = on_second_rung()
  var slipped = copy start
  slipped.make(:answer("cos(3x) + {written(derivative(term))}"))
  expect slipped.awaited() == [["x^2 sin(3x)"]]

  var session = start
  session.make(:answer("100"))
  session.make(:take_apart)
  session.make(:dont_know)
  session.make(each(Move.answer("1"), Move.dont_know))
  expect session.pieces() == ["3x", "sin(3x)"] and session.awaited() == [[], ["x^2 sin(3x)"]]
}

test "an expression of one's own is brought back, though a ladder is waiting at just that rung" {
  var session = Session()
  session.make(:answer(inner_forgotten))
  session.take_apart("sin(3x)", "100")
  session.make(:dont_know)
  expect session.pieces() == ["3x", "sin(3x)"]
  expect session.awaited() == [["sin(3x)"], ["x^2 sin(3x)"]]
}

// What going on brings back, each skipped in its turn, before there's a new question.
fn Session.skip_missed(edit self) -> List<Text> {
  var questions = List<Text>()
  loop {
    @make(:next)
    if @origin is :rule(_) { return questions }
    expect @origin is :missed
    questions.push(written(@question))
  }
}

test "a question with two ladders comes back once, after both, if either was finished" {
  var session = Session()
  session.miss("sin(3x) + e^(2x)", "cos(3x) + e^(2x)")
  expect session.ladders.size == 2
  (is_first_finished, is_second_finished) = (each(true, false), each(true, false))
  for is_finished in [is_first_finished, is_second_finished] {
    if session.stage is not :asking { session.make(:next) }
    expect session.origin is :rung(_)
    if is_finished {
      session.answer_rightly()
      session.finish_ladder(rungs_left: 3)
    } else {
      session.make(:leave_ladder)
    }
  }

  if is_second_finished { session.make(:next) }
  expect (session.origin is :missed) == (is_first_finished or is_second_finished)
  expect session.skip_missed() == []
}

// Both x² sin(3x) and x e^(2x) are due, and the first has come back.
fn with_two_due() -> Session {
  var session = Session()
  session.make(:answer(inner_forgotten))
  session.finish_ladder()
  session.miss("x e^(2x)", "e^(2x) + x e^(2x)")
  session.finish_ladder()
  session.make(:next)
  session
}

test "a question that's missed again while it's put off keeps its one place" {
  var session = with_two_due()
  session.miss("x^2 sin(3x)", inner_forgotten)
  session.finish_ladder()
  expect session.skip_missed() == ["x^2 sin(3x)", "x e^(2x)"]
}

test "one that's missed when it comes back goes behind the others, even if it's taken apart" {
  var session = with_two_due()
  if each(true, false) {
    session.make(:answer(inner_forgotten))
  } else {
    for move in [Move.answer("100"), Move.take_apart, Move.dont_know] { session.make(move) }
  }

  session.finish_ladder()
  expect session.skip_missed() == ["x e^(2x)", "x^2 sin(3x)"]
}

test "a marked answer ends its being due, and what follows costs no other question its turn" {
  var session = with_two_due()
  session.make(:answer("100"))
  session.make(each(Move.try_again, Move.take_apart, Move.choose(none), Move.ask_own(:x)))
  expect session.skip_missed() == ["x e^(2x)"]
}

// These share pieces, so that ladders are often restarted.
table Own | text: Str {
  piece   | "sin(3x)"
  product | "x sin(3x)"
  sum     | "sin(3x) + e^(2x)"
  other   | "x e^(2x)"
}

type Turn =
  | miss(Own, slip: u8)
  | search(Own)
  | climb
  | right
  | slip(u8)
  | take_apart
  | give_up_on_next
  | dont_know
  | show
  | go_on
  | leave
  | choose(Rule?)

type Turns = List<Turn> where it.size <= 20

// README.md's rules for what comes back, kept apart from the ladders, as a plain list of misses.
data Miss { piece: Expr, question: Expr }

data Model {
  misses: List<Miss> = [],
  due: List<Expr> = [],
  // The question on the screen, or the one being taken apart, unless that's a rung.
  whole: Expr? = opener,
  is_back: Bool = false,
}

// Makes the move in both. The model is only told which ladders start and end.
fn Model.make(edit self, edit session: Session, move: Move) {
  before = copy session
  session.make(move) catch _ { return }
  is_marked = session.record.answered > before.record.answered
  if @is_back and (is_marked or move is :next | :show_solution) {
    _ = @due.remove(0)
    @is_back = false
  }

  var pieces = List<Expr>()
  if is_marked {
    pieces = session.marked()?.verdict.likeliest().map(slip => slip.piece) else []
  }

  if session.found() is not none and before.found() is none {
    pieces.push(session.ladders[0].piece)
  }

  for piece in pieces {
    if @whole is some(question) and question != piece { @misses.push(Miss { piece, question }) }
  }

  is_finished = session.record.ladders_climbed > before.record.ladders_climbed
  if before.origin is :rung(ladder) and (is_finished or move is :leave_ladder) {
    for miss in @misses {
      if is_finished and miss.piece == ladder.piece and not @due.has(miss.question) {
        @due.push(miss.question)
      }
    }

    @misses.retain(miss => miss.piece != ladder.piece)
  }

  if move is :next | :leave_ladder | :choose(_) | :ask_own(_) {
    is_going_on = move is :next | :leave_ladder
    is_rung = is_going_on and not session.ladders.is_empty()
    @is_back = is_going_on and not is_rung and not @due.is_empty()
    @whole = if is_rung { none } else { session.question }
    expect (session.origin is :missed) == @is_back and (session.origin is :rung(_)) == is_rung
    expect not @is_back or session.question == @due[0]
  }

  expect session.due == @due
}

fn rightly(question: Expr) -> Move { :answer(written(derivative(question))) }

fn slipping(question: Expr, pick: u8) -> Move {
  slips = diagnosis.possible_slips(question)
  if slips.is_empty() { return :answer("100") }
  slip = slips[pick % slips.size]
  :answer(written(diagnosis.replay(question, [slip]) else panic("it's a possible slip")))
}

test "what comes back follows a plain model, and is saved whole" (turns: Turns) {
  set_time_limit(120s)
  var session = Session(), model = Model {}
  for turn in turns {
    moves: List<Move> = match turn {
      :miss(own, pick) => [:ask_own(parse(own.text)), slipping(parse(own.text), pick)]
      :search(own) => [:ask_own(parse(own.text)), :answer("100"), :take_apart]
      :climb => []
      :right => [rightly(session.question), :next_part]
      :slip(pick) => [slipping(session.question, pick)]
      :take_apart => [:answer("100"), :take_apart]
      :give_up_on_next => [:next, :answer("100"), :take_apart, :dont_know, :dont_know]
      :dont_know => [:dont_know]
      :show => [:show_solution]
      :go_on => [:next]
      :leave => if session.origin is :rung(_) { [:leave_ladder] } else { [] }
      :choose(rule) => [:choose(rule)]
    }

    for move in moves { model.make(edit session, move) }
    if turn is :climb { model.climb(edit session) }
    expect json.decode<Session>(json.encode_deep(session)) == session
  }

  // Whatever is still waiting has to come back in the end.
  while not session.ladders.is_empty() { model.climb(edit session) }
  while not model.due.is_empty() { model.make(edit session, :next) }
}

// Finishes the front ladder, if there is one.
fn Model.climb(edit self, edit session: Session) {
  step = session.ladders.first()?.step else return
  for _ in step..4 {
    @make(edit session, :next)
    @make(edit session, rightly(session.question))
  }
}
