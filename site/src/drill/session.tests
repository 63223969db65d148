// The tests in session/ use these helpers too.
import ../math/compare { compare }
import ../math/derivative { derivative }
import ../math/notation { written }
import ../math/parse { parse }
import ../math/points { domain }
import ../math/tidy { tidy }
import ./examples { inner_forgotten }

fn Session.make(edit self, move: Move) { @play(move, @number) }

fn Session.answer_rightly(edit self) { @make(:answer(written(tidy(derivative(@question))))) }

// Answers an expression of one's own, wrongly.
fn Session.miss(edit self, question: Str, typed: Str) {
  @make(:ask_own(parse(question)))
  @make(:answer(typed))
}

// Goes on to each of the front ladder's last few rungs, and answers it rightly.
fn Session.finish_ladder(edit self, rungs_left: Int = 4) {
  for _ in 0..rungs_left {
    @make(:next)
    @answer_rightly()
  }
}

// Answers one's own expression wrongly, and takes it apart.
fn Session.take_apart(edit self, question: Str, typed: Str) {
  @miss(question, typed)
  @make(:take_apart)
}

// Answers the step, which has to be this part, and goes on to any next one.
fn Session.step(edit self, part: Str, typed: Str) {
  expect @question == parse(part) and @stage is :asking and @origin is :step(_, _)
  @make(:answer(typed))
  @make(:next_part)
}

fn Session.pieces(self) -> List<Text> { @ladders.map(ladder => written(ladder.piece)) }

fn Session.found(self) -> Text? {
  search = try @search()
  if search.progress is :found { written(search.suspect.expr) } else { none }
}

// The second rung, which is sin(3x) plus a term.
fn on_second_rung() -> (Session, Expr) {
  var session = Session()
  session.make(:answer(inner_forgotten))
  session.make(:next)
  session.answer_rightly()
  session.make(:next)
  :sum(_, term) = session.question else panic("the second rung adds a term")
  (session, copy term)
}

test "only a first try strengthens a rule" {
  var first = Session(), second = Session()
  first.answer_rightly()
  second.make(:show_solution)
  second.make(:try_again)
  second.answer_rightly()
  expect first.record.strength(:product) == 1 and second.record.strength(:product) == 0
}

test "choosing a rule asks about it at once, and ladders wait their turn" {
  var session = Session()
  session.make(:answer(inner_forgotten))
  session.make(:choose(:quotient))
  expect session.origin == :rule(:quotient) and session.question is :quotient(_, _)
  session.make(:next)
  expect written(session.question) == "sin(3x)"
  session.make(:leave_ladder)
  expect session.origin == :rule(:quotient)
}

test "questions get harder as a rule gets stronger" {
  var session = Session(), sizes = List<Int>()
  session.make(:choose(:product))
  for _ in 0..6 {
    sizes.push(session.question.size())
    session.answer_rightly()
    session.make(:next)
  }

  // The largest easy product has 6 parts, and the smallest hard one has 10.
  expect sizes[..2].all(size => size <= 6) and sizes[4..].all(size => size >= 10)
}

test "the mix favors weak rules, and never repeats a question at once" {
  var session = Session(), counts = Map<Rule, Int>()
  for _ in 0..5 { session.record.strengthen(:sums) }
  for _ in 0..900 {
    before = copy session.question
    session.make(:next)
    expect session.question != before
    if session.origin is :rule(rule) { counts.get_or_insert(rule, 0) += 1 }
  }

  expect counts.size == Rule.all.size and 3 * counts[:sums] < counts[:chain]
}

test "in the mix, each question is as hard as its own rule's dots say" {
  var session = Session(), sizes = List<Int>()
  for _ in 0..5 { session.record.strengthen(:product) }
  for _ in 0..300 {
    session.make(:next)
    if session.origin == :rule(:product) { sizes.push(session.question.size()) }
  }

  expect not sizes.is_empty() and sizes.all(size => size >= 10)
}

type Act = right | slip(u8) | nonsense | unreadable | move_on | leave | choose(Rule)

test "a learner who slips at random is always diagnosed, counted and saved" (acts: List<Act>) {
  var session = Session(), right = 0, traced = 0, untraced = 0
  for act in acts {
    is_open = session.stage is :asking
    match act {
      :right => {
        session.answer_rightly()
        if is_open { right += 1 }
      }
      :slip(pick) => {
        slips = diagnosis.possible_slips(session.question)
        slip = slips[pick % slips.size]
        answer = diagnosis.replay(session.question, [slip]) else panic("it's a possible slip")

        // A few slips leave too little defined to compare, such as the root of a negative slope.
        if compare(answer, answer, domain(session.question)) != :same { continue }

        // Nor is a slip marked if it happens to be the right answer with its brackets left out.
        session.make(:answer(written(answer))) catch :needs_brackets(_) { continue }
        if is_open { traced += 1 }
      }
      :nonsense => {
        session.make(:answer("1234 + 567x"))
        if is_open { untraced += 1 }
      }
      :unreadable => session.make(:answer("x +")) catch :unreadable(_) {}
      :move_on => session.make(:next)
      :leave => session.make(:leave_ladder)
      :choose(rule) => session.make(:choose(rule))
    }
  }

  record = session.record
  expect (record.right, record.traced, record.answered)
    == (right, traced, right + traced + untraced)
  expect json.decode<Session>(json.encode_deep(session)) == session
}
