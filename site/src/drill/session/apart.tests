import ../../math/parse { parse }
import ../examples { inner_forgotten, no_usual_slip }

fn Session.totals(self) -> (Int, Int, Int, Int) {
  (@record.answered, @record.right, @record.traced, @record.ladders_climbed)
}

test "only a wrong answer with no diagnosis can be taken apart" {
  var session = Session()
  match each(0..4) {
    0 => {}
    1 => session.make(:show_solution)
    2 => session.answer_rightly()
    else => session.make(:answer(inner_forgotten))
  }

  before = copy session
  for move in [Move.take_apart, Move.dont_know, Move.next_part] { session.make(move) }
  expect session == before
}

test "a step can't be tried again, passed over or taken apart, and its solution isn't shown" {
  var session = Session()
  session.take_apart("sin(3x) x^2", "100")
  asking = copy session
  for move in [Move.show_solution, Move.next_part, Move.take_apart] { session.make(move) }
  expect session == asking
  session.make(:answer("100"))
  answered = copy session
  for move in [Move.try_again, Move.take_apart, Move.dont_know, Move.answer("3cos(3x)")] {
    session.make(move)
  }

  expect session == answered
}

test "a step that's diagnosed ends the search, and only that answer is blamed" {
  var session = Session()
  session.take_apart("x^2 ln(5)", "2x/5")
  session.step("x^2", "2x")
  session.step("ln(5)", "1/5")
  expect session.search()?.progress == :diagnosed and session.stage == :answered("1/5")
  expect session.pieces() == ["ln(5)"] and session.ladders[0].fault == :constant_as_variable
  expect session.totals() == (3, 1, 1, 0)
  expect session.record.usual_slips() == [(:constant_as_variable, 1)]
  expect session.record.history.map(entry => entry.outcome)
    == [:traced([:constant_as_variable]), :right, :untraced]
}

test "not knowing a part records nothing" {
  var session = Session()
  session.take_apart("sin(x) + x sin(x)", "sin(x) + x cos(x)")
  session.step("sin(x)", "cos(x)")
  before = copy session.record
  session.make(:dont_know)
  expect session.found() == "x sin(x)" and session.record == before and before.answered == 2
}

test "a right step climbs no rung, even if it's the very rung that a ladder is waiting at" {
  var session = Session()
  session.make(:answer(inner_forgotten))
  waiting = copy session.ladders
  session.take_apart("sin(3x) + x^2", "100")
  session.step("sin(3x)", "3cos(3x)")
  expect session.ladders == waiting
  expect Rule.all.all(rule => session.record.strength(rule) == 0)
}

test "a piece that's found is drilled, and its ladder counts as climbed but earns no dot" {
  var session = Session()
  session.make(:answer(no_usual_slip))
  session.make(:take_apart)
  session.step("x^2", "2x")
  session.step("sin(3x)", "6cos(3x)")
  expect session.ladders.is_empty()
  session.step("3x", "3")
  expect session.found() == "sin(3x)" and session.pieces() == ["sin(3x)"]
  expect session.totals() == (4, 2, 0, 0) and session.record.slips.is_empty()
  session.finish_ladder()
  expect session.totals() == (8, 6, 0, 1) and session.ladders.is_empty()
  expect Rule.all.all(rule => session.record.strength(rule) == 0)
}

test "the whole question may be found, even with no step, and its ladder goes in front" {
  var session = Session()
  session.take_apart("x^2 + sin(x) + 7", "2x + sin(x)")
  session.step("x^2 + sin(x)", "2x + cos(x)")
  expect session.found() == "x^2 + sin(x) + 7"
  session.take_apart("sec(x)", "sec^2(x)")
  expect session.found() == "sec(x)" and session.totals() == (3, 1, 0, 0)
  expect session.pieces() == ["sec(x)", "x^2 + sin(x) + 7"]
}

test "a piece's own ladder goes to the front and to its bottom rung, with its fault and its dot" {
  var session = on_second_rung().0
  rungs = session.ladders[0].rungs()
  session.take_apart("sec(x)", "sec^2(x)")
  session.take_apart("sin(3x)", "6cos(3x)")
  session.step("3x", "3")
  expect session.pieces() == ["sin(3x)", "sec(x)"] and session.ladders[0].rungs() == rungs
  expect session.ladders[0].step == 0 and session.ladders[0].fault == :inner_forgotten
  session.finish_ladder()
  expect session.record.strength(:chain) == 1
}

test "a slip on a found piece's ladder gives it a fault, and so a dot to win back" {
  var session = Session()
  session.take_apart("sin(x)", "7")
  session.make(:next)
  session.make(:answer("-cos(x)"))
  expect session.ladders.map(ladder => ladder.fault) == [:sine_sign]
}

test "leaving a search, at a step or at its verdict, starts no ladder and loses none" {
  var session = on_second_rung().0
  (rung, waiting) = (copy session.question, copy session.ladders)
  session.make(:answer("100"))
  session.make(:take_apart)
  if each(false, true) { session.make(:answer("6cos(3x)")) }
  move = each(Move.next, Move.leave_ladder, Move.choose(:product), Move.ask_own(:x))
  session.make(move)
  expect session.search() is none and session.ladders == waiting
  expect (session.question == rung) == (move is :next | :leave_ladder)
}

test "stopping never asks the question that was being taken apart" {
  var session = Session()
  session.make(:choose(:trigonometry))
  session.take_apart("2 tan(x)", "100")
  for seed in 0..100 {
    var stopped = copy session
    stopped.play(:next, seed)
    expect stopped.question != parse("2 tan(x)")
  }
}

type Attempt = knows | careless | slips | gives_up

// The parts that README.md says are left to ask, in a generated question, where any can be marked.
fn parts_to_ask(suspect: Expr, right: [Expr]) -> List<Expr> {
  is_arithmetic = suspect is not :call(_, _) | :power(_, _)
  suspect.operands().filter(part => {
    is_in_doubt = is_arithmetic and ["^", "ln", "sqrt"].any(sign => written(part).contains(sign))
    part != :x and not right.has(part) and (part.varies() or is_in_doubt)
  })
}

test "a search of any generated question follows a plain model, and is saved whole at each step" (
  seed: Int,
  rule: Rule,
  attempts: [Attempt; 8],
) {
  set_time_limit(120s)
  var rng = random.new(seed), session = Session()
  var suspect = generate(edit rng, rule, :hard), right = List<Expr>(), marked = List<Expr>()
  session.take_apart(written(suspect), "1234 + 567x")
  suspect = parse(written(suspect))
  for attempt in attempts {
    [part, ..] = parts_to_ask(suspect, right) else break
    expect session.question == part and not marked.has(part) and session.ladders.is_empty()
    session.make(:answer("x +")) catch :unreadable(_) {}
    if attempt is not :gives_up { marked.push(part) }
    match attempt {
      :knows => {
        session.answer_rightly()
        right.push(part)
      }
      :careless | :gives_up => {
        session.make(if attempt is :careless { :answer("1234 + 567x") } else { :dont_know })
        suspect = part
      }
      :slips => {
        slip = diagnosis.possible_slips(part).first() else return
        wrong = diagnosis.replay(part, [slip]) else panic("it's a possible slip")
        session.make(:answer(written(wrong))) catch _ { return }
        expect session.search()?.progress == :diagnosed and session.record.traced == 1
        return
      }
    }

    expect session.totals() == (1 + marked.size, right.size, 0, 0)
    expect json.decode<Session>(json.encode_deep(session)) == session
    session.make(:next_part)
  }

  is_found = parts_to_ask(suspect, right).is_empty()
  expect session.found() == (if is_found { some(written(suspect)) } else { none })
  expect session.pieces() == (if is_found { [written(suspect)] } else { [] })
  expect session.record.slips.is_empty() and Rule.all.all(it => session.record.strength(it) == 0)
}
