import ../../math/derivative { derivative }
import ../../math/parse { parse }
import ../examples { inner_forgotten }

test "a slipped piece is asked alone, then in three larger expressions, and then its question again" {
  var session = Session()
  session.make(:answer(inner_forgotten))
  var asked = List<Expr>()
  for _ in 0..4 {
    session.make(:next)
    asked.push(session.question)
    session.answer_rightly()
  }

  expect written(asked[0]) == "sin(3x)"
  for i in 1..4 {
    expect asked[i].size() > asked[i - 1].size() and asked[i].operands().has(asked[i - 1])
  }

  expect session.record.ladders_climbed == 1 and session.record.strength(:chain) == 1
  session.make(:next)
  expect session.origin is :missed and written(session.question) == "x^2 sin(3x)"
  session.make(:next)
  expect session.origin is :rule(_)
}

test "the ladder in README.md's example is one that's drawn, and its answers climb it" {
  rungs: List<(Text, Text)> = [
    ("sin(3x)", "3cos(3x)"),
    ("sin(3x) + 6x", "3cos(3x) + 6"),
    ("(sin(3x) + 6x)^3", "3(sin(3x) + 6x)^2 (3cos(3x) + 6)"),
    ("x^4 (sin(3x) + 6x)^3", "4x^3 (sin(3x) + 6x)^3 + 3x^4 (sin(3x) + 6x)^2 (3cos(3x) + 6)"),
  ]
  var session = Session()
  session.play(:answer(inner_forgotten), 2)
  for (rung, typed) in rungs {
    session.make(:next)
    expect written(session.question) == rung
    session.make(:answer(typed))
  }

  expect session.record.ladders_climbed == 1
}

test "two slips get a ladder each" {
  var session = Session()
  session.make(:answer("2x cos(3x)"))
  expect session.pieces() == ["sin(3x)", "x^2 sin(3x)"]
  session.make(:next)
  session.make(:leave_ladder)
  expect written(session.question) == "x^2 sin(3x)" and session.ladders.size == 1
}

test "slipping on the same piece starts its ladder again" {
  (start, term) = on_second_rung()
  var session = start
  session.make(:answer("cos(3x) + {written(derivative(term))}"))
  expect session.pieces() == ["sin(3x)"] and session.ladders[0].step == 0
}

test "slipping on another piece puts its ladder first, and the old one waits at its rung" {
  (start, term) = on_second_rung()
  var session = start
  slip = diagnosis.possible_slips(session.question).first_where(slip => slip.piece == term)
    else panic("the term can go wrong")
  session.make(
    :answer(written(diagnosis.replay(session.question, [slip]) else panic("it applies")))
  )
  expect session.pieces() == [written(term), "sin(3x)"]
  expect session.ladders.map(ladder => ladder.step) == [0, 1]
}

test "any number of ladders can wait, and each is asked in its turn" {
  var session = Session()
  for n in 2..=7 {
    session.make(:ask_own(parse("sin({n}x)")))
    session.make(:answer("cos({n}x)"))
  }

  session.make(:next)
  for n in reverse 2..=7 {
    expect written(session.question) == "sin({n}x)"
    session.make(:leave_ladder)
  }

  expect session.ladders.is_empty()
}

test "a rung that's shown, or wrong for no known reason, is asked again" {
  var session = on_second_rung().0
  rung = copy session.question
  for move in [Move.show_solution, Move.answer("42")] {
    session.make(move)
    session.make(:next)
    expect session.question == rung
  }
}

test "a rung is only climbed once" {
  var session = on_second_rung().0
  session.answer_rightly()
  session.make(:try_again)
  session.answer_rightly()
  expect session.ladders[0].step == 2
}
