import random
import ../math/notation { written }
import ../math/parse { parse }
import ../math/samples { sample }

// The parts that are asked if the replies are these, and any more are right, and then what's found.
fn run(question: Str, replies: [Reply] = []) -> (List<Text>, Text) {
  var search = Search(parse(question), "0"), asked = List<Text>()
  while search.progress is :next(step) {
    expect search.whole.part_at(step.place) == step.expr
    reply = replies.get(asked.size) else :right("1")
    asked.push(written(step.expr))
    search = search.after(reply)
  }

  expect search.progress is :found
  expect search.whole.part_at(search.suspect.place) == search.suspect.expr
  (asked, written(search.suspect.expr))
}

test "the parts one level down are asked from left to right, and top before bottom" {
  expect run("x^2 sin(3x)") == (["x^2", "sin(3x)"], "x^2 sin(3x)")
  expect run("(x + 3)/(2x + 1)").0 == ["x + 3", "2x + 1"]
  expect run("x^2 + sin(x) + cos(x)").0 == ["x^2 + sin(x)", "cos(x)"]
  expect run("(x + 1)^(2x)").0 == ["x + 1", "2x"]
  expect run("-sin(x)").0 == ["sin(x)"]
}

test "a part that's wrong or unknown becomes the suspect, and the other parts are dropped" {
  reply = each(Reply.wrong("7"), Reply.unknown)
  expect run("sin(3x) x^2", [reply]) == (["sin(3x)", "3x"], "sin(3x)")
  expect run("x^2 sin(3x)", [:right("2x"), reply, reply]) == (["x^2", "sin(3x)", "3x"], "3x")
}

test "a bare x is left out, and so is a part that was right, wherever it stood" {
  expect run("sec(x)") == ([], "sec(x)") and run("x") == ([], "x") and run("x^x").0 == []
  expect run("sin(x) sin(x)").0 == ["sin(x)"]
  expect run("sin(x) + x sin(x)", [:right("cos(x)"), :unknown])
    == (["sin(x)", "x sin(x)"], "x sin(x)")
}

test "a constant is only asked as a term or a factor that holds a function or a power" {
  for constant in ["ln(5)", "e^2", "2 sqrt(3)", "1 + 2^3"] {
    for shape in ["x + C", "C - x", "C x", "x/C", "C/x"] {
      expect run(shape.replace("C", "({constant})")).0 == [written(parse(constant))]
    }

    for shape in ["x^C", "C^x"] { expect run(shape.replace("C", "({constant})")).0 == [] }
  }

  for question in ["x + 7", "pi x", "x/(2 + e)", "x - 0.5", "(2/3) x"] {
    expect run(question).0 == []
  }

  expect run("x ln(sqrt(5))", [:unknown]) == (["ln(sqrt(5))"], "ln(sqrt(5))")
  expect run("x + (-2 ln(5))", [:unknown]).0 == ["-2 ln(5)", "ln(5)"]
  expect run("x + (-ln(5))", [:unknown]).0 == ["-ln(5)", "ln(5)"]
}

test "a part that can't be marked alone is left out" {
  for part in ["ln(x - 200)", "sqrt(x - x)", "ln(0)"] { expect run("{part} + x^2").0 == ["x^2"] }
}

test "a diagnosis ends the search, with nothing found" {
  expect Search(parse("x^2 ln(5)"), "2x/5").after(:diagnosed).progress is :diagnosed
}

test "the mistake is the suspect's, and the right answers that go with it are its parts'" {
  var search = Search(parse("sin(x) + cos(x)/sin(x)"), "1").after(:right("cos x"))
  expect search.mistake == "1" and search.after(:unknown).mistake is none
  search = search.after(:wrong("2")).after(:right("-sin x"))
  expect search.mistake == "2" and search.progress is :found
  expect search.solved_in_suspect().map(it => it.typed) == ["-sin x", "cos x"]

  search = Search(parse("x^2 sin(3x)"), "1").after(:right("2x")).after(:unknown).after(:right("3"))
  expect search.solved_in_suspect().map(it => it.typed) == ["3"]
}

test "any search ends, asks no part twice, and finds one that wasn't right" (seed: Int) {
  var rng = random.new(seed)
  replies = List.filled_by(20, _ => if rng.chance(0.5) { Reply.right("1") } else { :unknown })
  question = written(sample(seed))
  (asked, found) = run(question, replies)
  expect asked.size < parse(question).size() and Set.of(asked).size == asked.size
  doubted = replies[..asked.size].find_last_where(reply => reply is :unknown)
  expect found == (doubted.map(i => asked[i]) else written(parse(question)))
}
