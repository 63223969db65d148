import ../math/notation { written }
import ../math/tidy { tidy }
import ./diagnosis { possible_slips }
import ./marking { mark }

// Every text that the patterns can become.
fn expansions(choices: Str) -> List<Text> {
  choices.split(';').list().flat_map(option => {
    var texts: List<Text> = [""]
    for c in option.trim().chars {
      endings: List<Text> = if fillings(c) is some(inner) { expansions(inner) } else { ["{c}"] }
      texts = texts.flat_map(text => endings.map(ending => text + ending))
    }

    texts
  })
}

test "every question that can be generated is fair, and its printed answer is marked right" {
  set_time_limit(120s)
  for text in expansions(patterns(each(Rule.all), each(Level.all))) {
    question = parse(text)
    expect is_fair(question)
    expect mark(question, written(tidy(derivative(question)))).verdict == :right
  }
}

test "a question gives its rule a chance to go wrong" (seed: Int, rule: Rule, level: Level) {
  var rng = random.new(seed)
  expect possible_slips(generate(edit rng, rule, level)).any(slip => slip.fault.rule == rule)
}

test "a constant, or an expression that's hardly ever defined, isn't fair" {
  for text in ["pi^2", "sqrt(-1 - x^2)", "ln(x - 100)", "x/0"] { expect not is_fair(parse(text)) }
}

test "an expression of one's own can have just 30 parts, in 12 levels" {
  expect read_own("-(" + "3x^2+".repeat(4) + "3x^2)").size() == 30
  expect read_own("--(" + "3x^2+".repeat(4) + "3x^2)") fails _
  expect read_own("sin ".repeat(11) + "x").depth() == 12
  expect read_own("sin ".repeat(12) + "x") fails _
}
