import test_tabs { BrowserTab, css, open_tab, role }
import ../driving { answer, ask_own, finish_ladder, formula, question }

with test_tabs

test "an expression of one's own is marked and diagnosed like any other" {
  tab = open_tab("/")
  ask_own(tab, "x**2 / cosh(x)")
  expect question(tab) == "x^2/cosh(x)" and tab.is_focused("Your derivative")
  answer(tab, "2x/sinh x")
  expect tab.has_text(css(".slip h3"), "Top and bottom taken separately")
}

test "the dialog shows how the expression is being read" {
  tab = open_tab("/")
  tab.click("An expression of your own…")
  tab.type("Expression in x", "√x e^2x")
  expect formula(tab, ".asked .formula") == "d/dx sqrt(x) e^2 * x"
}

test "a right answer to one's own expression earns no dot" {
  tab = open_tab("/")
  ask_own(tab, "x")
  answer(tab, "1")
  expect tab.is_visible("Right") and tab.count(css(".lit")) == 0
}

test "an expression that can't be drilled is refused, and canceling keeps the question" {
  tab = open_tab("/")
  tab.type("Your derivative", "2x")
  tab.click("An expression of your own…")
  refusals: List<(Text, Text)> = [
    ("x +", "Something is missing after “+”."),
    ("pi^2", "It needs an x in it."),
    ("ln(x - 100)", "It needs to be defined on a stretch at least 0.2 wide, from −100 to 100."),
    ("ln(x - 200)", "It needs to be defined on a stretch at least 0.2 wide, from −100 to 100."),
    ("x^0", "An x in it makes no difference from −100 to 100, where answers are compared."),
    ("3x^2+".repeat(5) + "x", "That's too large to drill. Try a part of it."),
    ("sin ".repeat(12) + "x", "That's too large to drill. Try a part of it."),
  ]
  for (text, advice) in refusals {
    tab.type("Expression in x", text)
    expect tab.count(role(:alert)) == 0
    tab.click("Ask me this")
    expect tab.texts(role(:alert)) == [advice]
  }

  tab.click("Cancel")
  expect question(tab) == "x^2 sin(3x)" and tab.value("Your derivative") == "2x"
}

test "the deepest expression, and its ladder, can be saved" {
  tab = open_tab("/")
  ask_own(tab, "sin ".repeat(11) + "x")
  answer(tab, "cos " + "sin ".repeat(10) + "x")
  tab.click("Try that piece alone")
  tab.reload()
  expect tab.is_visible("Rung 1 of 4: the piece alone") and question(tab).size == 11 * 5 + 1
}

// The x at which a wrong answer is shown to be wrong.
fn point_shown(tab: BrowserTab) -> F64 {
  sentence = tab.texts(css(".evidence"))[0].replace("At x = ", "").replace("−", "-")
  sentence.cut(',').0.to_float() else panic("it's a number")
}

test "ln(x - 5) is asked, marked, diagnosed, drawn and nested" {
  tab = open_tab("/")
  ask_own(tab, "ln(x - 5)")
  expect question(tab) == "ln(x - 5)"
  answer(tab, "1/(x - 5)")
  expect tab.is_visible("Right")

  ask_own(tab, "ln(x - 5)")
  answer(tab, "1/x")
  expect tab.has_text(css(".slip h3"), "Inside replaced by x") and point_shown(tab) > 5.0
  for curve in ["figure .truth", "figure .answer"] {
    expect (tab.attribute(css(curve), "d") else "").size > 1000
  }

  finish_ladder(tab, "ln(x - 5)")
  expect tab.is_visible("Right, and that's the top of the ladder")
}

test "a textbook expression can be asked, though it's only defined far from 0 or in a small stretch" {
  worked: List<(Text, Text)> = [
    ("sqrt(x - 9)", "1/(2sqrt(x - 9))"),
    ("sqrt(x^2 - 100)", "x/sqrt(x^2 - 100)"),
    ("arccos(3x - 2)", "-3/sqrt(1 - (3x - 2)^2)"),
    ("arcsin(x + 70)", "1/sqrt(1 - (x + 70)^2)"),
  ]
  tab = open_tab("/")
  for (own, slope) in worked {
    ask_own(tab, own)
    expect question(tab) == own
    answer(tab, slope)
    expect tab.is_visible("Right")
  }
}

test "an answer that only goes wrong far from 0 is shown a point there" {
  tab = open_tab("/")
  ask_own(tab, "|x - 20|")
  answer(tab, "-1")
  expect not tab.is_visible("Right") and point_shown(tab) > 20.0
  ask_own(tab, "|x - 20|")
  answer(tab, "(x - 20)/|x - 20|")
  expect tab.is_visible("Right")
  ask_own(tab, "|x + 60|")
  answer(tab, "1")
  expect not tab.is_visible("Right") and point_shown(tab) < -60.0
}
