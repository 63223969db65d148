import test_tabs { css, open_tab, role }
import ../driving { answer, ask_own, formula, question }

with test_tabs

test "an expression of one's own is marked and diagnosed like any other" {
  tab = open_tab("/")
  ask_own(tab, "x**2 / cosh(x)")
  expect question(tab) == "x^2/cosh(x)" and tab.is_focused("Your derivative")
  answer(tab, "2x/sinh x")
  expect tab.has_text(css(".slip h3"), "Top and bottom taken separately")
}

test "the dialog shows how the expression is being read" {
  tab = open_tab("/")
  tab.click("An expression of your own…")
  tab.type("Expression in x", "√x e^2x")
  expect formula(tab, ".asked .formula") == "d/dx sqrt(x) e^2 * x"
}

test "a right answer to one's own expression earns no dot" {
  tab = open_tab("/")
  ask_own(tab, "x")
  answer(tab, "1")
  expect tab.is_visible("Right") and tab.count(css(".lit")) == 0
}

test "an expression that can't be drilled is refused, and canceling keeps the question" {
  tab = open_tab("/")
  tab.type("Your derivative", "2x")
  tab.click("An expression of your own…")
  refusals: List<(Text, Text)> = [
    ("x +", "Something is missing after “+”."),
    ("pi^2", "It needs an x in it."),
    ("ln(x - 100)", "That's defined at too few of the points where answers are compared."),
    ("3x^2+".repeat(5) + "x", "That's too large to drill. Try a part of it."),
    ("sin ".repeat(12) + "x", "That's too large to drill. Try a part of it."),
  ]
  for (text, advice) in refusals {
    tab.type("Expression in x", text)
    expect tab.count(role(:alert)) == 0
    tab.click("Ask me this")
    expect tab.texts(role(:alert)) == [advice]
  }

  tab.click("Cancel")
  expect question(tab) == "x^2 sin(3x)" and tab.value("Your derivative") == "2x"
}

test "the deepest expression, and its ladder, can be saved" {
  tab = open_tab("/")
  ask_own(tab, "sin ".repeat(11) + "x")
  answer(tab, "cos " + "sin ".repeat(10) + "x")
  tab.click("Try that piece alone")
  tab.reload()
  expect tab.is_visible("Rung 1 of 4: the piece alone") and question(tab).size == 11 * 5 + 1
}
