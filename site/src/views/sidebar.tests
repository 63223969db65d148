import test_tabs { BrowserTab, css, open_tab }
import ../drill/examples { inner_forgotten }
import ../driving { answer, answer_rightly, ask_own, formula, question }

with test_tabs

// The dots of each rule, in order.
fn strengths(tab: BrowserTab) -> List<Int> {
  List.filled_by(9, i => {
    pips = ".picker button:nth-of-type({i + 2}) .pips"
    lit = tab.count(css("{pips} .lit"))
    expect tab.attribute(css(pips), "aria-label") == "{lit} of 5"
    lit
  })
}

test "a slipped piece is asked alone, and then inside each larger rung that the ladder shows" {
  tab = open_tab("/")
  expect tab.count(css(".ladder")) == 0
  answer(tab, inner_forgotten)
  tab.click("Try that piece alone")
  expect tab.is_visible("Rung 1 of 4: the piece alone") and question(tab) == "sin(3x)"
  expect tab.texts(css(".ladder .highlight")) == List.filled(4, "sin(3x)")
  for rung in 2..=4 {
    below = question(tab)
    answer_rightly(tab)
    tab.click("Next rung")
    expect tab.is_visible("Rung {rung} of 4: the piece inside something larger")
    expect question(tab).contains(below) and question(tab).size > below.size
    expect formula(tab, ".ladder [aria-current] .formula") == question(tab)
    expect tab.count(css(".ladder .climbed")) == rung - 1
    expect tab.texts(css(".question.faint .highlight")) == ["sin(3x)"]
  }

  answer_rightly(tab)
  expect tab.is_visible("Right, and that's the top of the ladder")
  expect tab.count(css(".ladder")) == 0 and strengths(tab) == [0, 0, 0, 0, 0, 0, 0, 1, 0]
  tab.click("Back to the question")
}

test "a ladder can be left, for the one that's waiting" {
  tab = open_tab("/")
  answer(tab, "2x cos(3x)")
  expect tab.is_visible("Then 1 more ladder.")
  tab.click("Try that piece alone")
  tab.click("Leave this ladder")
  expect question(tab) == "x^2 sin(3x)" and tab.count(css(".waiting")) == 0
  tab.click("Leave this ladder")
  expect tab.count(css(".ladder")) == 0 and tab.is_visible("Skip")
}

test "a chosen rule is asked until another is chosen, and gains a dot for each right answer" {
  tab = open_tab("/")
  tab.type("Your derivative", "half an ans")
  tab.click(css(".picker span", text: "Quotient rule"))
  expect tab.value("Your derivative") == "" and tab.is_focused("Your derivative")
  for _ in 0..2 {
    expect tab.texts(css(".topic")) == ["Quotient rule"]
    answer_rightly(tab)
    tab.click("Next question")
  }

  tab.click("Skip")
  expect strengths(tab) == [0, 0, 0, 0, 0, 0, 2, 0, 0]
  expect tab.texts(css(".picker [aria-pressed=true]")) == ["Quotient rule"]
}

test "a slip costs a dot of the rule that was slipped on" {
  tab = open_tab("/")
  answer(tab, "2x cos(3x)")
  tab.click("Try that piece alone")
  tab.click("Leave this ladder")
  tab.click(css(".picker span", text: "Product rule"))
  answer_rightly(tab)
  expect strengths(tab) == [0, 0, 0, 0, 0, 1, 0, 0, 0]
  tab.click("Next rung")
  answer(tab, "6x cos(3x)")
  expect strengths(tab) == [0, 0, 0, 0, 0, 0, 0, 0, 0]
}

test "a wrong answer costs only what's highlighted, though another slip would give it too" {
  tab = open_tab("/")
  for rule in ["Sums and constants", "Chain rule"] {
    tab.click(css(".picker span", text: rule))
    answer_rightly(tab)
  }

  ask_own(tab, "sin(3x)")
  answer(tab, "x + 10")
  expect tab.count(css(".question .highlight")) == 0 and tab.count(css(".ladder")) == 0
  expect strengths(tab) == [1, 0, 0, 0, 0, 0, 0, 1, 0]

  // Dropping the 3 of 3x, which is a slip on the first rule, gives this answer too.
  tab.click("Try again")
  answer(tab, "cos(3x)")
  expect tab.texts(css(".question .highlight")) == ["sin(3x)"]
  expect tab.has_text(css(".alternative"), "constant factor dropped")
  expect strengths(tab) == [1, 0, 0, 0, 0, 0, 0, 0, 0]
  tab.click("Your record")
  expect tab.texts(css(".progress dl dd")) == ["4", "2", "1", "0"]
  expect tab.texts(css(".slips li span")) == ["Inner derivative forgotten"]
}
