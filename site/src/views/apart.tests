import test_tabs { BrowserTab, css, open_tab }
import ../drill/examples { inner_forgotten, no_usual_slip }
import ../driving {
  answer, answer_rightly, ask_own, climb, finish_ladder, formula, question, take_apart, totals,
}

with test_tabs

// Answers the step, which has to be this part, and goes on to the next.
fn step(tab: BrowserTab, part: Str, typed: Str) {
  expect question(tab) == part
  answer(tab, typed)
  tab.click("Next part")
}

// The right answers that are listed, each with its part.
fn solved(tab: BrowserTab) -> List<Text> {
  List.filled_by(tab.count(css(".solved li")), i => {
    row = ".solved li:nth-child({i + 1})"
    "{formula(tab, "{row} .formula:first-child")} = {formula(tab, "{row} .slope")}"
  })
}

// The found piece, which has to be what's boldly highlighted in this question.
fn found_in(tab: BrowserTab, whole: Str) -> Text {
  expect question(tab) == whole and tab.count(css(".question.faint, .slip, .faulty")) == 0
  expect tab.texts(css(".question .highlight")) == tab.texts(css(".found .highlight"))
  formula(tab, ".found .piece")
}

fn buttons(tab: BrowserTab) -> List<Text> { tab.texts(css(".work button")) }

test "an answer is taken apart by the keyboard alone, until a piece is found and drilled" {
  set_time_limit(120s)
  tab = open_tab("/")
  answer(tab, no_usual_slip)
  expect tab.texts(css(".outcome button")) == ["Skip", "Try again", "Take it apart"]
  for (part, typed) in [("x^2", "2x"), ("sin(3x)", "6cos(3x)"), ("3x", "3")] {
    tab.press("enter")
    expect question(tab) == part and tab.is_focused("Your derivative")
    expect formula(tab, ".whole .formula") == "d/dx x^2 sin(3x)"
    expect tab.texts(css(".whole .highlight")) == [part.replace("^", "")]
    tab.type("Your derivative", typed)
    tab.press("enter")
  }

  expect tab.is_visible("Right, and the piece is found")
  expect found_in(tab, "x^2 sin(3x)") == "sin(3x)" and solved(tab) == ["d/dx 3x = 3"]
  expect formula(tab, ".true .slope") == "cos(u) u′"
  expect tab.has_text(css(".ladder"), "Found by taking an answer apart.")
  tab.press("enter")
  expect question(tab) == "sin(3x)" and tab.is_visible("Rung 1 of 4: the piece alone")
  expect totals(tab) == ["4", "2", "0", "0"]
  climb(tab, 4)
  expect totals(tab) == ["8", "6", "0", "1"] and tab.count(css(".lit")) == 0
  tab.click("Your record")
  expect tab.has_text(css(".slips"), "None so far.")
}

test "a step offers no solution, no slips and no second try, but says where it's wrong" {
  set_time_limit(120s)
  tab = open_tab("/")
  answer(tab, no_usual_slip)
  tab.click("Take it apart")
  expect buttons(tab) == ["Check", "I don't know", "Stop"] and solved(tab) == []
  answer(tab, "x + x")
  expect tab.is_visible("Right") and buttons(tab) == ["Stop", "Next part"]
  tab.click("Next part")
  expect solved(tab) == ["d/dx x^2 = x + x"]
  answer(tab, "6cos(3x)")
  expect buttons(tab) == ["Stop", "Next part"] and tab.count(css(".solution, .trials")) == 0

  // cos(2.1) is -0.5048.
  expect tab.is_visible("At x = 0.7, your answer is −3.03 and the true slope is −1.51.")
  expect tab.count(css("figure")) == 1 and solved(tab) == ["d/dx x^2 = x + x"]
}

test "a found fraction is shown with the quotient rule, and the answers for its top and bottom" {
  set_time_limit(120s)
  tab = open_tab("/")
  take_apart(tab, "x^2 sin(3x) + (x + 3)/(2x + 1)", "2x sin(3x) + 3x^2 cos(3x) + 7/(2x + 1)^2")
  step(tab, "x^2 sin(3x)", "2x sin(3x) + 3x^2 cos(3x)")
  step(tab, "(x + 3)/(2x + 1)", "7/(2x + 1)^2")
  step(tab, "x + 3", "1")
  expect question(tab) == "2x + 1" and solved(tab).size == 2
  answer(tab, "2")
  expect found_in(tab, "x^2 sin(3x) + (x + 3)/(2x + 1)") == "(x + 3)/(2x + 1)"
  expect formula(tab, ".true .slope") == "(u′ v - u v′)/v^2"
  expect solved(tab) == ["d/dx x + 3 = 1", "d/dx 2x + 1 = 2"]
}

test "a step's diagnosis is shown on that part, and isn't credited to the first answer" {
  set_time_limit(120s)
  tab = open_tab("/")
  take_apart(tab, "x^2 ln(5)", "2x/5")
  step(tab, "x^2", "2x")
  answer(tab, "1/5")
  expect tab.has_text(css(".slip h3"), "Constant differentiated")
  expect question(tab) == "ln(5)" and tab.texts(css(".question .highlight")) == ["ln(5)"]
  expect tab.count(css(".question.faint")) == 0 and tab.texts(css(".whole .highlight")) == ["ln(5)"]
  expect buttons(tab) == ["Try that piece alone", "Graph", "Worked solution", "Slips tried"]
  expect tab.count(css(".waiting")) == 0 and totals(tab) == ["3", "1", "1", "0"]
  tab.click("Try that piece alone")
  expect question(tab) == "ln(5)" and tab.is_visible("Rung 1 of 4: the piece alone")
  tab.click("Your record")
  expect tab.texts(css(".slips li b")) == ["1"]
  expect tab.texts(css(".history .outcome"))
    == ["Constant differentiated", "Right", "Wrong, not traced"]
}

test "not knowing a part finds it at once, if its own parts are bare or were right" {
  set_time_limit(120s)
  tab = open_tab("/")
  take_apart(tab, "sin(x) + x sin(x)", "sin(x) + x cos(x)")
  step(tab, "sin(x)", "cos(x)")
  expect question(tab) == "x sin(x)"
  tab.click("I don't know")
  expect tab.is_visible("The piece is found") and tab.is_focused("Try that piece alone")
  expect found_in(tab, "sin(x) + x sin(x)") == "x sin(x)"
  expect solved(tab) == ["d/dx sin(x) = cos(x)"] and totals(tab) == ["2", "1", "0", "0"]
}

test "the whole question may be found, even with no step" {
  set_time_limit(120s)
  tab = open_tab("/")
  take_apart(tab, "x^2 + sin(x) + 7", "2x + sin(x)")
  expect question(tab) == "x^2 + sin(x)"
  answer(tab, "2x + cos(x)")
  expect found_in(tab, "x^2 + sin(x) + 7") == "x^2 + sin(x) + 7"
  take_apart(tab, "sec(x)", "sec^2(x)")
  expect found_in(tab, "sec(x)") == "sec(x)" and solved(tab) == []
  expect formula(tab, ".true .slope") == "sec(x) tan(x)" and tab.is_focused("Try that piece alone")
  expect formula(tab, ".ladder [aria-current] .formula") == "sec(x)"
  expect tab.is_visible("Then 1 more ladder.") and totals(tab) == ["3", "1", "0", "0"]
}

test "a constant is blamed and asked as the bottom of a fraction, and not as an exponent" {
  set_time_limit(120s)
  tab = open_tab("/")
  ask_own(tab, "x/sqrt(2)")
  answer(tab, "(sqrt(2) - x/(2sqrt(2)))/2")
  expect tab.has_text(css(".slip h3"), "Constant differentiated")
  expect formula(tab, ".slip .piece") == "sqrt(2)"

  take_apart(tab, "x/sqrt(2)", "100")
  expect question(tab) == "sqrt(2)"
  answer(tab, "0")
  expect found_in(tab, "x/sqrt(2)") == "x/sqrt(2)"

  take_apart(tab, "x^sqrt(2)", "sqrt(2) x^(sqrt(2) - 1) + x^sqrt(2) ln(x)/(2sqrt(2))")
  expect found_in(tab, "x^(sqrt(2))") == "x^(sqrt(2))" and solved(tab) == []
}

test "a wrong step that has no parts is found, with the point where it's wrong" {
  tab = open_tab("/")
  answer(tab, no_usual_slip)
  tab.click("Take it apart")
  answer(tab, "7x")
  expect tab.is_visible("Not right, and the piece is found")
  expect found_in(tab, "x^2 sin(3x)") == "x^2" and formula(tab, ".mistake .formula") == "7x"
  expect tab.is_visible("At x = 0.7, your answer is 4.90 and the true slope is 1.40.")
}

test "a rung can be taken apart, and its piece's ladder keeps its fault and its dot" {
  set_time_limit(120s)
  tab = open_tab("/")
  answer(tab, inner_forgotten)
  tab.click("Try that piece alone")
  answer_rightly(tab)
  tab.click("Next rung")
  rung = question(tab)
  answer(tab, "100")
  expect tab.texts(css(".outcome button")) == ["Leave this ladder", "Try again", "Take it apart"]
  tab.click("Take it apart")
  tab.click("Stop")
  expect question(tab) == rung and tab.count(css(".ladder .climbed")) == 1
  answer(tab, "100")
  tab.click("Take it apart")
  step(tab, "sin(3x)", "6cos(3x)")
  answer(tab, "3")
  expect tab.has_text(css(".ladder"), "Inner derivative forgotten")
  expect tab.count(css(".waiting, .ladder .climbed")) == 0
  finish_ladder(tab, "sin(3x)")
  expect tab.count(css(".lit")) == 1 and tab.count(css(".picker button:nth-of-type(9) .lit")) == 1
}

test "unreadable input and a reload leave a step as it was, and choosing a rule ends the search" {
  set_time_limit(120s)
  tab = open_tab("/")
  answer(tab, no_usual_slip)
  tab.click("Take it apart")
  step(tab, "x^2", "2x")
  before = tab.stored(:local, "derivatives")
  answer(tab, "3cos(3x) +")
  expect tab.has_text(css(".complaint"), "Your record hasn't changed.")
  expect tab.stored(:local, "derivatives") == before
  tab.reload()
  expect question(tab) == "sin(3x)" and solved(tab) == ["d/dx x^2 = 2x"]
  tab.click(css(".picker span", text: "Product rule"))
  expect tab.texts(css(".topic")) == ["Product rule"] and tab.is_visible("Check")
  expect tab.count(css(".ladder, .whole, .solved")) == 0 and totals(tab) == ["2", "1", "0", "0"]
}
