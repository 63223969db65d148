import test_tabs { css, open_tab }
import ../drill/examples { inner_forgotten }
import ../driving { answer, answer_rightly, formula, question }

with test_tabs

test "the worked solution goes from the inside out, and marks the line that was slipped on" {
  tab = open_tab("/")
  answer(tab, inner_forgotten)
  tab.click("Worked solution")
  lines = List.filled_by(4, i => formula(tab, ".solution li:nth-child({i + 1}) .step .slope"))
  expect lines == ["2x", "3", "3 cos(3x)", "2x sin(3x) + 3x^2 cos(3x)"]
  expect formula(tab, ".solution .marked .step .formula:first-child") == "d/dx sin(3x)"
  expect formula(tab, ".solution li:last-child .rule .slope") == "u′ v + u v′"
}

test "every slip that was tried is listed, with the ones that match" {
  tab = open_tab("/")
  answer(tab, "6x cos(3x)")
  tab.click("Slips tried")

  // There are 4 faults at x², 3 at 3x, 7 at the sine and 5 at the product.
  expect tab.count(css(".trials li")) == 19 and tab.has_text(css(".closer"), "19 slips were")
  expect tab.texts(css(".trials .marked small")) == ["Product taken factor by factor"]
  expect formula(tab, ".trials li:first-child .result .formula") == "2x sin(3x) + x^2 cos(3x)"
  expect tab.texts(css(".trials li:first-child .highlight")) == ["sin(3x)"]
  expect not tab.has_text(css(".closer"), "None gives your answer alone")
}

test "when no one slip matches, the list of slips tried says so" {
  tab = open_tab("/")
  answer(tab, "x + 10")
  tab.click("Slips tried")
  expect tab.count(css(".trials .marked")) == 0
  expect tab.has_text(css(".closer"), "None gives your answer alone")
}

test "a right answer has no slips to show" {
  tab = open_tab("/")
  answer_rightly(tab)
  expect tab.texts(css(".closer [role=tab]")) == ["Graph", "Worked solution"]
}

test "showing the solution closes a question, but a rung still has to be answered" {
  tab = open_tab("/")
  tab.click("Show the solution")
  expect tab.count(css(".solution li")) == 4 and not tab.is_visible("Check")
  tab.click("Next question")
  expect question(tab) != "x^2 sin(3x)" and tab.count(css(".lit")) == 0

  other = open_tab("/", browser: "other")
  answer(other, inner_forgotten)
  other.click("Try that piece alone")
  other.click("Show the solution")
  other.click("Now try it")
  expect question(other) == "sin(3x)" and other.is_focused("Your derivative")
}
