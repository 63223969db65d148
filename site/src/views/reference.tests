import test_tabs { css, open_tab }
import ../drill/examples { inner_forgotten }
import ../driving { answer, formula }

with test_tabs

test "the rulebook has each rule's formulas, and each fault beside the right answer" {
  tab = open_tab("/")
  tab.click("Rulebook")
  expect tab.count(css("section li h3")) == 42 and tab.has_text(css(".lead"), "the 42 faulty")
  expect formula(tab, "#about-quotient .truths .slope") == "(u′ v - u v′)/v^2"
  expect formula(tab, "#about-sums .truths .equation:last-child .slope") == "0"
  expect formula(tab, "#about-chain li:first-child .slope") == "2x cos(x^2)"
  expect formula(tab, "#about-chain li:first-child .not .formula") == "cos(x^2)"
  expect tab.count(css(".made")) == 0
}

test "a fault that's been made is marked, and its rule can be drilled from there" {
  tab = open_tab("/")
  answer(tab, inner_forgotten)
  tab.click("Rulebook")
  expect tab.texts(css("#about-chain li:first-child .made")) == ["You, 1 time"]
  tab.click("Drill Chain rule")
  expect tab.texts(css(".topic")) == ["Chain rule"] and tab.is_focused("Your derivative")
}
