// The page at a phone's width. views/formula.tests has more on how a formula wraps or scrolls.
import test_tabs { css, open_tab }
import ./driving { answer, ask_own, question, take_apart }

with test_tabs

test "every screen fits a phone, even with a long answer" {
  tab = open_tab("/")
  tab.resize(360, 740)
  tab.type("Your derivative", "(x + 1)".repeat(20) + " + sin(x)".repeat(20))
  expect not tab.overflows_horizontally(css("html"))
  tab.click("Check")
  for screen in ["Worked solution", "Slips tried", "Rulebook", "Your record"] {
    tab.click(screen)
    expect not tab.overflows_horizontally(css("html"))
  }
}

test "a search fits a phone, even with a long question and long answers" {
  set_time_limit(120s)
  tab = open_tab("/")
  tab.resize(360, 740)
  take_apart(tab, "cos(x)(4x^5 - 3x^2 + e^x + 7)^3", "100")
  for typed in ["-sin(x)" + "(x/x)".repeat(20), "100" + "(x + 1)".repeat(20)] {
    answer(tab, typed)
    expect not tab.overflows_horizontally(css("html"))
    tab.click("Next part")
    expect not tab.overflows_horizontally(css("html"))
  }

  answer(tab, "20x^4 - 6x + e^x" + "(x/x)".repeat(20))
  expect tab.count(css(".found")) == 1 and not tab.overflows_horizontally(css("html"))
}

test "a long question shrinks to fit a phone" {
  tab = open_tab("/")
  tab.resize(360, 740)
  ask_own(tab, "cos(x)(4x^5 - 3x^2 + e^x + 7)^3")
  expect not tab.overflows_horizontally(css(".question"))
}

const long_sum = "x^4 ln(2x + 5) + x cos(x) - 7 + x^2 + 7x + 6x"

test "a question too long to shrink wraps at its plus and minus signs, with its highlight in view" {
  tab = open_tab("/")
  tab.resize(360, 740)
  expect tab.count(css(".question math")) == 1
  ask_own(tab, long_sum)
  expect question(tab) == long_sum and not tab.overflows_horizontally(css(".question"))
  answer(tab, "4x^3 ln(2x + 5) + 2x^4/(2x + 5) + cos(x) - x sin(x) + 2x + 7 + 6x")
  expect tab.has_text(css(".slip h3"), "The x of a linear term kept")
  expect tab.texts(css(".question .highlight")) == ["6x"]
  expect not tab.overflows_horizontally(css(".question"))
}

test "choosing a rule from the bottom of a phone's page brings the question into view" {
  tab = open_tab("/")
  tab.resize(360, 740)
  tab.click(css(".picker span", text: "Inverse trigonometry"))
  expect tab.bounding_box(css(".question")).y >= 0.0
}
