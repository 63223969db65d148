import test_tabs { css, open_tab }
import ./driving { answer, climb, formula }

with test_tabs

test "README.md's example runs as it's shown" {
  set_time_limit(120s)
  tab = open_tab("/")
  tab.type("Your derivative", "2x sin(3x) + x^2 cos(3x)")
  tab.press("enter")
  expect tab.texts(css(".question .highlight")) == ["sin(3x)"]
  expect tab.is_visible("One slip explains it")
  expect tab.has_text(css(".slip h3"), "Inner derivative forgotten")
  expect formula(tab, ".faulty .slope") == "cos(u)" and formula(tab, ".true .slope") == "cos(u) u′"
  expect tab.is_visible("At x = 0.7, your answer is 0.96 and the true slope is 0.47.")
  tab.click("Try that piece alone")
  answer(tab, "3cos(3x)")
  tab.click("Next rung")
  climb(tab, 3)
  expect tab.count(css(".lit")) == 1 and tab.count(css(".picker button:nth-of-type(9) .lit")) == 1
  tab.click("Back to the question")
  answer(tab, "2x sin(3x) + 3x^2 cos(3x)")
  expect tab.is_visible("Right")
}

test "the typical wrong answer that a newcomer is offered is diagnosed" {
  tab = open_tab("/")
  tab.click("Fill in a typical wrong answer")
  tab.press("enter")
  expect tab.is_visible("One slip explains it")
  tab.click("Try that piece alone")
  expect not tab.is_visible("Fill in a typical wrong answer")
}

test "no run of clicks, keys and reloads breaks the page" {
  set_time_limit(120s)
  tab = open_tab("/")
  answer(tab, "2x cos(3x)")
  tab.run_random_steps(60)
}

test "no run of clicks, keys and reloads that starts in a search breaks the page" {
  set_time_limit(120s)
  tab = open_tab("/")
  answer(tab, "100")
  tab.click("Take it apart")
  tab.run_random_steps(40)
}
