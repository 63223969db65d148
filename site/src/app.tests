import test_tabs { css, open_tab }
import ./driving { answer, question }

with test_tabs

test "an unsimplified answer is right, and the keyboard alone gets to the next question" {
  tab = open_tab("/")
  tab.type("Your derivative", "x*x*cos(3x)*3 + (x + x) sin 3x")
  tab.press("enter")
  expect tab.is_visible("Right")
  tab.press("enter")
  expect question(tab) != "x^2 sin(3x)"
  expect tab.value("Your derivative") == "" and tab.is_focused("Your derivative")
}
