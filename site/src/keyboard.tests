// Going on by the keyboard, and presses that come twice.
import test_tabs { open_tab }
import ./drill/examples { inner_forgotten }
import ./driving { answer, ask_own, question }

with test_tabs

test "an unsimplified answer is right, and the keyboard alone gets to the next question" {
  tab = open_tab("/")
  tab.type("Your derivative", "x*x*cos(3x)*3 + (x + x) sin 3x")
  tab.press("enter")
  expect tab.is_visible("Right")
  tab.press("enter")
  expect question(tab) != "x^2 sin(3x)"
  expect tab.value("Your derivative") == "" and tab.is_focused("Your derivative")
}

test "holding Enter down doesn't skip the diagnosis" {
  tab = open_tab("/")
  tab.type("Your derivative", inner_forgotten)
  tab.key_down("enter")
  tab.key_repeat("enter")
  tab.key_up("enter")
  expect tab.is_visible("One slip explains it")
}

test "a double click on Check doesn't skip the diagnosis" {
  tab = open_tab("/")
  tab.type("Your derivative", "6x cos(3x)")
  tab.double_click("Check")
  expect tab.is_visible("One slip explains it")
}

test "neither a double click nor a held Enter skips a piece that's found at once" {
  tab = open_tab("/")
  ask_own(tab, "sec(x)")
  answer(tab, "sec^2(x)")
  if each(true, false) {
    tab.double_click("Take it apart")
  } else {
    tab.key_down("enter")
    tab.key_repeat("enter")
    tab.key_up("enter")
  }

  expect tab.is_visible("Not right, and the piece is found")
}
