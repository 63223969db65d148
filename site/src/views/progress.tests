import test_tabs { BrowserTab, css, open_tab }
import ../drill/examples { inner_forgotten }
import ../driving { answer, answer_rightly, finish_ladder, formula }

with test_tabs

// Nine answers: one untraced, three traced to slips, and five right, of which four are a ladder.
fn play_a_while(tab: BrowserTab) {
  answer(tab, "x + 10")
  tab.click("Try again")
  answer(tab, "2x +")
  answer(tab, "2x sin(3x) - 3x^2 cos(3x)")
  tab.click("Try that piece alone")
  answer(tab, "cos 3x")
  tab.click("Try that piece alone")
  answer(tab, "cos 3x")
  finish_ladder(tab, "sin(3x)")
  tab.click("Back to the question")
  tab.click("Show the solution")
  tab.click("Next question")
  tab.click("Skip")
  answer_rightly(tab)
}

test "the record adds up what was answered, and nothing else" {
  tab = open_tab("/")
  play_a_while(tab)
  tab.click("Your record")
  expect tab.texts(css(".progress dl dd")) == ["9", "5", "3", "1"]
  expect tab.texts(css(".slips li span"))
    == ["Inner derivative forgotten", "Minus sign given to sine"]
  expect tab.texts(css(".slips li b")) == ["2", "1"]
  expect tab.attribute(css(".slips li:last-child i"), "style")?.contains("50%") == true
  expect tab.texts(css(".history .outcome")) == [
    "Right", "Right", "Right", "Right", "Right", "Inner derivative forgotten",
    "Inner derivative forgotten", "Minus sign given to sine", "Wrong, not traced",
  ]
  expect formula(tab, ".history tbody tr:nth-child(6) td:nth-child(2) .formula") == "sin(3x)"
  expect formula(tab, ".history tbody tr:nth-child(6) td:nth-child(3) .formula") == "cos(3x)"
}

test "unreadable input leaves the record empty, and a half-typed answer waits" {
  tab = open_tab("/")
  answer(tab, "2x sin(")
  tab.click("Your record")
  expect tab.has_text(css(".empty"), "Nothing is recorded yet.") and not tab.is_visible("Check")
  tab.click("Drill")
  expect tab.value("Your derivative") == "2x sin("
}

test "the record is erased only once that's confirmed" {
  tab = open_tab("/")
  answer(tab, inner_forgotten)
  tab.click("Your record")
  tab.click("Erase my record")
  tab.click("Cancel")
  expect tab.texts(css(".progress dl dd")) == ["1", "0", "1", "0"]
  tab.click("Erase my record")
  tab.click("Erase")
  expect tab.has_text(css(".empty"), "Nothing is recorded yet.")
  tab.reload()
  expect tab.is_visible("Check") and tab.count(css(".ladder")) == 0
}
