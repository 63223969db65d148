import test_tabs { BrowserTab, css, open_tab }
import ../drawing { drawn }
import ../drill/examples { inner_forgotten }
import ../driving { answer, answer_rightly, ask_own, finish_ladder, question, take_apart, totals }

with test_tabs

// The question that has come back, which has to be open, with nothing highlighted or typed.
fn missed(tab: BrowserTab) -> Text {
  expect tab.texts(css(".topic")) == ["The one you missed"]
  expect tab.count(css(".drill .highlight")) == 0 and tab.value("Your derivative") == ""
  question(tab)
}

// A generated question is headed by its rule, as the picker names it.
fn is_new(tab: BrowserTab) -> Bool {
  tab.texts(css(".picker button > span")).has(tab.texts(css(".topic"))[0])
    and tab.is_visible("Check")
}

const forgets_the_two = "e^(2x) + x e^(2x)"

// A tab with the verdict that starts a ladder for e^(2x).
fn slipped_tab() -> BrowserTab {
  tab = open_tab("/")
  ask_own(tab, "x e^(2x)")
  answer(tab, forgets_the_two)
  tab
}

test "the first question comes back after its ladder, lasts through a reload, and can be skipped" {
  set_time_limit(120s)
  tab = open_tab("/")
  answer(tab, inner_forgotten)
  finish_ladder(tab, "sin(3x)")
  expect tab.is_focused("Back to the question")
  tab.click("Back to the question")
  expect missed(tab) == "x^2 sin(3x)" and tab.is_focused("Your derivative")
  tab.reload()
  expect missed(tab) == "x^2 sin(3x)"
  for _ in 0..2 {
    tab.click("Skip")
    expect is_new(tab)
  }

  expect totals(tab) == ["5", "4", "1", "1"]
}

test "a right answer to the one that was missed is counted and listed, but earns no dot" {
  set_time_limit(120s)
  tab = slipped_tab()
  finish_ladder(tab, "e^(2x)")
  tab.click("Back to the question")
  expect missed(tab) == "x e^(2x)" and tab.count(css(".lit")) == 1
  answer(tab, "e^(2x)(1 + 2x)")
  expect tab.is_visible("Right") and tab.count(css(".lit")) == 1
  expect totals(tab) == ["6", "5", "1", "1"]
  tab.click("Next question")
  expect is_new(tab)
  tab.click("Your record")
  expect tab.texts(css(".history .outcome"))
    == List<Text>.filled(5, "Right") + ["Inner derivative forgotten"]
}

test "a question that's missed again comes back again" {
  set_time_limit(120s)
  tab = slipped_tab()
  finish_ladder(tab, "e^(2x)")
  tab.click("Back to the question")
  answer(tab, forgets_the_two)
  tab.click("Your record")
  expect tab.texts(css(".slips li span")) == ["Inner derivative forgotten"]
  expect tab.texts(css(".slips li b")) == ["2"]
  tab.click("Drill")
  finish_ladder(tab, "e^(2x)")
  tab.click("Back to the question")
  expect missed(tab) == "x e^(2x)" and totals(tab) == ["10", "8", "2", "2"]
}

test "questions that were taken apart come back whole, in the order that they fell due" {
  set_time_limit(120s)
  tab = open_tab("/")
  take_apart(tab, "x^2 ln(5)", "2x/5")
  answer(tab, "2x")
  tab.click("Next part")
  answer(tab, "1/5")
  finish_ladder(tab, "ln(5)")
  tab.click("Back to the question")
  expect missed(tab) == "x^2 ln(5)"
  take_apart(tab, "x sec(x)", "sec(x) + x sec^2(x)")
  answer(tab, "sec^2(x)")
  finish_ladder(tab, "sec(x)")
  tab.click("Back to the question")
  expect missed(tab) == "x^2 ln(5)"
  tab.click("Skip")
  expect missed(tab) == "x sec(x)"
  tab.click("Skip")
  expect is_new(tab)
}

test "a ladder whose piece is the whole question brings nothing back" {
  set_time_limit(120s)
  tab = open_tab("/")
  ask_own(tab, "sin(3x)")
  answer(tab, "cos(3x)")
  finish_ladder(tab, "sin(3x)")
  tab.click("Next question")
  expect is_new(tab)
}

test "a ladder that's left brings nothing back" {
  set_time_limit(120s)
  tab = slipped_tab()
  tab.click("Try that piece alone")
  answer_rightly(tab)
  tab.click("Next rung")
  tab.click("Leave this ladder")
  expect is_new(tab)
  tab.click("Skip")
  expect is_new(tab)
}

test "a ladder that's restarted and reloaded still brings back its question, and not the rung" {
  set_time_limit(120s)
  tab = slipped_tab()
  tab.click("Try that piece alone")
  answer(tab, "e^(2x)")
  tab.reload()
  finish_ladder(tab, "e^(2x)")
  tab.click("Back to the question")
  expect missed(tab) == "x e^(2x)"
  tab.click("Skip")
  expect is_new(tab)
}

test "choosing a rule puts a question off, unreadable input leaves it, and its solution ends it" {
  set_time_limit(120s)
  tab = slipped_tab()
  finish_ladder(tab, "e^(2x)")
  tab.click(css(".picker span", text: "Quotient rule"))
  expect tab.texts(css(".topic")) == ["Quotient rule"]
  tab.click("Skip")
  expect missed(tab) == "x e^(2x)"
  before = tab.stored(:local, "derivatives")
  answer(tab, "e^(2x) +")
  expect tab.has_text(css(".complaint"), "Your record hasn't changed.")
  expect tab.stored(:local, "derivatives") == before
  tab.click("Show the solution")
  tab.click("Next question")
  expect tab.texts(css(".topic")) == ["Quotient rule"] and tab.is_visible("Check")
}

test "a search, a ladder and a question that's due all last through a reload, and come in that order" {
  set_time_limit(120s)
  tab = open_tab("/")
  answer(tab, inner_forgotten)
  finish_ladder(tab, "sin(3x)")
  ask_own(tab, "x e^(2x)")
  answer(tab, forgets_the_two)
  tab.click("Try that piece alone")
  answer_rightly(tab)
  take_apart(tab, "x^2 ln(5)", "2x/5")
  answer(tab, "2x")
  tab.click("Next part")
  tab.reload()
  expect question(tab) == "ln(5)" and tab.is_visible("Taking it apart: one part alone")
  expect totals(tab) == ["9", "6", "2", "1"] and tab.count(css(".lit")) == 0
  tab.click("Stop")
  expect tab.is_visible("Rung 2 of 4: the piece inside something larger")
  expect drawn(tab, ".question .highlight") == "e^(2x)"
  tab.click("Leave this ladder")
  expect missed(tab) == "x^2 sin(3x)"
}

test "two tabs share what's due, and one that missed a skip can't skip the next question too" {
  set_time_limit(120s)
  other = open_tab("/", browser: "other")
  answer(other, inner_forgotten)
  ask_own(other, "x sin(3x)")
  answer(other, "sin(3x) + x cos(3x)")
  finish_ladder(other, "sin(3x)")
  other.click("Back to the question")
  tab = open_tab("/")
  tab.store(:local, "derivatives", other.stored(:local, "derivatives"))
  expect missed(tab) == "x^2 sin(3x)"
  tab.type("Your derivative", "half an ans")
  other.click("Skip")
  tab.store(:local, "derivatives", other.stored(:local, "derivatives"), is_heard: false)
  tab.click("Skip")
  expect missed(tab) == "x sin(3x)"
  expect tab.stored(:local, "derivatives") == other.stored(:local, "derivatives")
}
