// Steps and questions that the page tests share.
import test_tabs { BrowserTab, css }
import ./drawing { is_drawn_as }
import ./math/derivative { derivative }
import ./math/notation { written }
import ./math/parse { parse, reading }

pub fn answer(tab: BrowserTab, typed: Str) {
  tab.type("Your derivative", typed)
  tab.click("Check")
}

// What a formula shows, as it would be typed. That's its label, so this checks that the drawing
// says the same. A rule's letters can't be read as a function, and formula.tests looks at those.
pub fn formula(tab: BrowserTab, selector: Str) -> Text {
  label = tab.attribute(css(selector), "aria-label") else panic("a formula has a label")
  if reading(label.replace("d/dx ", "")) is some(expr) { expect is_drawn_as(tab, selector, expr) }
  label
}

pub fn question(tab: BrowserTab) -> Text { formula(tab, ".question").replace("d/dx ", "") }

// Answers whatever is on the screen, without simplifying.
pub fn answer_rightly(tab: BrowserTab) { answer(tab, written(derivative(parse(question(tab))))) }

// Answers this many rungs rightly, starting with the one that's asked, and stops at the last
// verdict.
pub fn climb(tab: BrowserTab, rungs: Int) {
  for climbed in 0..rungs {
    if climbed > 0 { tab.click("Next rung") }
    answer_rightly(tab)
  }
}

// From the verdict that starts the piece's ladder, this answers its four rungs rightly.
pub fn finish_ladder(tab: BrowserTab, piece: Str) {
  tab.click("Try that piece alone")
  expect question(tab) == piece
  climb(tab, 4)
}

pub fn ask_own(tab: BrowserTab, expression: Str) {
  tab.click("An expression of your own…")
  tab.type("Expression in x", expression)
  tab.click("Ask me this")
}

// Answers an expression of one's own wrongly, and takes it apart.
pub fn take_apart(tab: BrowserTab, own: Str, typed: Str) {
  ask_own(tab, own)
  answer(tab, typed)
  tab.click("Take it apart")
}

// The answers, how many were right and traced, and the ladders climbed.
pub fn totals(tab: BrowserTab) -> List<Text> {
  tab.click("Your record")
  figures = tab.texts(css(".progress dd"))
  tab.click("Drill")
  figures
}

// What the page says when it has set a saved record aside.
pub const unread_notice = "Your saved record couldn't be read, so the drill has started afresh. "
  + "The old text is kept in this browser."
