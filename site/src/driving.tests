// Steps and questions that the page tests share.
import test_tabs { BrowserTab, css }

pub fn answer(tab: BrowserTab, typed: Str) {
  tab.type("Your derivative", typed)
  tab.click("Check")
}

// What a formula shows, as it would be typed.
pub fn formula(tab: BrowserTab, selector: Str) -> Text {
  tab.attribute(css(selector), "aria-label") else panic("a formula has a label")
}

pub fn question(tab: BrowserTab) -> Text { formula(tab, ".question").replace("d/dx ", "") }
