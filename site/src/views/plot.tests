import test_tabs { BrowserTab, css, open_tab }
import ../driving { answer, answer_rightly, ask_own }

with test_tabs

fn path(tab: BrowserTab, selector: Str) -> Text {
  tab.attribute(css(selector), "d") else panic("a path has an outline")
}

test "a right answer lies along the derivative" {
  tab = open_tab("/")
  answer_rightly(tab)
  expect path(tab, ".answer") == path(tab, ".truth") and path(tab, ".truth").size > 1000
  expect tab.count(css("figure circle")) > 20
}

test "an answer of 0 lies along the x axis, and the derivative doesn't" {
  tab = open_tab("/")
  answer(tab, "0")
  axis = tab.attribute(css(".axis[x1='0']"), "y1")?.to_float() else panic("it's a number")
  expect path(tab, ".answer").words().list().all(point => point.ends_with(",{axis.to_fixed(1)}"))
  expect tab.attribute(css("circle:first-of-type"), "cy")?.to_float() == axis
  expect path(tab, ".answer") != path(tab, ".truth")
}

test "the graph reaches the x that's quoted as wrong" {
  tab = open_tab("/")
  ask_own(tab, "|x - 20|")
  answer(tab, "-1")
  expect tab.has_text(css(".evidence"), "At x = 69.44")
  expect tab.texts(css("figure text")).has("69") and tab.texts(css("figure text")).has("70")
  expect path(tab, ".answer") != path(tab, ".truth")
}
