import test_tabs { BrowserTab, css, open_tab }
import ../driving { answer, answer_rightly, ask_own }

with test_tabs

fn path(tab: BrowserTab, selector: Str) -> Text {
  tab.attribute(css(selector), "d") else panic("a path has an outline")
}

test "a right answer lies along the derivative" {
  tab = open_tab("/")
  answer_rightly(tab)
  expect path(tab, ".answer") == path(tab, ".truth") and path(tab, ".truth").size > 1000
  expect tab.count(css("figure circle")) > 20
}

test "an answer of 0 lies along the x axis, and the derivative doesn't" {
  tab = open_tab("/")
  answer(tab, "0")
  axis = tab.attribute(css(".axis[x1='0']"), "y1")?.to_float() else panic("it's a number")
  expect path(tab, ".answer").words().list().all(point => point.ends_with(",{axis.to_fixed(1)}"))
  expect tab.attribute(css("circle:first-of-type"), "cy")?.to_float() == axis
  expect path(tab, ".answer") != path(tab, ".truth")
}

test "the graph reaches the x that's quoted as wrong" {
  tab = open_tab("/")
  ask_own(tab, "|x - 20|")
  answer(tab, "-1")
  expect tab.has_text(css(".evidence"), "At x = 69.44")
  expect tab.texts(css("figure text")).has("69") and tab.texts(css("figure text")).has("70")
  expect path(tab, ".answer") != path(tab, ".truth")
}

test "the graph says when an answer is above or below it" {
  tab = open_tab("/")
  captions: List<(Text, Text)> = [
    ("2x + 1000", "Your answer is above the picture"),
    ("2x - 1000", "Your answer is below the picture"),
    ("2x + 10", "Your answer"),
  ]
  for (typed, caption) in captions {
    ask_own(tab, "x^2")
    answer(tab, typed)
    expect tab.texts(css("figcaption span")) == ["The derivative", caption, "A sample point"]
  }
}

fn measure(tab: BrowserTab, dot: Int, name: Str) -> F64 {
  tab.attribute(css("circle:nth-of-type({dot + 1})"), name)?.to_float() else panic("it's a number")
}

test "no two sample dots overlap" {
  tab = open_tab("/")
  ask_own(tab, "x^2 + ln(5)")
  answer(tab, "2x + 1/5")
  count = tab.count(css("figure circle"))
  dots = List.filled_by(count, i => (measure(tab, i, "cx"), measure(tab, i, "cy")))
  diameter = 2.0 * measure(tab, 0, "r")
  expect count > 20
  for i, dot in dots {
    expect dots[..i].all(other => (dot.0 - other.0).hypot(dot.1 - other.1) > diameter)
  }
}
