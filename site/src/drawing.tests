// Reads a formula back from the MathML that's on the page. It knows nothing of Notation or of the
// formula's label, and takes only what an eye would see, so an <mrow> groups nothing.
import test_tabs { BrowserTab, css }
import ./math/compare { compare }
import ./math/expr { Expr }
import ./math/parse { parse }
import ./math/points { fixed_points }

// The formula that's drawn in the one element that matches, as it would be typed.
pub fn drawn(tab: BrowserTab, selector: Str) -> Text {
  expect tab.count(css(selector)) == 1
  children(tab, selector).join("")
}

// Whether the formula, less any d/dx in front, is this function.
pub fn is_drawn_as(tab: BrowserTab, selector: Str, expr: Expr) -> Bool {
  text = drawn(tab, selector)
  seen = parse(text.strip_prefix("((d)/(dx))") else text)
  compare(seen, expr, fixed_points) == compare(expr, expr, fixed_points)
}

fn children(tab: BrowserTab, parent: Str) -> List<Text> {
  List.filled_by(
    tab.count(css("{parent} > *")),
    i => element(tab, "{parent} > :nth-child({i + 1})"),
  )
}

fn element(tab: BrowserTab, selector: Str) -> Text {
  if tab.texts(css("{selector}:is(mi, mn, mo)")) is [text] { return text }

  tag = ["span", "mrow", "math", "msup", "mfrac", "msqrt", "mspace"].first_where(
    name => tab.count(css("{selector}:is({name})")) == 1
  ) else panic("{selector} is hidden, or isn't MathML that this can read")
  parts = children(tab, selector)
  match (tag, parts[..]) {
    ("span" | "mrow" | "math", _) => parts.join("")
    ("msup", [base, exponent]) => "{base}^({exponent})"
    ("mfrac", [top, bottom]) => "(({top})/({bottom}))"
    ("msqrt", _) => "√({parts.join("")})"
    ("mspace", []) => " "
    else => panic("{selector} has the wrong number of parts")
  }
}
