import test_tabs { css, open_tab, role }
import ../driving { answer, ask_own, formula, question }

with test_tabs

test "the preview shows how the answer is being read" {
  tab = open_tab("/")
  expect question(tab) == "x^2 sin(3x)" and tab.is_focused("Your derivative")
  tab.type("Your derivative", "2xsin3x/x²")
  expect formula(tab, ".preview") == "(2x sin(3x))/x^2"
  expect tab.texts(css(".preview mfrac > *")) == ["2xsin(3x)", "x2"]
  tab.type("Your derivative", "2x +")
  expect tab.count(css(".preview")) == 0 and tab.count(role(:alert)) == 0
}

test "unreadable input gets advice, which goes when it's edited" {
  tab = open_tab("/")
  answer(tab, "cos(3x")
  expect tab.has_text(role(:alert), "A bracket is opened and never closed.")
  expect tab.value("Your derivative") == "cos(3x" and tab.is_focused("Your derivative")
  tab.type("Your derivative", "cos(3x)")
  expect tab.count(role(:alert)) == 0
}

test "an answer that can't be marked says why" {
  tab = open_tab("/")
  answer(tab, "")
  expect tab.has_text(role(:alert), "Type an expression first.")
  answer(tab, "1/0")
  expect tab.has_text(role(:alert), "undefined almost everywhere")
  answer(tab, "2x sin(3x) + 2.999x^2 cos(3x)")
  expect tab.has_text(role(:alert), "looks rounded")
  answer(tab, "2x sin(3x) + 3x^3 cos(3x)/1x")
  expect formula(tab, ".complaint .formula") == "2x sin(3x) + (3x^3 cos(3x))/(1x)"
}

test "a dot for times is unreadable, and changes nothing" {
  tab = open_tab("/")
  ask_own(tab, "sin(x^2)")
  before = tab.stored(:local, "derivatives")
  answer(tab, "cos(x^2).2x")
  expect tab.has_text(role(:alert), "Write * for times, or a 0 in front of “.2”.")
  expect tab.stored(:local, "derivatives") == before
  ask_own(tab, "x^2/4")
  answer(tab, ".5x")
  expect tab.is_visible("Right")
}

test "a root or a logarithm that was meant to take just its number gets Did you mean, and no mark" {
  meanings: List<(Text, Text, Text)> = [
    ("sqrt(3) x^2", "2√3x", "2 sqrt(3) x"), ("x^2 ln(3)", "2 ln3 x", "2 ln(3) x"),
  ]
  tab = open_tab("/")
  for (own, typed, meant) in meanings {
    ask_own(tab, own)
    before = tab.stored(:local, "derivatives")
    answer(tab, typed)
    expect tab.count(role(:alert), showing: "Did you mean") == 1
    expect formula(tab, ".complaint .formula") == meant
    expect tab.stored(:local, "derivatives") == before
  }

  ask_own(tab, "sqrt(3x)")
  answer(tab, "3/(2√3x)")
  expect tab.is_visible("Right")
}

test "an answer that's only wrong where it's too large to work out says so, and changes nothing" {
  tab = open_tab("/")
  ask_own(tab, "e^(((3x + 5)^6 + cos(x))/(x + 4))")
  before = tab.stored(:local, "derivatives")
  answer(
    tab,
    "e^(((3x - 5)^6 + cos(x))/(x + 4)) ((18(3x + 5)^5 - sin(x))(x + 4) - (3x + 5)^6 - cos(x))/(x + 4)^2",
  )
  expect tab.has_text(
    role(:alert),
    "At x = −0.6 that differs from the true slope, but the numbers there are too large",
  )
  expect tab.stored(:local, "derivatives") == before
}

test "a divisor that lacks brackets gets Did you mean, though the other fractions need none" {
  meanings: List<(Text, Text, Text)> = [
    ("x^(3/2) + sqrt(x)", "3/2 x^(1/2) + 1/2sqrt(x)", "3/2 x^(1/2) + 1/(2 sqrt(x))"),
    ("x^(-(1/3)) + 3 sqrt(x)", "-1/3 x^(-4/3) + 3/2sqrt(x)", "(-1)/3 x^((-4)/3) + 3/(2 sqrt(x))"),
    (
      "sqrt(x) sin(x)",
      "1/2sqrt(x) sin(x) + sqrt(x) cos(x)",
      "1/(2 sqrt(x)) sin(x) + sqrt(x) cos(x)",
    ),
    ("x^(3/2) + ln(x)/3", "3/2 x^(1/2) + 1/3x", "3/2 x^(1/2) + 1/(3x)"),
    ("sqrt(x) + sqrt(x + 1)", "1/2sqrt(x) + 1/2sqrt(x + 1)", "1/(2 sqrt(x)) + 1/(2 sqrt(x + 1))"),
  ]
  tab = open_tab("/")
  for (own, typed, meant) in meanings {
    ask_own(tab, own)
    before = tab.stored(:local, "derivatives")
    answer(tab, typed)
    expect tab.count(role(:alert), showing: "Did you mean") == 1
    expect formula(tab, ".complaint .formula") == meant
    expect tab.stored(:local, "derivatives") == before
  }
}

test "a divisor whose factors are joined by * gets Did you mean, unless two of them need brackets" {
  tab = open_tab("/")
  ask_own(tab, "sqrt(x)")
  before = tab.stored(:local, "derivatives")
  answer(tab, "1/2*sqrt(x)")
  expect tab.count(role(:alert), showing: "Did you mean") == 1
  expect formula(tab, ".complaint .formula") == "1/(2 sqrt(x))"
  expect tab.stored(:local, "derivatives") == before

  ask_own(tab, "sqrt(x) + sqrt(x + 1)")
  answer(tab, "1/2*sqrt(x) + 1/2*sqrt(x + 1)")
  expect tab.is_visible("Two slips explain it")
  expect tab.count(css(".slip h3"), showing: "Exponent not lowered") == 2
  expect formula(tab, ".slip:nth-of-type(1) .piece") == "sqrt(x)"
  expect formula(tab, ".slip:nth-of-type(2) .piece") == "sqrt(x + 1)"
}

test "a divisor and an exponent can both lack brackets, unless the divisor has a * in it" {
  tab = open_tab("/")
  ask_own(tab, "sqrt(x) + e^(2x)")
  answer(tab, "1/2sqrt(x) + 2e^2x")
  expect tab.count(role(:alert), showing: "Did you mean") == 1
  expect formula(tab, ".complaint .formula") == "1/(2 sqrt(x)) + 2e^(2x)"
  answer(tab, "1/2*sqrt(x) + 2e^2x")
  expect tab.is_visible("Not right, and no usual slip explains it")
  expect tab.is_visible("At x = 0.7, your answer is 10.76 and the true slope is 8.71.")
}

test "an answer is only called rounded if it has a decimal, and is within 1.2%" {
  tab = open_tab("/")
  ask_own(tab, "3^x")
  before = tab.stored(:local, "derivatives")
  answer(tab, "1.09 * 3^x")
  expect tab.has_text(role(:alert), "a decimal in it looks rounded")
  expect tab.stored(:local, "derivatives") == before
  answer(tab, "1.08 * 3^x")
  expect tab.is_visible("Not right, and no usual slip explains it")
  tab.click("Try again")
  answer(tab, "11/10 * 3^x")
  expect tab.is_visible("Not right, and no usual slip explains it")
  expect tab.is_visible("At x = 0.7, your answer is 2.373 and the true slope is 2.370.")
}

test "an answer is marked if it's defined on half of the domain, and not if it's defined nowhere" {
  tab = open_tab("/")
  ask_own(tab, "x ln(x^2)")
  answer(tab, "2ln(x) + 2")
  expect tab.is_visible("It equals the derivative at all 65 points compared.")

  ask_own(tab, "cbrt(-x^2 - 1)")
  before = tab.stored(:local, "derivatives")
  answer(tab, "-2x/3 (-x^2 - 1)^(-2/3)")
  expect tab.has_text(role(:alert), "undefined almost everywhere")
  expect tab.stored(:local, "derivatives") == before
}
