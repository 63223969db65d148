import test_tabs { css, open_tab }
import ../driving { answer, answer_rightly, ask_own, formula, question }

with test_tabs

test "a slip is highlighted in the question, beside its rule and its replay" {
  tab = open_tab("/")
  expect tab.count(css(".question .highlight")) == 0
  answer(tab, "x(2sin 3x + x cos 3x)")
  expect tab.is_visible("One slip explains it")
  expect tab.texts(css(".question .highlight")) == ["sin(3x)"]
  expect formula(tab, ".given .formula") == "x (2 sin(3x) + x cos(3x))"
  expect tab.has_text(css(".slip h3"), "Inner derivative forgotten")
  expect formula(tab, ".slip .piece") == "sin(3x)" and tab.count(css(".question.faint")) == 0
  expect tab.texts(css(".slip > p")) == ["The inside changes too, so multiply by its derivative."]
  expect formula(tab, ".faulty .slope") == "cos(u)"
  expect formula(tab, ".true .slope") == "cos(u) u′"
  expect formula(tab, ".replayed .formula") == "2x sin(3x) + x^2 cos(3x)"
  expect tab.has_text(css(".alternative"), "constant factor dropped")
  expect formula(tab, ".alternative .formula") == "3x"
  tab.click("Try that piece alone")
  expect question(tab) == "sin(3x)"
}

test "two slips are both shown" {
  tab = open_tab("/")
  answer(tab, "-6x cos(3x)")
  expect tab.is_visible("Two slips explain it") and tab.count(css(".slip")) == 2
  expect tab.texts(css(".question .highlight")) == ["x2sin(3x)", "sin(3x)"]
  tab.click("Your record")
  expect tab.texts(css(".history .outcome"))
    == ["Product taken factor by factor; Minus sign given to sine"]
}

test "of four slips that give the answer, the likeliest is highlighted and two more are named" {
  tab = open_tab("/")
  ask_own(tab, "sin(sin(sin(sin(x))))")
  answer(tab, "-cos(sin sin sin x) cos(sin sin x) cos(sin x) cos(x)")
  expect tab.texts(css(".question .highlight")) == ["sin(x)"]
  expect tab.count(css(".alternative")) == 2
  expect formula(tab, ".replayed + .alternative .formula") == "sin(sin(x))"
  expect formula(tab, ".alternative + .alternative .formula") == "sin(sin(sin(x)))"
}

test "a habit is shown at each place where it struck" {
  tab = open_tab("/")
  ask_own(tab, "sin(2x) + cos(3x) + ln(5x)")
  answer(tab, "cos(2x) - sin(3x) + 1/(5x)")
  expect tab.is_visible("One slip, made three times, explains it")
  expect tab.texts(css(".question .highlight")) == ["sin(2x)", "cos(3x)", "ln(5x)"]
}

test "an answer that no fault reproduces gets a counterexample, and no diagnosis" {
  tab = open_tab("/")
  answer(tab, "x + 10")
  expect tab.is_visible("Not right, and no usual slip explains it")
  expect tab.count(css(".slip")) == 0 and tab.count(css(".question .highlight")) == 0

  // 1.4 sin(2.1) + 1.47 cos(2.1) is 1.2085 - 0.7421.
  expect tab.is_visible("At x = 0.7, your answer is 10.70 and the true slope is 0.47.")
  tab.reload()
  tab.click("Try again")
  expect tab.value("Your derivative") == "x + 10" and tab.is_focused("Your derivative")
}

test "a right answer is shown a tidy form, unless it's in that form already" {
  tab = open_tab("/")
  answer(tab, "2x sin(3x) + 3sqrt(x)^4 cos(3x)")
  expect formula(tab, ".also .formula") == "2x sin(3x) + 3x^2 cos(3x)"
  expect tab.is_visible("It equals the derivative at all 65 points compared.")

  other = open_tab("/", browser: "other")
  answer(other, "2x sin(3x) + 3x^2 cos(3x)")
  expect other.count(css(".also")) == 0
  expect other.is_visible("It equals the derivative at all 126 points compared.")
}

test "each rise or hidden x that's far from 0 adds twelve to the points that are compared" {
  worked: List<(Text, Text, Int)> = [
    ("tanh(2x - 100)", "2sech^2(2x - 100)", 138),
    ("x + e^(-(x - 50)^2)", "1 - 2(x - 50)e^(-(x - 50)^2)", 138),
    ("x + e^(-(x - 50)^2) + tanh(2x + 60)", "1 - 2(x - 50)e^(-(x - 50)^2) + 2sech^2(2x + 60)", 150),
  ]
  tab = open_tab("/")
  for (own, typed, count) in worked {
    ask_own(tab, own)
    answer(tab, typed)
    expect tab.is_visible("It equals the derivative at all {count} points compared.")
  }
}

test "an answer that's only wrong at a rise or a hidden x is quoted a point there" {
  tab = open_tab("/")
  ask_own(tab, "tanh(2x - 100)")
  answer(tab, "1 - tanh^2(2x - 100)")
  expect tab.is_visible("At x = 51.18031498721, your answer is 0.03 and the true slope is 0.07.")
  ask_own(tab, "x + e^(-(x - 50)^2)")
  answer(tab, "1")
  expect tab.is_visible("At x = 51.34306399532, your answer is 1.00 and the true slope is 0.56.")
}

test "a constant that's differentiated is highlighted, asked alone, and then nested" {
  tab = open_tab("/")
  ask_own(tab, "x^2 + ln(5)")
  answer(tab, "2x + 1/5")
  expect tab.is_visible("One slip explains it")
  expect tab.has_text(css(".slip h3"), "Constant differentiated")
  expect tab.texts(css(".question .highlight")) == ["ln(5)"]
  expect formula(tab, ".faulty .slope") == "1/c" and formula(tab, ".true .slope") == "0"
  expect tab.has_text(css(".slip > p"), "With no x in it, it's just a number")

  tab.click("Try that piece alone")
  expect question(tab) == "ln(5)"
  answer(tab, "1/5")
  expect tab.has_text(css(".slip h3"), "Constant differentiated")
  for look in ["Worked solution", "Slips tried", "Graph"] { tab.click(look) }
  tab.click("Try that piece alone")
  expect question(tab) == "ln(5)" and tab.is_visible("Rung 1 of 4: the piece alone")

  answer(tab, "0")
  var below = "ln(5)"
  for _ in 0..3 {
    expect tab.is_visible("Right")
    tab.click("Next rung")
    expect question(tab).contains("ln(5)") and question(tab).size > below.size
    below = question(tab)
    answer_rightly(tab)
  }

  expect tab.is_visible("Right, and that's the top of the ladder")
  tab.click("Rulebook")
  expect tab.has_text(css("#about-sums li:last-child h3"), "Constant differentiated")
  expect tab.texts(css("#about-sums .made")) == ["You, 2 times"]
  expect formula(tab, "#about-sums li:last-child .not .formula") == "1/5"
}

test "a differentiated constant factor or power is highlighted, and a kept one is called kept" {
  slips: List<(Text, Text, Text, Text)> = [
    ("x^2 ln(5)", "2x ln(5) + x^2/5", "Constant differentiated", "ln(5)"),
    ("x^2 - e^2", "2x - 2e", "Constant differentiated", "e^2"),
    ("x^2 - e^2", "2x - e^2", "Constant term kept", "x^2 - e^2"),
  ]
  tab = open_tab("/")
  for (own, typed, title, piece) in slips {
    ask_own(tab, own)
    answer(tab, typed)
    expect tab.is_visible("One slip explains it")
    expect tab.has_text(css(".slip h3"), title) and formula(tab, ".slip .piece") == piece
  }
}
