import test_tabs { css, open_tab }
import ./drill/examples { inner_forgotten }
import ./driving { answer, answer_rightly, ask_own, climb, question, take_apart, totals }

with test_tabs

test "an unsimplified answer is right, and the keyboard alone gets to the next question" {
  tab = open_tab("/")
  tab.type("Your derivative", "x*x*cos(3x)*3 + (x + x) sin 3x")
  tab.press("enter")
  expect tab.is_visible("Right")
  tab.press("enter")
  expect question(tab) != "x^2 sin(3x)"
  expect tab.value("Your derivative") == "" and tab.is_focused("Your derivative")
}

test "a reload comes back to the same verdict, and the same rung" {
  tab = open_tab("/")
  answer(tab, inner_forgotten)
  tab.reload()
  expect tab.texts(css(".question .highlight")) == ["sin(3x)"]
  tab.click("Try that piece alone")
  answer_rightly(tab)
  tab.click("Next rung")
  rung = question(tab)
  tab.reload()
  expect question(tab) == rung and tab.count(css(".ladder .climbed")) == 1
}

test "unreadable input changes nothing that's saved" {
  tab = open_tab("/")
  answer(tab, "2x +")
  expect tab.stored(:local, "derivatives") is none
  answer(tab, inner_forgotten)
  tab.click("Try that piece alone")
  before = tab.stored(:local, "derivatives")
  expect before is not none
  for typed in ["", "3cos(3x", "3 cos 3t", "¯\\_(ツ)_/¯", "1/0"] {
    answer(tab, typed)
    expect tab.has_text(css(".complaint"), "Your record hasn't changed.")
    expect tab.stored(:local, "derivatives") == before
  }
}

test "two tabs share one drill, so a question can't be answered in both" {
  (first, second) = (open_tab("/"), open_tab("/"))
  second.type("Your derivative", "6x cos(3x)")
  answer_rightly(first)
  expect second.is_visible("Right") and not second.is_visible("Check")
  second.click("Next question")
  expect question(first) == question(second) and second.value("Your derivative") == ""
}

test "a tab that missed a change can't answer a question that it isn't showing" {
  other = open_tab("/", browser: "other")
  other.click("Skip")
  tab = open_tab("/")
  tab.store(:local, "derivatives", other.stored(:local, "derivatives"), is_heard: false)
  answer(tab, inner_forgotten)
  expect question(tab) == question(other) and tab.is_visible("Check")
  tab.click("Your record")
  expect tab.has_text(css(".empty"), "Nothing is recorded yet.")
}

test "nor can it after the record was erased, when the questions' numbers start again" {
  other = open_tab("/", browser: "other")
  ask_own(other, "x^3")
  tab = open_tab("/")
  ask_own(tab, "x^2")
  tab.store(:local, "derivatives", other.stored(:local, "derivatives"), is_heard: false)
  answer(tab, "2x")
  expect question(tab) == "x^3" and tab.is_visible("Check") and tab.value("Your derivative") == ""
  tab.click("Your record")
  expect tab.has_text(css(".empty"), "Nothing is recorded yet.")
}

test "saved text that's damaged is set aside, and the drill starts afresh" {
  tab = open_tab("/")
  tab.store(
    :local,
    "derivatives",
    `{"ladders": [{"fault": "sine_sign", "piece": "x", "wraps": []}]}`,
  )
  tab.reload()
  expect question(tab) == "x^2 sin(3x)" and tab.count(css(".ladder")) == 0
  answer_rightly(tab)
  expect tab.is_visible("Right") and tab.stored(:local, "derivatives.unread") is not none
}

const notice = "Your saved record couldn't be read, so the drill has started afresh. "
  + "The old text is kept in this browser."

test "the page says when a saved record can't be read, until a move is saved" {
  tab = open_tab("/")
  expect not tab.is_visible(notice)
  tab.store(:local, "derivatives", `{"ladders": 7}`)
  tab.reload()
  expect question(tab) == "x^2 sin(3x)" and tab.is_visible(notice)
  expect tab.bounding_box(css(".alert")).y < tab.bounding_box(css(".question")).y
  answer_rightly(tab)
  expect tab.is_visible("Right") and not tab.is_visible(notice)
  tab.reload()
  expect tab.is_visible("Right") and not tab.is_visible(notice)
}

test "whatever is wrong with the saved text, it's reported and kept, and any saved move ends the notice" {
  set_time_limit(120s)
  damaged: List<(Text, Text)> = [
    ("", "Skip"),
    ("not JSON", "Show the solution"),
    (earlier_record.first_bytes(300), "A mix, leaning to weak rules"),
    (earlier_record.replace("inner_replaced", "from_a_later_page"), "Skip"),
    (earlier_record.replace(`"right":2`, `"right":9`), "Skip"),
  ]
  (text, button) = each(damaged)
  tab = open_tab("/")
  tab.store(:local, "derivatives", text)
  tab.reload()

  // None of these is a move that's saved.
  answer(tab, "2x +")
  tab.click("Rulebook")
  tab.click("Drill")
  expect tab.is_visible(notice)
  tab.reload()
  expect tab.is_visible(notice) and tab.stored(:local, "derivatives") == text

  tab.click(button)
  expect not tab.is_visible(notice) and tab.stored(:local, "derivatives.unread") == text
}

test "the notice stays while nothing can be saved" {
  tab = open_tab("/")
  tab.store(:local, "derivatives", "not JSON")
  tab.reload()
  tab.set_storage_full(true)
  answer_rightly(tab)
  expect tab.is_visible(notice) and tab.stored(:local, "derivatives") == "not JSON"
  tab.set_storage_full(false)
  tab.click("Next question")
  expect not tab.is_visible(notice) and tab.stored(:local, "derivatives.unread") == "not JSON"
}

// The page saved this before its points followed the question, and before it knew the fault of
// differentiating a constant or refused a dot for times.
const earlier_record = `{"number":5,"question":{"sum":[{"power":["x",{"whole":2}]},`
  + `{"call":["ln",{"whole":5}]}]},"origin":"own","stage":{"answered":"2x + 1/5"},`
  + `"is_first_try":true,"ladders":[{"fault":"inner_replaced","piece":{"call":["ln",`
  + `{"difference":["x",{"whole":4}]}]},"wraps":[{"plus":{"power":["x",{"whole":2}]}},`
  + `{"times":{"power":["x",{"whole":3}]}},{"inside":"ln"}],"step":1}],"record":{"answered":5,`
  + `"right":2,"traced":1,"ladders_climbed":0,"slips":[["inner_replaced",1]],"history":[`
  + `{"number":5,"question":{"sum":[{"power":["x",{"whole":2}]},{"call":["ln",{"whole":5}]}]},`
  + `"typed":"2x + 1/5","outcome":"untraced"},{"number":4,"question":{"call":["ln",`
  + `{"difference":["x",{"whole":4}]}]},"typed":"1/(x - 4)","outcome":"right"},{"number":3,`
  + `"question":{"call":["ln",{"difference":["x",{"whole":4}]}]},"typed":"1/x","outcome":`
  + `{"traced":["inner_replaced"]}},{"number":2,"question":{"call":["sin",{"power":["x",`
  + `{"whole":2}]}]},"typed":"cos(x^2).2x","outcome":"untraced"},{"number":1,"question":`
  + `{"product":[{"power":["x",{"whole":2}]},{"call":["sin",{"product":[{"whole":3},"x"]}]}]},`
  + `"typed":"2x sin(3x) + 3x^2 cos(3x)","outcome":"right"}],`
  + `"strengths":[["product",1],["chain",0]]}}`

test "a record that an earlier page saved opens whole, with its dots, history and ladders" {
  tab = open_tab("/")
  tab.store(:local, "derivatives", earlier_record)
  tab.reload()
  expect question(tab) == "x^2 + ln(5)" and tab.count(css(".lit")) == 1

  // Its last answer has a diagnosis now, but no ladder to go to.
  expect tab.is_visible("One slip explains it") and not tab.is_visible("Try that piece alone")
  tab.click("Your record")
  expect tab.texts(css(".progress dd")) == ["5", "2", "1", "0"]
  expect tab.texts(css(".history .outcome"))
    == ["Wrong, not traced", "Right", "Inside replaced by x", "Wrong, not traced", "Right"]
  tab.click("Drill")
  tab.click("Skip")
  expect question(tab) == "ln(x - 4) + x^2" and tab.count(css(".ladder .climbed")) == 1
  climb(tab, 3)
  expect tab.is_visible("Right, and that's the top of the ladder")
}

// The page saved this before an answer could be taken apart, when every ladder had a fault.
const record_on_a_rung = `{"number":3,"question":{"sum":[{"call":["sin",{"product":[{"whole":3},`
  + `"x"]}]},{"power":["x",{"whole":2}]}]},"origin":{"rung":{"fault":"inner_forgotten","piece":`
  + `{"call":["sin",{"product":[{"whole":3},"x"]}]},"wraps":[{"plus":{"power":["x",{"whole":2}]}},`
  + `{"inside":"sin"},{"times":{"power":["x",{"whole":3}]}}],"step":1}},"stage":{"answered":"100"},`
  + `"is_first_try":true,"ladders":[{"fault":"inner_forgotten","piece":{"call":["sin",{"product":`
  + `[{"whole":3},"x"]}]},"wraps":[{"plus":{"power":["x",{"whole":2}]}},{"inside":"sin"},{"times":`
  + `{"power":["x",{"whole":3}]}}],"step":1}],"record":{"answered":3,"right":1,"traced":1,`
  + `"ladders_climbed":0,"slips":[["inner_forgotten",1]],"history":[{"number":3,"question":{"sum":`
  + `[{"call":["sin",{"product":[{"whole":3},"x"]}]},{"power":["x",{"whole":2}]}]},"typed":"100",`
  + `"outcome":"untraced"},{"number":2,"question":{"call":["sin",{"product":[{"whole":3},"x"]}]},`
  + `"typed":"3cos(3x)","outcome":"right"},{"number":1,"question":{"product":[{"power":["x",`
  + `{"whole":2}]},{"call":["sin",{"product":[{"whole":3},"x"]}]}]},"typed":`
  + `"2x sin(3x) + x^2 cos(3x)","outcome":{"traced":["inner_forgotten"]}}],`
  + `"strengths":[["chain",0]]}}`

test "a dead end that an earlier page saved opens whole, and can be taken apart" {
  tab = open_tab("/")
  tab.store(:local, "derivatives", record_on_a_rung)
  tab.reload()
  expect tab.has_text(css(".ladder"), "Inner derivative forgotten")
  tab.click("Take it apart")
  expect question(tab) == "sin(3x)"
  tab.click("Stop")
  expect question(tab) == "sin(3x) + x^2" and tab.count(css(".ladder .climbed")) == 1

  // Only the question's number and its stage have changed, and nothing is to come back.
  rest = record_on_a_rung.strip_prefix(`{"number":3`) else panic("it starts with its number")
  expect tab.stored(:local, "derivatives")
    == `{"number":5`
      + rest
        .replace(`{"answered":"100"}`, `"asking"`)
        .replace(`"step":1`, `"step":1,"brings_back":[]`)
        .replace(`,"record":`, `,"due":[],"record":`)
}

// The page saved these before a missed question came back. Each has a ladder that x² sin(3x)
// started, and is at the first step of a search: of that ladder's rung, or of one's own x sec(x).
const search_of_a_rung = `{"number":3,"question":{"product":[{"whole":3},"x"]},"origin":{"step":[`
  + `{"whole":{"call":["sin",{"product":[{"whole":3},"x"]}]},"suspect":{"place":[],"expr":{"call":`
  + `["sin",{"product":[{"whole":3},"x"]}]}},"mistake":"100","solved":[],"progress":{"next":`
  + `{"place":[0],"expr":{"product":[{"whole":3},"x"]}}}},[0]]},`
  + saved_after_missing(`{"call":["sin",{"product":[{"whole":3},"x"]}]}`)

const search_of_own = `{"number":3,"question":{"call":["sec","x"]},"origin":{"step":[{"whole":`
  + `{"product":["x",{"call":["sec","x"]}]},"suspect":{"place":[],"expr":{"product":["x",{"call":`
  + `["sec","x"]}]}},"mistake":"100","solved":[],"progress":{"next":{"place":[1],"expr":{"call":`
  + `["sec","x"]}}}},[1]]},`
  + saved_after_missing(`{"product":["x",{"call":["sec","x"]}]}`)

fn saved_after_missing(expr: Str) -> Text {
  `"stage":"asking","is_first_try":true,"ladders":[{"fault":"inner_forgotten","piece":{"call":`
    + `["sin",{"product":[{"whole":3},"x"]}]},"wraps":[{"plus":{"power":["x",{"whole":3}]}},`
    + `{"times":"x"},{"inside":"sin"}],"step":0}],"record":{"answered":2,"right":0,"traced":1,`
    + `"ladders_climbed":0,"slips":[["inner_forgotten",1]],"history":[{"number":2,"question":`
    + expr
    + `,"typed":"100","outcome":"untraced"},{"number":1,"question":{"product":[{"power":["x",`
    + `{"whole":2}]},{"call":["sin",{"product":[{"whole":3},"x"]}]}]},"typed":`
    + `"2x sin(3x) + x^2 cos(3x)","outcome":{"traced":["inner_forgotten"]}}],`
    + `"strengths":[["chain",0]]}}`
}

test "an earlier page's ladder brings nothing back, and nor does its search of a rung" {
  set_time_limit(120s)
  is_own = each(false, true)
  tab = open_tab("/")
  tab.store(:local, "derivatives", if is_own { search_of_own } else { search_of_a_rung })
  tab.reload()
  expect not tab.is_visible(notice) and totals(tab) == ["2", "0", "1", "0"]
  tab.click("I don't know")
  tab.click("Try that piece alone")
  climb(tab, 8)
  if is_own {
    tab.click("Back to the question")
    expect question(tab) == "x sec(x)"
    answer_rightly(tab)
  }

  expect tab.texts(css(".outcome button")) == ["Next question"]
}

// The page saved this when it blamed a divisor's missing brackets on a slip, and when a ladder's
// rungs could hide its slip.
const hiding_record = `{"number":4,"question":{"sum":[{"power":["x",{"quotient":[{"whole":3`
  + `},{"whole":2}]}]},{"call":["sqrt","x"]}]},"origin":"own","stage":{"answered":"3/2 x^(1/2) + `
  + `1/2sqrt(x)"},"is_first_try":true,"ladders":[{"fault":"exponent_not_lowered","piece":{"call":`
  + `["sqrt","x"]},"wraps":[{"plus":{"product":[{"whole":5},"x"]}},{"times":{"call":["cos","x"]}}`
  + `,{"inside":"ln"}],"step":0,"brings_back":[{"sum":[{"power":["x",{"quotient":[{"whole":3},{"w`
  + `hole":2}]}]},{"call":["sqrt","x"]}]}]},{"fault":"first_term_only","piece":{"product":[{"powe`
  + `r":["e",{"negation":"x"}]},{"call":["sqrt",{"difference":["x",{"whole":60}]}]}]},"wraps":[{"`
  + `plus":"x"},{"plus":"x"},{"plus":"x"}],"step":1,"brings_back":[]}],"due":[],"record":{"answer`
  + `ed":3,"right":1,"traced":2,"ladders_climbed":0,"slips":[["first_term_only",1],["exponent_not`
  + `_lowered",1]],"history":[{"number":3,"question":{"sum":[{"power":["x",{"quotient":[{"whole":`
  + `3},{"whole":2}]}]},{"call":["sqrt","x"]}]},"typed":"3/2 x^(1/2) + 1/2sqrt(x)","outcome":{"tr`
  + `aced":["exponent_not_lowered"]}},{"number":2,"question":{"product":[{"power":["e",{"negation`
  + `":"x"}]},{"call":["sqrt",{"difference":["x",{"whole":60}]}]}]},"typed":"e^(-x) (-1) sqrt(x -`
  + ` 60) + e^(-x) * 1/(2 sqrt(x - 60)) (1 - 0)","outcome":"right"},{"number":1,"question":{"prod`
  + `uct":[{"power":["e",{"negation":"x"}]},{"call":["sqrt",{"difference":["x",{"whole":60}]}]}]}`
  + `,"typed":"-e^(-x) sqrt(x - 60)","outcome":{"traced":["first_term_only"]}}],"strengths":[["pr`
  + `oduct",0],["powers",0]]}}`

test "a record opens whole, though its last answer would now get advice and its ladder new rungs" {
  tab = open_tab("/")
  tab.store(:local, "derivatives", hiding_record)
  tab.reload()
  expect question(tab) == "x^(3/2) + sqrt(x)" and tab.is_visible("From the inside out")
  expect totals(tab) == ["3", "1", "2", "0"] and tab.stored(:local, "derivatives") == hiding_record
  tab.click("Next rung")
  expect question(tab) == "sqrt(x)"
  tab.click("Leave this ladder")
  expect question(tab) == "e^(-x) sqrt(x - 60) + x" and tab.count(css(".ladder .climbed")) == 1
}

test "a reload comes back to the same step, verdict or found piece" {
  set_time_limit(120s)
  tab = open_tab("/")
  answer(tab, "100")
  tab.click("Take it apart")

  // Each is a button to press, or else an answer. The last ends the search in one of three ways.
  for move in ["2x", "Next part", "6cos(3x)", "Next part", each("3", "3x", "I don't know")] {
    if move is "Next part" | "I don't know" { tab.click(move) } else { answer(tab, move) }
    before = (tab.texts(css(".drill")), tab.texts(css(".highlight")))
    tab.reload()
    expect (tab.texts(css(".drill")), tab.texts(css(".highlight"))) == before
  }

  expect tab.is_visible("Try that piece alone") and tab.count(css(".waiting")) == 0
}

test "two tabs share one search, and one that missed a move can't make another in its place" {
  set_time_limit(120s)
  other = open_tab("/", browser: "other")
  take_apart(other, "sin(3x) x^2", "100")
  asking = other.stored(:local, "derivatives")
  answer(other, each("3cos(3x)", "100", "cos(3x)"))
  if each(false, true) { other.press("enter") }
  newest = other.stored(:local, "derivatives")

  tab = open_tab("/")
  for button in ["I don't know", "Check"] {
    tab.store(:local, "derivatives", asking)
    tab.type("Your derivative", "7")
    tab.store(:local, "derivatives", newest, is_heard: false)
    tab.click(button)
    expect tab.stored(:local, "derivatives") == newest
  }
}

test "if an update changes a step's verdict, it has no second try, and its buttons still work" {
  set_time_limit(120s)
  tab = open_tab("/")
  take_apart(tab, "sin(3x) x^2", "100")
  (given, is_over) = each(("100", false), ("cos(3x)", true))
  answer(tab, given)
  answered = tab.stored(:local, "derivatives") else panic("the moves were saved")
  for typed in ["3cos(3x)", "-3cos(3x)", "7", "3 +"] {
    saved = answered.replace(`"answered":"` + given + `"`, `"answered":"` + typed + `"`)
    tab.store(:local, "derivatives", saved)
    buttons = tab.texts(css(".outcome button"))
    expect saved != answered and not buttons.has("Try again") and not buttons.is_empty()
    expect is_over or tab.count(css(".solution, .closer")) == 0
    for button in buttons {
      tab.store(:local, "derivatives", saved)
      tab.click(button)
      expect tab.is_visible("Check")
    }
  }
}

test "a saved answer that this version wouldn't mark doesn't leave a field that does nothing" {
  tab = open_tab("/")
  tab.store(:local, "derivatives", `{"stage": {"answered": "2x sin(3x) + 2.999x^2 cos(3x)"}}`)
  tab.reload()
  expect question(tab) == "x^2 sin(3x)" and not tab.is_visible("Check")
  tab.click("Next question")
  answer_rightly(tab)
  expect tab.is_visible("Right")
}

test "whatever answer was saved, each button under the question does something" {
  set_time_limit(120s)
  tab = open_tab("/")
  answer(tab, inner_forgotten)
  tab.click("Try that piece alone")
  if each(true, false) { ask_own(tab, "sin(3x)") }
  asking = tab.stored(:local, "derivatives") else panic("the moves were saved")

  // These are right, diagnosed, undiagnosed, and unmarked for four reasons.
  for typed in ["3cos(3x)", "cos(3x)", "7", "3 +", "3x cos(3x)/1x", "2.999cos(3x)", "1/0"] {
    saved = asking.replace(`"asking"`, `{"answered":"` + typed + `"}`)
    tab.store(:local, "derivatives", saved)
    buttons = tab.texts(css(".work :is(form, footer, .outcome) button"))
    expect saved != asking and not buttons.is_empty()
    for button in buttons {
      tab.store(:local, "derivatives", saved)
      if button == "Check" { tab.type("Your derivative", "3cos(3x)") }
      tab.click(button)
      expect tab.stored(:local, "derivatives") != saved
    }
  }
}

test "the drill goes on when nothing can be saved" {
  tab = open_tab("/")
  tab.set_storage_full(true)
  answer(tab, inner_forgotten)
  tab.click("Try that piece alone")
  expect question(tab) == "sin(3x)"
}

test "the typical wrong answer that a newcomer is offered is diagnosed" {
  tab = open_tab("/")
  tab.click("Fill in a typical wrong answer")
  tab.press("enter")
  expect tab.is_visible("One slip explains it")
  tab.click("Try that piece alone")
  expect not tab.is_visible("Fill in a typical wrong answer")
}

test "holding Enter down doesn't skip the diagnosis" {
  tab = open_tab("/")
  tab.type("Your derivative", inner_forgotten)
  tab.key_down("enter")
  tab.key_repeat("enter")
  tab.key_up("enter")
  expect tab.is_visible("One slip explains it")
}

test "a double click on Check doesn't skip the diagnosis" {
  tab = open_tab("/")
  tab.type("Your derivative", "6x cos(3x)")
  tab.double_click("Check")
  expect tab.is_visible("One slip explains it")
}

test "neither a double click nor a held Enter skips a piece that's found at once" {
  tab = open_tab("/")
  ask_own(tab, "sec(x)")
  answer(tab, "sec^2(x)")
  if each(true, false) {
    tab.double_click("Take it apart")
  } else {
    tab.key_down("enter")
    tab.key_repeat("enter")
    tab.key_up("enter")
  }

  expect tab.is_visible("Not right, and the piece is found")
}

test "a search fits a phone, even with a long question and long answers" {
  set_time_limit(120s)
  tab = open_tab("/")
  tab.resize(360, 740)
  take_apart(tab, "cos(x)(4x^5 - 3x^2 + e^x + 7)^3", "100")
  for typed in ["-sin(x)" + "(x/x)".repeat(20), "100" + "(x + 1)".repeat(20)] {
    answer(tab, typed)
    expect not tab.overflows_horizontally(css("html"))
    tab.click("Next part")
    expect not tab.overflows_horizontally(css("html"))
  }

  answer(tab, "20x^4 - 6x + e^x" + "(x/x)".repeat(20))
  expect tab.count(css(".found")) == 1 and not tab.overflows_horizontally(css("html"))
}

test "every screen fits a phone, even with a long answer" {
  tab = open_tab("/")
  tab.resize(360, 740)
  tab.type("Your derivative", "(x + 1)".repeat(20) + " + sin(x)".repeat(20))
  expect not tab.overflows_horizontally(css("html"))
  tab.click("Check")
  for screen in ["Worked solution", "Slips tried", "Rulebook", "Your record"] {
    tab.click(screen)
    expect not tab.overflows_horizontally(css("html"))
  }
}

test "a long question shrinks to fit a phone" {
  tab = open_tab("/")
  tab.resize(360, 740)
  ask_own(tab, "cos(x)(4x^5 - 3x^2 + e^x + 7)^3")
  expect not tab.overflows_horizontally(css(".question"))
}

const long_sum = "x^4 ln(2x + 5) + x cos(x) - 7 + x^2 + 7x + 6x"

test "one that still doesn't fit wraps at its plus and minus signs, with its highlight in view" {
  tab = open_tab("/")
  tab.resize(360, 740)
  expect tab.count(css(".question math")) == 1
  ask_own(tab, long_sum)
  expect question(tab) == long_sum and not tab.overflows_horizontally(css(".question"))
  answer(tab, "4x^3 ln(2x + 5) + 2x^4/(2x + 5) + cos(x) - x sin(x) + 2x + 7 + 6x")
  expect tab.has_text(css(".slip h3"), "The x of a linear term kept")
  expect tab.texts(css(".question .highlight")) == ["6x"]
  expect not tab.overflows_horizontally(css(".question"))
}

test "choosing a rule from the bottom of a phone's page brings the question into view" {
  tab = open_tab("/")
  tab.resize(360, 740)
  tab.click(css(".picker span", text: "Inverse trigonometry"))
  expect tab.bounding_box(css(".question")).y >= 0.0
}

test "no run of clicks, keys and reloads breaks the page" {
  set_time_limit(120s)
  tab = open_tab("/")
  answer(tab, "2x cos(3x)")
  tab.run_random_steps(60)
}

test "nor does one that starts in a search" {
  set_time_limit(120s)
  tab = open_tab("/")
  answer(tab, "100")
  tab.click("Take it apart")
  tab.run_random_steps(40)
}
