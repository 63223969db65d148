// What earlier pages saved, and answers whose verdicts an update has changed. Each record's text is
// just as it was written, so don't bring one up to date.
import test_tabs { css, open_tab }
import ./drill/examples { inner_forgotten }
import ./driving {
  answer, answer_rightly, ask_own, climb, question, take_apart, totals, unread_notice,
}

with test_tabs

// The page saved this before its points followed the question, and before it knew the fault of
// differentiating a constant or refused a dot for times.
pub const earlier_record = `{"number":5,"question":{"sum":[{"power":["x",{"whole":2}]},`
  + `{"call":["ln",{"whole":5}]}]},"origin":"own","stage":{"answered":"2x + 1/5"},`
  + `"is_first_try":true,"ladders":[{"fault":"inner_replaced","piece":{"call":["ln",`
  + `{"difference":["x",{"whole":4}]}]},"wraps":[{"plus":{"power":["x",{"whole":2}]}},`
  + `{"times":{"power":["x",{"whole":3}]}},{"inside":"ln"}],"step":1}],"record":{"answered":5,`
  + `"right":2,"traced":1,"ladders_climbed":0,"slips":[["inner_replaced",1]],"history":[`
  + `{"number":5,"question":{"sum":[{"power":["x",{"whole":2}]},{"call":["ln",{"whole":5}]}]},`
  + `"typed":"2x + 1/5","outcome":"untraced"},{"number":4,"question":{"call":["ln",`
  + `{"difference":["x",{"whole":4}]}]},"typed":"1/(x - 4)","outcome":"right"},{"number":3,`
  + `"question":{"call":["ln",{"difference":["x",{"whole":4}]}]},"typed":"1/x","outcome":`
  + `{"traced":["inner_replaced"]}},{"number":2,"question":{"call":["sin",{"power":["x",`
  + `{"whole":2}]}]},"typed":"cos(x^2).2x","outcome":"untraced"},{"number":1,"question":`
  + `{"product":[{"power":["x",{"whole":2}]},{"call":["sin",{"product":[{"whole":3},"x"]}]}]},`
  + `"typed":"2x sin(3x) + 3x^2 cos(3x)","outcome":"right"}],`
  + `"strengths":[["product",1],["chain",0]]}}`

test "a record that an earlier page saved opens whole, with its dots, history and ladders" {
  tab = open_tab("/")
  tab.store(:local, "derivatives", earlier_record)
  tab.reload()
  expect question(tab) == "x^2 + ln(5)" and tab.count(css(".lit")) == 1

  // Its last answer has a diagnosis now, but no ladder to go to.
  expect tab.is_visible("One slip explains it") and not tab.is_visible("Try that piece alone")
  tab.click("Your record")
  expect tab.texts(css(".progress dd")) == ["5", "2", "1", "0"]
  expect tab.texts(css(".history .outcome"))
    == ["Wrong, not traced", "Right", "Inside replaced by x", "Wrong, not traced", "Right"]
  tab.click("Drill")
  tab.click("Skip")
  expect question(tab) == "ln(x - 4) + x^2" and tab.count(css(".ladder .climbed")) == 1
  climb(tab, 3)
  expect tab.is_visible("Right, and that's the top of the ladder")
}

// The page saved this before an answer could be taken apart, when every ladder had a fault.
const record_on_a_rung = `{"number":3,"question":{"sum":[{"call":["sin",{"product":[{"whole":3},`
  + `"x"]}]},{"power":["x",{"whole":2}]}]},"origin":{"rung":{"fault":"inner_forgotten","piece":`
  + `{"call":["sin",{"product":[{"whole":3},"x"]}]},"wraps":[{"plus":{"power":["x",{"whole":2}]}},`
  + `{"inside":"sin"},{"times":{"power":["x",{"whole":3}]}}],"step":1}},"stage":{"answered":"100"},`
  + `"is_first_try":true,"ladders":[{"fault":"inner_forgotten","piece":{"call":["sin",{"product":`
  + `[{"whole":3},"x"]}]},"wraps":[{"plus":{"power":["x",{"whole":2}]}},{"inside":"sin"},{"times":`
  + `{"power":["x",{"whole":3}]}}],"step":1}],"record":{"answered":3,"right":1,"traced":1,`
  + `"ladders_climbed":0,"slips":[["inner_forgotten",1]],"history":[{"number":3,"question":{"sum":`
  + `[{"call":["sin",{"product":[{"whole":3},"x"]}]},{"power":["x",{"whole":2}]}]},"typed":"100",`
  + `"outcome":"untraced"},{"number":2,"question":{"call":["sin",{"product":[{"whole":3},"x"]}]},`
  + `"typed":"3cos(3x)","outcome":"right"},{"number":1,"question":{"product":[{"power":["x",`
  + `{"whole":2}]},{"call":["sin",{"product":[{"whole":3},"x"]}]}]},"typed":`
  + `"2x sin(3x) + x^2 cos(3x)","outcome":{"traced":["inner_forgotten"]}}],`
  + `"strengths":[["chain",0]]}}`

test "a dead end that an earlier page saved opens whole, and can be taken apart" {
  tab = open_tab("/")
  tab.store(:local, "derivatives", record_on_a_rung)
  tab.reload()
  expect tab.has_text(css(".ladder"), "Inner derivative forgotten")
  tab.click("Take it apart")
  expect question(tab) == "sin(3x)"
  tab.click("Stop")
  expect question(tab) == "sin(3x) + x^2" and tab.count(css(".ladder .climbed")) == 1

  // Only the question's number and its stage have changed, and nothing is to come back.
  rest = record_on_a_rung.strip_prefix(`{"number":3`) else panic("it starts with its number")
  expect tab.stored(:local, "derivatives")
    == `{"number":5`
      + rest
        .replace(`{"answered":"100"}`, `"asking"`)
        .replace(`"step":1`, `"step":1,"brings_back":[]`)
        .replace(`,"record":`, `,"due":[],"record":`)
}

// The page saved these before a missed question came back. Each has a ladder that x² sin(3x)
// started, and is at the first step of a search: of that ladder's rung, or of one's own x sec(x).
const search_of_a_rung = `{"number":3,"question":{"product":[{"whole":3},"x"]},"origin":{"step":[`
  + `{"whole":{"call":["sin",{"product":[{"whole":3},"x"]}]},"suspect":{"place":[],"expr":{"call":`
  + `["sin",{"product":[{"whole":3},"x"]}]}},"mistake":"100","solved":[],"progress":{"next":`
  + `{"place":[0],"expr":{"product":[{"whole":3},"x"]}}}},[0]]},`
  + saved_after_missing(`{"call":["sin",{"product":[{"whole":3},"x"]}]}`)

const search_of_own = `{"number":3,"question":{"call":["sec","x"]},"origin":{"step":[{"whole":`
  + `{"product":["x",{"call":["sec","x"]}]},"suspect":{"place":[],"expr":{"product":["x",{"call":`
  + `["sec","x"]}]}},"mistake":"100","solved":[],"progress":{"next":{"place":[1],"expr":{"call":`
  + `["sec","x"]}}}},[1]]},`
  + saved_after_missing(`{"product":["x",{"call":["sec","x"]}]}`)

fn saved_after_missing(expr: Str) -> Text {
  `"stage":"asking","is_first_try":true,"ladders":[{"fault":"inner_forgotten","piece":{"call":`
    + `["sin",{"product":[{"whole":3},"x"]}]},"wraps":[{"plus":{"power":["x",{"whole":3}]}},`
    + `{"times":"x"},{"inside":"sin"}],"step":0}],"record":{"answered":2,"right":0,"traced":1,`
    + `"ladders_climbed":0,"slips":[["inner_forgotten",1]],"history":[{"number":2,"question":`
    + expr
    + `,"typed":"100","outcome":"untraced"},{"number":1,"question":{"product":[{"power":["x",`
    + `{"whole":2}]},{"call":["sin",{"product":[{"whole":3},"x"]}]}]},"typed":`
    + `"2x sin(3x) + x^2 cos(3x)","outcome":{"traced":["inner_forgotten"]}}],`
    + `"strengths":[["chain",0]]}}`
}

test "an earlier page's ladder brings nothing back, and nor does its search of a rung" {
  set_time_limit(120s)
  is_own = each(false, true)
  tab = open_tab("/")
  tab.store(:local, "derivatives", if is_own { search_of_own } else { search_of_a_rung })
  tab.reload()
  expect not tab.is_visible(unread_notice) and totals(tab) == ["2", "0", "1", "0"]
  tab.click("I don't know")
  tab.click("Try that piece alone")
  climb(tab, 8)
  if is_own {
    tab.click("Back to the question")
    expect question(tab) == "x sec(x)"
    answer_rightly(tab)
  }

  expect tab.texts(css(".outcome button")) == ["Next question"]
}

// The page saved this when it blamed a divisor's missing brackets on a slip, and when a ladder's
// rungs could hide its slip.
const hiding_record = `{"number":4,"question":{"sum":[{"power":["x",{"quotient":[{"whole":3},`
  + `{"whole":2}]}]},{"call":["sqrt","x"]}]},"origin":"own","stage":{"answered":`
  + `"3/2 x^(1/2) + 1/2sqrt(x)"},"is_first_try":true,"ladders":[{"fault":"exponent_not_lowered",`
  + `"piece":{"call":["sqrt","x"]},"wraps":[{"plus":{"product":[{"whole":5},"x"]}},{"times":`
  + `{"call":["cos","x"]}},{"inside":"ln"}],"step":0,"brings_back":[{"sum":[{"power":["x",`
  + `{"quotient":[{"whole":3},{"whole":2}]}]},{"call":["sqrt","x"]}]}]},{"fault":"first_term_only",`
  + `"piece":{"product":[{"power":["e",{"negation":"x"}]},{"call":["sqrt",{"difference":["x",`
  + `{"whole":60}]}]}]},"wraps":[{"plus":"x"},{"plus":"x"},{"plus":"x"}],"step":1,"brings_back":`
  + `[]}],"due":[],"record":{"answered":3,"right":1,"traced":2,"ladders_climbed":0,"slips":`
  + `[["first_term_only",1],["exponent_not_lowered",1]],"history":[{"number":3,"question":{"sum":`
  + `[{"power":["x",{"quotient":[{"whole":3},{"whole":2}]}]},{"call":["sqrt","x"]}]},"typed":`
  + `"3/2 x^(1/2) + 1/2sqrt(x)","outcome":{"traced":["exponent_not_lowered"]}},{"number":2,`
  + `"question":{"product":[{"power":["e",{"negation":"x"}]},{"call":["sqrt",{"difference":["x",`
  + `{"whole":60}]}]}]},"typed":"e^(-x) (-1) sqrt(x - 60) + e^(-x) * 1/(2 sqrt(x - 60)) (1 - 0)",`
  + `"outcome":"right"},{"number":1,"question":{"product":[{"power":["e",{"negation":"x"}]},`
  + `{"call":["sqrt",{"difference":["x",{"whole":60}]}]}]},"typed":"-e^(-x) sqrt(x - 60)",`
  + `"outcome":{"traced":["first_term_only"]}}],"strengths":[["product",0],["powers",0]]}}`

test "a record opens whole, though its last answer would now get advice and its ladder new rungs" {
  tab = open_tab("/")
  tab.store(:local, "derivatives", hiding_record)
  tab.reload()
  expect question(tab) == "x^(3/2) + sqrt(x)" and tab.is_visible("From the inside out")
  expect totals(tab) == ["3", "1", "2", "0"] and tab.stored(:local, "derivatives") == hiding_record
  tab.click("Next rung")
  expect question(tab) == "sqrt(x)"
  tab.click("Leave this ladder")
  expect question(tab) == "e^(-x) sqrt(x - 60) + x" and tab.count(css(".ladder .climbed")) == 1
}

// The page saved this at a step of a search, with a ladder waiting and a question due.
const record_with_a_question_due = `{"number":10,"question":{"call":["ln",{"whole":5}]},"origin":`
  + `{"step":[{"whole":{"product":[{"power":["x",{"whole":2}]},{"call":["ln",{"whole":5}]}]},`
  + `"is_of_rung":false,"suspect":{"place":[],"expr":{"product":[{"power":["x",{"whole":2}]},`
  + `{"call":["ln",{"whole":5}]}]}},"mistake":"2x/5","solved":[{"part":{"power":["x",{"whole":2}]},`
  + `"typed":"2x"}],"progress":{"next":{"place":[1],"expr":{"call":["ln",{"whole":5}]}}}},[1]]},`
  + `"stage":"asking","is_first_try":true,"ladders":[{"fault":"inner_forgotten","piece":{"power":`
  + `["e",{"product":[{"whole":2},"x"]}]},"wraps":[{"plus":{"power":["x",{"whole":2}]}},{"times":`
  + `{"call":["sin","x"]}},{"to_the":{"whole":4}}],"step":1,"brings_back":[{"product":["x",`
  + `{"power":["e",{"product":[{"whole":2},"x"]}]}]}]}],"due":[{"product":[{"power":["x",{"whole":`
  + `2}]},{"call":["sin",{"product":[{"whole":3},"x"]}]}]}],"record":{"answered":9,"right":6,`
  + `"traced":2,"ladders_climbed":1,"slips":[["inner_forgotten",2]],"history":[{"number":9,`
  + `"question":{"power":["x",{"whole":2}]},"typed":"2x","outcome":"right"},{"number":8,"question":`
  + `{"product":[{"power":["x",{"whole":2}]},{"call":["ln",{"whole":5}]}]},"typed":"2x/5",`
  + `"outcome":"untraced"},{"number":7,"question":{"power":["e",{"product":[{"whole":2},"x"]}]},`
  + `"typed":"e^(2x) * 2 * 1","outcome":"right"},{"number":6,"question":{"product":["x",{"power":`
  + `["e",{"product":[{"whole":2},"x"]}]}]},"typed":"e^(2x) + x e^(2x)","outcome":{"traced":`
  + `["inner_forgotten"]}},{"number":5,"question":{"product":[{"power":["x",{"whole":3}]},{"call":`
  + `["sin",{"sum":[{"call":["sin",{"product":[{"whole":3},"x"]}]},{"power":["x",{"whole":`
  + `2}]}]}]}]},"typed":"3x^(3 - 1) * 1 sin(sin(3x) + x^2) + x^3 cos(sin(3x) + x^2) (cos(3x) * 3 * `
  + `1 + 2x^(2 - 1) * 1)","outcome":"right"},{"number":4,"question":{"call":["sin",{"sum":[{"call":`
  + `["sin",{"product":[{"whole":3},"x"]}]},{"power":["x",{"whole":2}]}]}]},"typed":`
  + `"cos(sin(3x) + x^2) (cos(3x) * 3 * 1 + 2x^(2 - 1) * 1)","outcome":"right"},{"number":3,`
  + `"question":{"sum":[{"call":["sin",{"product":[{"whole":3},"x"]}]},{"power":["x",{"whole":`
  + `2}]}]},"typed":"cos(3x) * 3 * 1 + 2x^(2 - 1) * 1","outcome":"right"},{"number":2,"question":`
  + `{"call":["sin",{"product":[{"whole":3},"x"]}]},"typed":"cos(3x) * 3 * 1","outcome":"right"},`
  + `{"number":1,"question":{"product":[{"power":["x",{"whole":2}]},{"call":["sin",{"product":`
  + `[{"whole":3},"x"]}]}]},"typed":"2x sin(3x) + x^2 cos(3x)","outcome":{"traced":`
  + `["inner_forgotten"]}}],"strengths":[["chain",0]]}}`

test "a record with a search, a ladder and a question that's due opens with all three" {
  tab = open_tab("/")
  tab.store(:local, "derivatives", record_with_a_question_due)
  tab.reload()
  expect question(tab) == "ln(5)" and totals(tab) == ["9", "6", "2", "1"]
  tab.click("Stop")
  expect question(tab) == "e^(2x) + x^2" and tab.count(css(".ladder .climbed")) == 1
  tab.click("Leave this ladder")
  expect question(tab) == "x^2 sin(3x)" and tab.is_visible("The one you missed")
}

test "a saved answer that this version wouldn't mark doesn't leave a field that does nothing" {
  tab = open_tab("/")
  tab.store(:local, "derivatives", `{"stage": {"answered": "2x sin(3x) + 2.999x^2 cos(3x)"}}`)
  tab.reload()
  expect question(tab) == "x^2 sin(3x)" and not tab.is_visible("Check")
  tab.click("Next question")
  answer_rightly(tab)
  expect tab.is_visible("Right")
}

test "whatever answer was saved, each button under the question does something" {
  set_time_limit(120s)
  tab = open_tab("/")
  answer(tab, inner_forgotten)
  tab.click("Try that piece alone")
  if each(true, false) { ask_own(tab, "sin(3x)") }
  asking = tab.stored(:local, "derivatives") else panic("the moves were saved")

  // These are right, diagnosed, undiagnosed, and unmarked for four reasons.
  for typed in ["3cos(3x)", "cos(3x)", "7", "3 +", "3x cos(3x)/1x", "2.999cos(3x)", "1/0"] {
    saved = asking.replace(`"asking"`, `{"answered":"` + typed + `"}`)
    tab.store(:local, "derivatives", saved)
    buttons = tab.texts(css(".work :is(form, footer, .outcome) button"))
    expect saved != asking and not buttons.is_empty()
    for button in buttons {
      tab.store(:local, "derivatives", saved)
      if button == "Check" { tab.type("Your derivative", "3cos(3x)") }
      tab.click(button)
      expect tab.stored(:local, "derivatives") != saved
    }
  }
}

test "if an update changes a step's verdict, it has no second try, and its buttons still work" {
  set_time_limit(120s)
  tab = open_tab("/")
  take_apart(tab, "sin(3x) x^2", "100")
  (given, is_over) = each(("100", false), ("cos(3x)", true))
  answer(tab, given)
  answered = tab.stored(:local, "derivatives") else panic("the moves were saved")
  for typed in ["3cos(3x)", "-3cos(3x)", "7", "3 +"] {
    saved = answered.replace(`"answered":"` + given + `"`, `"answered":"` + typed + `"`)
    tab.store(:local, "derivatives", saved)
    buttons = tab.texts(css(".outcome button"))
    expect saved != answered and not buttons.has("Try again") and not buttons.is_empty()
    expect is_over or tab.count(css(".solution, .closer")) == 0
    for button in buttons {
      tab.store(:local, "derivatives", saved)
      tab.click(button)
      expect tab.is_visible("Check")
    }
  }
}
