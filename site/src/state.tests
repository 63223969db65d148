import test_tabs { css, open_tab }
import ./drill/examples { inner_forgotten }
import ./driving { answer, answer_rightly, ask_own, question, take_apart, unread_notice }
import ./old_records { earlier_record }

with test_tabs

// Saving and reloading

test "a reload comes back to the same verdict, and the same rung" {
  tab = open_tab("/")
  answer(tab, inner_forgotten)
  tab.reload()
  expect tab.texts(css(".question .highlight")) == ["sin(3x)"]
  tab.click("Try that piece alone")
  answer_rightly(tab)
  tab.click("Next rung")
  rung = question(tab)
  tab.reload()
  expect question(tab) == rung and tab.count(css(".ladder .climbed")) == 1
}

test "a reload comes back to the same step, verdict or found piece" {
  set_time_limit(120s)
  tab = open_tab("/")
  answer(tab, "100")
  tab.click("Take it apart")

  // Each is a button to press, or else an answer. The last ends the search in one of three ways.
  for move in ["2x", "Next part", "6cos(3x)", "Next part", each("3", "3x", "I don't know")] {
    if move is "Next part" | "I don't know" { tab.click(move) } else { answer(tab, move) }
    before = (tab.texts(css(".drill")), tab.texts(css(".highlight")))
    tab.reload()
    expect (tab.texts(css(".drill")), tab.texts(css(".highlight"))) == before
  }

  expect tab.is_visible("Try that piece alone") and tab.count(css(".waiting")) == 0
}

test "unreadable input changes nothing that's saved" {
  tab = open_tab("/")
  answer(tab, "2x +")
  expect tab.stored(:local, "derivatives") is none
  answer(tab, inner_forgotten)
  tab.click("Try that piece alone")
  before = tab.stored(:local, "derivatives")
  expect before is not none
  for typed in ["", "3cos(3x", "3 cos 3t", "¯\\_(ツ)_/¯", "1/0"] {
    answer(tab, typed)
    expect tab.has_text(css(".complaint"), "Your record hasn't changed.")
    expect tab.stored(:local, "derivatives") == before
  }
}

test "the drill goes on when nothing can be saved" {
  tab = open_tab("/")
  tab.set_storage_full(true)
  answer(tab, inner_forgotten)
  tab.click("Try that piece alone")
  expect question(tab) == "sin(3x)"
}

// Two tabs

test "two tabs share one drill, so a question can't be answered in both" {
  (first, second) = (open_tab("/"), open_tab("/"))
  second.type("Your derivative", "6x cos(3x)")
  answer_rightly(first)
  expect second.is_visible("Right") and not second.is_visible("Check")
  second.click("Next question")
  expect question(first) == question(second) and second.value("Your derivative") == ""
}

test "a tab that missed a change can't answer a question that it isn't showing" {
  other = open_tab("/", browser: "other")
  other.click("Skip")
  tab = open_tab("/")
  tab.store(:local, "derivatives", other.stored(:local, "derivatives"), is_heard: false)
  answer(tab, inner_forgotten)
  expect question(tab) == question(other) and tab.is_visible("Check")
  tab.click("Your record")
  expect tab.has_text(css(".empty"), "Nothing is recorded yet.")
}

test "a tab that missed an erasing can't answer another question that has the same number" {
  other = open_tab("/", browser: "other")
  ask_own(other, "x^3")
  tab = open_tab("/")
  ask_own(tab, "x^2")
  tab.store(:local, "derivatives", other.stored(:local, "derivatives"), is_heard: false)
  answer(tab, "2x")
  expect question(tab) == "x^3" and tab.is_visible("Check") and tab.value("Your derivative") == ""
  tab.click("Your record")
  expect tab.has_text(css(".empty"), "Nothing is recorded yet.")
}

test "two tabs share one search, and one that missed a move can't make another in its place" {
  set_time_limit(120s)
  other = open_tab("/", browser: "other")
  take_apart(other, "sin(3x) x^2", "100")
  asking = other.stored(:local, "derivatives")
  answer(other, each("3cos(3x)", "100", "cos(3x)"))
  if each(false, true) { other.press("enter") }
  newest = other.stored(:local, "derivatives")

  tab = open_tab("/")
  for button in ["I don't know", "Check"] {
    tab.store(:local, "derivatives", asking)
    tab.type("Your derivative", "7")
    tab.store(:local, "derivatives", newest, is_heard: false)
    tab.click(button)
    expect tab.stored(:local, "derivatives") == newest
  }
}

// Saved text that can't be read

test "saved text that's damaged is set aside, and the drill starts afresh" {
  tab = open_tab("/")
  tab.store(
    :local,
    "derivatives",
    `{"ladders": [{"fault": "sine_sign", "piece": "x", "wraps": []}]}`,
  )
  tab.reload()
  expect question(tab) == "x^2 sin(3x)" and tab.count(css(".ladder")) == 0
  answer_rightly(tab)
  expect tab.is_visible("Right") and tab.stored(:local, "derivatives.unread") is not none
}

test "the page says when a saved record can't be read, until a move is saved" {
  tab = open_tab("/")
  expect not tab.is_visible(unread_notice)
  tab.store(:local, "derivatives", `{"ladders": 7}`)
  tab.reload()
  expect question(tab) == "x^2 sin(3x)" and tab.is_visible(unread_notice)
  expect tab.bounding_box(css(".alert")).y < tab.bounding_box(css(".question")).y
  answer_rightly(tab)
  expect tab.is_visible("Right") and not tab.is_visible(unread_notice)
  tab.reload()
  expect tab.is_visible("Right") and not tab.is_visible(unread_notice)
}

test "whatever is wrong with the saved text, it's reported and kept, and any saved move ends the notice" {
  set_time_limit(120s)
  damaged: List<(Text, Text)> = [
    ("", "Skip"),
    ("not JSON", "Show the solution"),
    (earlier_record.first_bytes(300), "A mix, leaning to weak rules"),
    (earlier_record.replace("inner_replaced", "from_a_later_page"), "Skip"),
    (earlier_record.replace(`"right":2`, `"right":9`), "Skip"),
  ]
  (text, button) = each(damaged)
  tab = open_tab("/")
  tab.store(:local, "derivatives", text)
  tab.reload()

  // None of these is a move that's saved.
  answer(tab, "2x +")
  tab.click("Rulebook")
  tab.click("Drill")
  expect tab.is_visible(unread_notice)
  tab.reload()
  expect tab.is_visible(unread_notice) and tab.stored(:local, "derivatives") == text

  tab.click(button)
  expect not tab.is_visible(unread_notice) and tab.stored(:local, "derivatives.unread") == text
}

test "the notice of an unreadable record stays while nothing can be saved" {
  tab = open_tab("/")
  tab.store(:local, "derivatives", "not JSON")
  tab.reload()
  tab.set_storage_full(true)
  answer_rightly(tab)
  expect tab.is_visible(unread_notice) and tab.stored(:local, "derivatives") == "not JSON"
  tab.set_storage_full(false)
  tab.click("Next question")
  expect not tab.is_visible(unread_notice)
    and tab.stored(:local, "derivatives.unread") == "not JSON"
}
