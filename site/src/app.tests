import test_tabs { open_tab }
import ./driving { answer }

with test_tabs

test "the typical wrong answer that a newcomer is offered is diagnosed" {
  tab = open_tab("/")
  tab.click("Fill in a typical wrong answer")
  tab.press("enter")
  expect tab.is_visible("One slip explains it")
  tab.click("Try that piece alone")
  expect not tab.is_visible("Fill in a typical wrong answer")
}

test "no run of clicks, keys and reloads breaks the page" {
  set_time_limit(120s)
  tab = open_tab("/")
  answer(tab, "2x cos(3x)")
  tab.run_random_steps(60)
}

test "no run of clicks, keys and reloads that starts in a search breaks the page" {
  set_time_limit(120s)
  tab = open_tab("/")
  answer(tab, "100")
  tab.click("Take it apart")
  tab.run_random_steps(40)
}
