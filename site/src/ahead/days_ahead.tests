import test_tabs { BrowserTab, css, wait }
import ../pages {
  enter, keep_victor_on, open_filled_sample, open_slot, open_without, progress, select_tab,
  table_rows, tick,
}

with test_tabs

fn rows(tab: BrowserTab) -> List<Text> {
  select_tab(tab, "Days ahead")
  table_rows(tab, ".days-ahead", 3)
}

test "each day has who is out and its cover, and choosing one opens its sheet" {
  set_time_limit(2m)
  tab = open_filled_sample()
  keep_victor_on(tab)
  expect rows(tab) == [
    "Monday, March 1, 2027 | Amara Okafor, Callum Fraser, Helen Marsh, 8A, 8B | 8 of 8",
    "Tuesday, March 2, 2027 | Callum Fraser | 2 of 2",
    "Wednesday, March 3, 2027 | Callum Fraser | 3 open 0 of 3",
    "Thursday, March 4, 2027 | Callum Fraser | 3 of 3",
  ]
  expect tab.is_visible("3 lessons are open, on 1 day.")
  expect tab.texts(css("tr:has(.has-open) button")) == ["Wednesday, March 3, 2027"]

  is_by_mouse = each(true, false)
  if is_by_mouse {
    tab.click("Wednesday, March 3, 2027")
  } else {
    for key in ["g", "c", "g", "d", "down", "up", "down", "down", "down", "down", "up", "enter"] {
      tab.press(key)
    }
  }

  expect tab.has_text(css("h1"), "Wednesday, March 3, 2027")
  expect progress(tab) == "0 of 3 lessons covered, 3 to go."
}

test "the days are in order from today, whichever is open, and only those with someone out" {
  tab = open_without([])
  expect rows(tab) == [] and tab.is_visible("Nobody is out from today on.")

  select_tab(tab, "Cover")
  tab.press("[")
  tick(tab, "Ann")
  for _ in 0..4 { tab.press("]") }
  tab.click("7A is out in period 2")
  tab.press("[")
  for _ in 0..2 { tick(tab, "Ben") }
  tab.press("[")
  tick(tab, "Ann")
  for _ in 0..5 { tab.press("]") }
  expect rows(tab) == [
    "Tuesday, March 2, 2027 | Ann | 1 open 0 of 1",
    "Thursday, March 4, 2027 | 7A (period 2) | 0 of 0",
  ]

  wait(48h)
  expect rows(tab) == ["Thursday, March 4, 2027 | 7A (period 2) | 0 of 0"]
}

test "a filed day gives just the lessons that were covered" {
  tab = open_without(["Ann"])
  tab.press("1")
  open_slot(tab, "Sue", "Monday period 1: Free")
  for label in ["Planning", "Save", "Today is over"] { tab.click(label) }
  expect rows(tab) == ["Monday, March 1, 2027 | Ann | 1 (filed)"]
  expect tab.is_visible("No lessons are open.")
}

test "the keys reach the last day of 26 weeks" {
  set_time_limit(2m)
  tab = open_without([])
  tab.resize(1366, 768)
  enter(tab, "Ann until 30 Aug")
  expect rows(tab).size == 131 and not tab.overflows_horizontally(css("html"))
  for _ in 0..131 { tab.press("down") }
  tab.press("enter")
  expect tab.has_text(css("h1"), "Monday, August 30, 2027")
}
