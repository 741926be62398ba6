import test_tabs { css }
import ../pages { covers, open_slot, open_without, pick, progress, select_tab }

with test_tabs

test "a week shows each lesson with its room" {
  tab = open_without([])
  for label in ["Timetable", "Ben"] { select_tab(tab, label) }
  expect tab.texts(css(".slot span"))[..4] == ["8A Art", "Planning", "7A + 8A Games", "Free"]
  expect tab.texts(css(".slot small"))[..4] == ["P1 · A1", "P2", "P3 · Gym", "P1"]
}

test "protecting a period takes its cover away, and stops the person being offered" {
  tab = open_without(["Ann"])
  pick(tab, "Cat")
  open_slot(tab, "Cat", "Monday period 1: Free")
  for label in ["Planning", "Save", "Reopen"] { tab.click(label) }
  expect tab.is_visible("The cover for 1 lesson no longer fits, and has been taken off.")
  select_tab(tab, "Cover")
  tab.click(css(".lesson b", text: "7A Maths"))
  expect covers(tab) == ["Needs cover", "Needs cover"]
  expect tab.texts(css(".offer .name")) == ["Sue"]
}

test "a second teacher joins a lesson however its names are typed" {
  tab = open_without(["Ann"])
  open_slot(tab, "Cat", "Monday period 1: Free")
  tab.click("Lesson")
  expect tab.is_disabled("Save") and tab.value("Subject") == "Maths"
  tab.type("Class", " 7a ")
  tab.type("Room", "m1")
  tab.press("enter")
  select_tab(tab, "Cover")
  expect tab.texts(css(".lesson b")) == ["8A Maths"]
}

test "a form that's cancelled changes nothing, and a whole day can be set at once" {
  tab = open_without([])
  open_slot(tab, "Sue", "Tuesday period 1: Free")
  for label in [
    "Planning",
    "Cancel",
    "Tuesday period 2: Free",
    "Not in",
    "All of Tuesday",
    "Save",
  ] {
    tab.click(label)
  }

  expect tab.texts(css(".slot span"))[3..7] == ["Not in", "Not in", "Not in", "Free"]
  expect tab.count(css(".slot-planning")) == 0
}

test "yesterday's cover is filed, and not lost, when its lesson leaves the timetable" {
  tab = open_without(["Ann"])
  pick(tab, "Cat")
  test_tabs.wait(22h)
  open_slot(tab, "Ann", "Monday period 1: 7A Maths")
  tab.click("Free")
  tab.click("Save")
  select_tab(tab, "Cover")
  tab.click("Previous day")
  for key in ["1", "f", "r"] { tab.press(key) }
  expect progress(tab) == "1 lesson was covered."
  expect pages.table_rows(tab, ".covered-lessons", 5) == ["Mar 1, 2027 | 1 | 7A Maths | M1 | Cat"]
}

test "neither Undo nor a stray key changes the open day from this screen" {
  tab = open_without(["Ann"])
  test_tabs.wait(22h)
  open_slot(tab, "Ann", "Monday period 1: 7A Maths")
  for label in ["Free", "Save", "Undo"] { tab.click(label) }
  tab.press("[")
  select_tab(tab, "Cover")
  expect tab.texts(css("h1")) == ["Tuesday, March 2, 2027"]
}

test "someone who isn't in all day is still not in when the day gains a period" {
  tab = open_without([])
  open_slot(tab, "Sue", "Monday period 1: Free")
  for label in ["Not in", "All of Monday", "Save", "School"] { tab.click(label) }
  tab.type("Periods in a day", "4")
  select_tab(tab, "Timetable")
  expect tab.texts(css(".slot span"))[..5] == ["Not in", "Not in", "Not in", "Not in", "Free"]
}
