import test_tabs { css, open_tab, role }
import ./pages { covers, open_without, tick }

with test_tabs

test "a whole morning can be done from the keyboard" {
  tab = open_without([])
  for key in ["a", "a", "n", "enter", "b", "e", "enter", "escape"] { tab.press(key) }
  expect tab.texts(css(".lesson b")) == ["7A Maths", "8A Art", "8A Maths"]

  // Cat is second for Maths, which leaves only Sue for Art.
  for key in ["2", "2", "1", "c", "down", "enter"] { tab.press(key) }
  expect covers(tab) == ["Cat", "Sue", "Dev"]

  for key in ["escape", "up", "r"] { tab.press(key) }
  expect covers(tab) == ["Cat", "Needs cover", "Dev"]
}

test "after the last lesson, the next is one that was skipped" {
  tab = open_without(["Ann"])
  for key in ["down", "down", "2"] { tab.press(key) }
  expect covers(tab) == ["Needs cover", "Dev"]
  expect tab.texts(css("#selected-lesson b")) == ["7A Maths"]
    and tab.is_focused(css("#selected-lesson"))
}

test "Enter on a lesson goes to its offers, where the numbers and Undo work too" {
  tab = open_without(["Ann"])
  for key in ["up", "enter", "2"] { tab.press(key) }
  expect covers(tab) == ["Cat", "Needs cover"]
  expect tab.is_focused("Choose cover") and tab.value("Choose cover") == ""
  tab.press("ctrl+z")
  expect covers(tab) == ["Needs cover", "Needs cover"]
}

test "typing a class's name assigns nobody, and entering it twice leaves it away" {
  tab = open_without(["Ann"])
  for key in ["a", "1", "0", "enter", "1", "0", "enter", "enter"] { tab.press(key) }
  expect covers(tab) == ["Needs cover", "Needs cover"]
  expect tab.texts(css(".out label")) == ["Ann", "10A"]
}

test "a number that's held down assigns one lesson" {
  tab = open_without(["Ann"])
  tab.key_down("1")
  tab.key_repeat("1")
  expect covers(tab) == ["Sue", "Needs cover"]
}

test "Undo brings back the cover that a mistaken tick reopened, and shows its day" {
  tab = open_without(["Ann"])
  tab.press("f")
  tick(tab, "Sue")
  tab.press("]")
  tab.click("Undo")
  expect covers(tab) == ["Sue", "Sue"] and not tab.is_checked(role(:checkbox, "Sue"))
  tab.click("Redo")
  expect covers(tab) == ["Needs cover", "Needs cover"]
}

test "Undo can't erase what another tab has done" {
  first = open_without(["Ann"])
  expect first.is_enabled("Undo")
  tick(open_tab("/"), "Ben")
  expect first.is_disabled("Undo")
}

test "the help sheet lists the keys, which rest while it's open" {
  tab = open_without(["Ann"])
  for key in ["?", "1"] { tab.press(key) }
  expect tab.is_visible("Assign Sue")
  tab.click("Close")
  expect covers(tab) == ["Needs cover", "Needs cover"]
}

test "the palette runs a command by name" {
  tab = open_without(["Ann"])
  for key in ["ctrl+k", "c", "a", "t", "enter"] { tab.press(key) }
  expect covers(tab) == ["Cat", "Needs cover"]
}

test "after an Undo, a number assigns the lesson that it reopened" {
  tab = open_tab("/")
  for key in ["1", "ctrl+z", "2"] { tab.press(key) }
  expect tab.texts(css(".lesson.covered b, .lesson.covered .cover")) == ["9A English", "Owen Pryce"]
  expect tab.has_text(css(".period:has(.covered) h3"), "Period 1")
  expect covers(tab).count(cover => cover == "Needs cover") == 7
}

test "Undo goes back 50 changes, and a reload forgets them" {
  set_time_limit(5m)
  tab = open_tab("/")
  for _ in 0..51 { tick(tab, "11A") }
  for _ in 0..50 {
    expect tab.is_enabled("Undo")
    tab.click("Undo")
  }

  expect tab.is_disabled("Undo") and tab.is_checked(role(:checkbox, "11A"))
  tab.click("Redo")
  expect not tab.is_checked(role(:checkbox, "11A"))
  expect tab.is_enabled("Undo") and tab.is_enabled("Redo")
  tab.reload()
  expect tab.is_disabled("Undo") and tab.is_disabled("Redo")
}
