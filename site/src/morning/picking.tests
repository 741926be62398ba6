// Which lesson is selected after an Undo.
import test_tabs { BrowserTab, css }
import ../pages { choose_lesson, open_slot, open_without, select_tab, tick }

with test_tabs

// 8A Maths is selected before the Undo, so it's the answer when the selection shouldn't move.
table Slip      | selects: Str {
  assign        | "8A Art"
  reassign      | "7A Maths"
  reopen        | "7A Maths"
  cover_is_out  | "7A Maths"
  class_is_away | "7A Maths"
  planning      | "7A Maths"
  fill_two      | "8A Maths"
  no_cover      | "8A Maths"
}

type Way = key | button | empty_search | palette | other_day

fn selection(tab: BrowserTab) -> Text { tab.texts(css("#selected-lesson b")).join("") }

fn make(tab: BrowserTab, slip: Slip) {
  match slip {
    :assign => tab.press("1")
    :reassign => for key in ["up", "1"] { tab.press(key) }
    :reopen => for key in ["up", "r"] { tab.press(key) }
    :cover_is_out => tab.click("Cat is out in period 1")
    :class_is_away => tick(tab, "7A")
    :planning => {
      open_slot(tab, "Cat", "Monday period 1: Free")
      for label in ["Planning", "Save", "Reopen"] { tab.click(label) }
      select_tab(tab, "Cover")
    }
    :fill_two => tab.press("f")
    :no_cover => tick(tab, "Dev")
  }
}

fn undo_by(tab: BrowserTab, way: Way) {
  match way {
    :key => tab.press("ctrl+z")
    :button => tab.click("Undo")
    :empty_search => tab.press_in("Choose cover", "ctrl+z")
    :palette => for key in ["ctrl+k", "u", "n", "d", "o", "enter"] { tab.press(key) }
    :other_day => for key in ["]", "ctrl+z"] { tab.press(key) }
  }
}

test "an Undo selects a lesson just when it changes the cover of that one alone" {
  set_time_limit(5m)
  tab = open_without(["Ann", "Ben"])
  tab.press("2")
  slip = each(Slip.all)
  for way in Way.all {
    // Undoing a timetable edit doesn't go to any day, so no lesson would be listed.
    if slip == :planning and way == :other_day { continue }
    choose_lesson(tab, "8A Art")
    make(tab, slip)
    choose_lesson(tab, "8A Maths")
    undo_by(tab, way)
    expect pages.covers(tab) == ["Cat", "Needs cover", "Needs cover"]
    expect (way, selection(tab)) == (way, "{slip.selects}")
  }
}

test "after an Undo the focus goes with the selection, but stays in a search" {
  tab = open_without(["Ann"])
  for key in ["1", "ctrl+z"] { tab.press(key) }
  expect selection(tab) == "7A Maths" and tab.is_focused(css("#selected-lesson"))

  for key in ["1", "a", "ctrl+z"] { tab.press(key) }
  expect selection(tab) == "7A Maths" and tab.is_focused("Tick by name")
}
