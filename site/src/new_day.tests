// The first key of a new day, when it comes before the page has looked at the clock.
import test_tabs { BrowserTab, css, open_blank_tab, wait }
import ./pages { choose_lesson, enter, open_day, progress, said, saved_text, term_total }

with test_tabs

const tuesday = "Tuesday, March 2, 2027"
const work_box = "Work set for 9B Science in period 3"

// It's ten seconds to midnight on Monday, so the page's timer won't run until 20 seconds past.
fn open_on_monday_night() -> BrowserTab {
  tab = open_blank_tab()
  wait(15h - 10s)
  tab.set_frame_rate(4)
  tab.visit("/")
  tab
}

fn pass_midnight(tab: BrowserTab) {
  wait(15s)
  expect not tab.has_text(css("h1"), "Tuesday")
}

test "the morning's first F only turns the page, and the second fills the new day" {
  tab = open_on_monday_night()
  enter(tab, "Callum until Thu")
  tab.press("escape")
  pass_midnight(tab)

  tab.press("f")
  expect open_day(tab) == tuesday and progress(tab) == "0 of 2 lessons covered, 2 to go."
  expect said(tab) == []
  is_pressed_just_once = each(true, false)
  if is_pressed_just_once {
    expect term_total(tab) == 81
  } else {
    tab.press("f")
    expect progress(tab) == "2 of 2 lessons covered. Ready to print." and term_total(tab) == 83
  }
}

test "a first F on Saturday only turns the page to Monday, and the second fills that" {
  set_time_limit(2m)
  on_monday = test_tabs.open_tab("/")
  enter(on_monday, "Callum until 8 Mar")
  on_monday.close()

  wait(24h * 4 + 15h - 10s)
  tab = test_tabs.open_tab("/")
  wait(15s)
  expect open_day(tab) == "Friday, March 5, 2027"

  tab.press("f")
  expect open_day(tab) == "Monday, March 8, 2027"
  expect progress(tab) == "0 of 4 lessons covered, 4 to go." and term_total(tab) == 81
  tab.press("f")
  expect progress(tab) == "4 of 4 lessons covered. Ready to print." and term_total(tab) == 85
}

// Monday is filled, Callum is out until Thursday, and one of Victor's lessons is selected.
fn leave_monday_filled() -> BrowserTab {
  tab = open_on_monday_night()
  tab.press("f")
  enter(tab, "Callum until Thu")
  choose_lesson(tab, "11B Science")
  tab
}

test "a first R, K, number or Undo changes neither day" {
  set_time_limit(2m)
  tab = leave_monday_filled()
  pass_midnight(tab)
  tab.press(each("r", "k", "1", "ctrl+z"))
  expect open_day(tab) == tuesday and progress(tab) == "0 of 2 lessons covered, 2 to go."
  expect term_total(tab) == 89
}

test "yesterday can still be opened and corrected" {
  tab = leave_monday_filled()
  pass_midnight(tab)
  for key in ["r", "[", "r"] { tab.press(key) }
  expect open_day(tab) == "Monday, March 1, 2027" and term_total(tab) == 88
}

// Each is somewhere to leave the cursor, with a key that changes the records from there.
table Spot      | key: Str {
  redo          | "ctrl+shift+z"
  name_search   | "enter"
  empty_search  | "ctrl+z"
  cover_number  | "2"
  cover_enter   | "enter"
  checkbox      | "space"
  period        | "space"
  reopen_button | "enter"
  undo_button   | "space"
  until_button  | "enter"
  palette       | "enter"
  work          | "x"
  period_count  | "down"
  lesson_form   | "enter"
  person_form   | "enter"
  import_form   | "enter"
  term_form     | "enter"
  holiday_form  | "enter"
  remove        | "enter"
  start_afresh  | "space"
}

fn click_each(tab: BrowserTab, labels: [Str]) {
  for label in labels { tab.click(label) }
}

fn go_to_spot(tab: BrowserTab, spot: Spot) {
  match spot {
    :redo => for key in ["r", "ctrl+z"] { tab.press(key) }
    :name_search => tab.type("Tick by name", "Tom")
    :empty_search => tab.focus("Tick by name")
    :cover_number => tab.focus("Choose cover")
    :cover_enter => tab.type("Choose cover", "Eileen")
    :checkbox => tab.focus(test_tabs.role(:checkbox, "Callum Fraser"))
    :period => tab.focus("Callum Fraser is out in period 3")
    :reopen_button => tab.focus("Reopen")
    :undo_button => tab.focus("Undo")
    :until_button => {
      tab.click("Until or back for Callum Fraser")
      tab.type("Day", "2027-03-05")
      tab.focus("Until")
    }
    :palette => {
      tab.press("ctrl+k")
      tab.type(css("dialog input"), "Undo")
    }
    :work => {  // Tuesday is open already, so the box outlasts the turn.
      for key in ["]", "f"] { tab.press(key) }
      tab.click("Notice & slips")
      tab.focus(work_box)
    }
    :period_count => {
      tab.click("School")
      tab.focus("Periods in a day")
    }
    :lesson_form => {
      click_each(tab, ["Timetable", "Victor Lund", "Friday period 1: Free", "Planning"])
      tab.focus("Save")
    }
    :person_form => {
      click_each(tab, ["Timetable", "Add a person"])
      tab.type("Name", "Zed")
    }
    :import_form => {
      tab.click("Sample: use your own")
      _ = pages.drop_file(tab, pages.three_teachers)
      tab.focus("Use this timetable")
    }
    :holiday_form => {
      click_each(tab, ["Term tallies", "Set term dates"])
      for end in ["First day of a holiday", "Last day of the holiday"] {
        tab.type(end, "2027-03-09")
      }
    }
    :term_form => click_each(tab, ["Term tallies", "Set term dates"])
    :remove => {
      click_each(tab, ["Timetable", "Ruth Adler", "Remove"])
      tab.focus("Remove Ruth Adler")
    }
    :start_afresh => {
      click_each(tab, ["School", "Start afresh"])
      tab.focus("Replace them")
    }
  }
}

// How many dialogs are open, what's in the fields, and what she has been told.
fn unfinished(tab: BrowserTab) -> (Int, List<Text>, List<Text>) {
  fields = ["Tick by name", "Periods in a day", "Last day of the holiday", work_box].filter(
    field => tab.count(field) == 1
  )
  (tab.count(css("dialog")), fields.map(field => tab.value(field)), said(tab))
}

test "wherever the cursor is, a key that would change the records only turns the page" {
  set_time_limit(10m)
  (spot, is_due) = (each(Spot.all), each(false, true))
  tab = leave_monday_filled()
  go_to_spot(tab, spot)
  if is_due { wait(15s) }
  (saved, before) = (saved_text(tab), unfinished(tab))

  // Without a new day, the same key has to change them, or this would test nothing.
  tab.press(spot.key)
  expect not is_due or unfinished(tab) == before
  wait(3s)
  expect (saved_text(tab) == saved) == is_due
}

test "every key turns the page, and none changes the records" {
  set_time_limit(10m)
  tab = leave_monday_filled()
  pass_midnight(tab)
  saved = saved_text(tab)
  tab.press(each("[", "]", "down", "shift", "enter", "space", "escape", "tab", "x"))
  expect open_day(tab) == tuesday and saved_text(tab) == saved
}

test "a key in a dialog turns the page too" {
  tab = leave_monday_filled()
  tab.press("?")
  pass_midnight(tab)
  tab.press("escape")
  expect open_day(tab) == tuesday
}

test "a first key that's held down changes nothing, and the next press does" {
  tab = leave_monday_filled()
  tab.focus("Undo")
  pass_midnight(tab)
  saved = saved_text(tab)
  tab.key_down("enter")
  expect open_day(tab) == tuesday
  tab.key_repeat("enter")
  tab.key_up("enter")
  expect open_day(tab) == tuesday and saved_text(tab) == saved
  tab.press("enter")
  expect saved_text(tab) != saved
}

test "a first key that changes no record still does its job" {
  set_time_limit(2m)
  tab = leave_monday_filled()
  is_typing = each(false, true)
  if is_typing { tab.focus("Tick by name") }
  pass_midnight(tab)
  if not is_typing { tab.press("a") }
  for key in ["t", "o", "m"] { tab.press(key) }
  expect tab.value("Tick by name") == "tom"
  tab.press("enter")
  expect open_day(tab) == tuesday and pages.ticked(tab).has("Tom Whitlock")
}
