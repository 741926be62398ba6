// The first key of a new day, when it comes before the page has looked at the clock.
import test_tabs { BrowserTab, css, open_tab, wait }
import ./pages { choose_lesson, enter, open_day, progress, said, term_total }

with test_tabs

const tuesday = "Tuesday, March 2, 2027"

// It's ten seconds to midnight on Monday, so the page's timer won't run until 20 seconds past.
fn open_on_monday_night() -> BrowserTab {
  open_tab("/").close()
  wait(15h - 10s)
  open_tab("/")
}

fn pass_midnight(tab: BrowserTab) {
  wait(15s)
  expect not tab.has_text(css("h1"), "Tuesday")
}

test "the morning's first F only turns the page, and the second fills the new day" {
  tab = open_on_monday_night()
  enter(tab, "Callum until Thu")
  tab.press("escape")
  pass_midnight(tab)

  tab.press("f")
  expect open_day(tab) == tuesday and progress(tab) == "0 of 2 lessons covered, 2 to go."
  expect said(tab) == []
  if each(true, false) {
    expect term_total(tab) == 81
  } else {
    tab.press("f")
    expect progress(tab) == "2 of 2 lessons covered. Ready to print." and term_total(tab) == 83
  }
}

// Monday is filled, Callum is out until Thursday, and one of Victor's lessons is selected.
fn leave_monday_filled() -> BrowserTab {
  tab = open_on_monday_night()
  tab.press("f")
  enter(tab, "Callum until Thu")
  choose_lesson(tab, "11B Science")
  tab
}

test "a first R, K, number or Undo changes neither day" {
  set_time_limit(2m)
  tab = leave_monday_filled()
  pass_midnight(tab)
  tab.press(each("r", "k", "1", "ctrl+z"))
  expect open_day(tab) == tuesday and progress(tab) == "0 of 2 lessons covered, 2 to go."
  expect term_total(tab) == 89
}

test "yesterday can still be opened and corrected" {
  tab = leave_monday_filled()
  pass_midnight(tab)
  for key in ["r", "[", "r"] { tab.press(key) }
  expect open_day(tab) == "Monday, March 1, 2027" and term_total(tab) == 88
}
