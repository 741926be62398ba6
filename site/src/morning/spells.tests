// Absences and trips that last several days, as they're shown and entered in "Who is out?".
import test_tabs { BrowserTab, css, wait }
import ../pages {
  classes_away, enter, open_filled_sample, open_slot, open_without, progress, progress_over, said,
  saved_text, select_tab, staff_absent, suggestions_for, tick, ticked,
}

with test_tabs

test "days that are ticked one by one make a spell, on the row and on the notice" {
  tab = open_without(["Ann", "Ben"])
  tab.click("8A is out in period 2")
  tab.press("]")
  tick(tab, "Ann")
  for label in ["8A is out in period 2", "Ben is out in period 1"] { tab.click(label) }
  expect ticked(tab) == ["Ann", "Ben", "8A"]

  tab.press("[")
  expect ticked(tab) == ["Ann", "Until Tuesday 2 March", "Ben", "8A", "Until Tuesday 2 March"]
  expect staff_absent(tab) == "Ann (until Tuesday 2 March), Ben"
  expect classes_away(tab) == "8A (period 2, until Tuesday 2 March)"
}

test "until enters each day through the last, says so, and is one Undo" {
  set_time_limit(2m)
  tab = open_filled_sample()
  expect suggestions_for(tab, "Callum Fraser until Thu")
    == ["Callum Fraser until Thursday 4 March, 4 school days"]
  tab.press("enter")
  expect progress_over(tab, 5) == [
    "8 of 8 lessons covered. Ready to print.",
    "0 of 2 lessons covered, 2 to go.",
    "0 of 3 lessons covered, 3 to go.",
    "0 of 3 lessons covered, 3 to go.",
    "No lessons need cover.",
  ]
  expect ticked(tab)[..4]
    == ["Amara Okafor", "Callum Fraser", "Until Thursday 4 March", "Helen Marsh"]
  expect staff_absent(tab) == "Amara Okafor, Callum Fraser (until Thursday 4 March), Helen Marsh"

  expect suggestions_for(tab, "Callum Fraser until Thu")
    == ["Callum Fraser until Thursday 4 March, 4 school days (already out)"]
  for key in ["enter", "ctrl+z", "escape"] { tab.press(key) }
  expect progress(tab) == "8 of 8 lessons covered. Ready to print."
  for _ in 2..=5 {
    tab.press("]")
    expect ticked(tab) == []
  }
}

test "the suggestion counts school days, and gives any periods" {
  set_time_limit(2m)
  tab = open_filled_sample()
  for (typed, suggestion) in [
    ("Helen Marsh until MAR 7", "Helen Marsh until Friday 5 March, 5 school days"),
    ("Helen Marsh until 2027-08-30", "Helen Marsh until Monday 30 August, 131 school days"),
    ("11A 5-6 until Mon", "11A, periods 5-6 until Monday 1 March, 1 school day"),
    ("Helen Marsh until 9 Mar", "Helen Marsh until Tuesday 9 March, 7 school days"),
  ] {
    expect suggestions_for(tab, typed) == [suggestion]
  }

  for key in ["enter", "escape", "]", "]", "]", "]"] { tab.press(key) }
  expect tab.has_text(css("h1"), "Friday, March 5")
  expect ticked(tab) == ["Helen Marsh", "Until Tuesday 9 March"]
}

test "a bad day changes nothing, and says why" {
  set_time_limit(2m)
  tab = open_filled_sample()
  saved = saved_text(tab)
  for (day, reason) in [
    ("31 Aug", "Tuesday 31 August 2027 is over 26 weeks after the open day."),
    ("26 Feb", "Saturday 26 February 2028 is over 26 weeks after the open day."),
    ("2027-02-26", "Friday 26 February 2027 is before the open day."),
    ("30 Feb", "There's no such day as 30 Feb."),
    ("soon", "That day can't be read. Write it as Thu, 12 Mar or 2027-03-12."),
  ] {
    enter(tab, "Helen Marsh until {day}")
    expect tab.is_visible(reason) and saved_text(tab) == saved
  }
}

// Today is filed, and the Friday before it is open.
fn file_today(tab: BrowserTab) {
  open_slot(tab, "Amara Okafor", css("[aria-label^='Monday period 4']"))
  tab.type("Room", "M2")
  for label in ["Save", "Today is over"] { tab.click(label) }
  select_tab(tab, "Cover")
  tab.click("Previous day")
  wait(1m)
}

test "until skips a filed day, and says so" {
  set_time_limit(2m)
  tab = open_filled_sample()
  file_today(tab)
  enter(tab, "Tom Whitlock until Tue")
  expect said(tab) == ["Monday 1 March is filed, and was skipped."]
  expect ticked(tab).has("Tom Whitlock") and tab.count(css(".until")) == 0
  expect progress_over(tab, 3)[1..]
    == ["8 lessons were covered.", "0 of 3 lessons covered, 3 to go."]
}

test "back passes over a filed day in the spell, and says so" {
  set_time_limit(2m)
  tab = open_filled_sample()
  tab.click("Previous day")
  enter(tab, "8B until Tue")
  file_today(tab)
  tab.click("Today")
  tab.click("Previous day")
  expect suggestions_for(tab, "8B back")
    == ["8B back, which clears Friday 26 February and Tuesday 2 March"]
  tab.press("enter")
  expect said(tab) == ["Monday 1 March is filed, and was skipped."] and not ticked(tab).has("8B")
  expect suggestions_for(tab, "8B back Mon") == ["8B back, but Monday 1 March can't be edited"]
}

test "back unticks the spell from its day, and leaves earlier days and a later spell" {
  tab = open_without([])
  enter(tab, "Ann until 9 Mar")
  for key in ["escape", "]", "]", "]", "]"] { tab.press(key) }
  tab.click("Ann is out in period 3")
  for _ in 0..4 { tab.click("Previous day") }
  expect suggestions_for(tab, "Ann back")
    == ["Ann back, which clears Monday 1 March to Thursday 4 March"]

  enter(tab, "Ann back Wed")
  expect ticked(tab) == ["Ann", "Until Tuesday 2 March"]
  expect suggestions_for(tab, "Ann back Sun")
    == ["Ann back, which clears Monday 8 March and Tuesday 9 March"]

  saved = saved_text(tab)
  expect suggestions_for(tab, "Ann back Thu") == ["Ann isn't out on Thursday 4 March"]
  tab.press("enter")
  expect said(tab) == ["Ann isn't out on Thursday 4 March."] and saved_text(tab) == saved

  enter(tab, "Ann back")
  expect ticked(tab) == []
  tab.press("ctrl+z")
  expect ticked(tab) == ["Ann", "Until Tuesday 2 March"]
}

test "the message names the days on which cover is taken off, until that's undone" {
  tab = open_without([])
  enter(tab, "Ann until Tue")
  for key in ["escape", "f", "]", "f", "["] { tab.press(key) }
  wait(1m)
  enter(tab, "Ann back")
  expect said(tab) == [
    "Sue is no longer needed on Monday 1 March in periods 1, 2, or on Tuesday 2 March in period 1.",
  ]
  tab.press("ctrl+z")
  wait(1s)
  expect said(tab) == []

  enter(tab, "Sue 3 until Fri")
  expect said(tab) == ["3 lessons need cover again, on Monday 1 March and Tuesday 2 March."]
}

fn by_mouse(tab: BrowserTab, name: Str, day: Str, button: Str) {
  tab.click("Until or back for {name}")
  tab.type("Day", day)
  tab.click(button)
}

test "choosing a day on a ticked row does the same as typing it" {
  set_time_limit(2m)
  tab = open_filled_sample()
  for (typed, name, day, button) in [
    ("Callum Fraser until Thu", "Callum Fraser", "2027-03-04", "Until"),
    ("Callum back Wed", "Callum Fraser", "2027-03-03", "Back"),
    ("8B until 14 Mar", "8B", "2027-03-14", "Until"),
    ("8B back Sat", "8B", "2027-03-06", "Back"),
    ("8B back", "8B", "2027-03-01", "Back"),
  ] {
    before = saved_text(tab)
    enter(tab, typed)
    by_typing = saved_text(tab)
    tab.press("ctrl+z")
    if tab.is_enabled("Today") { tab.click("Today") }
    by_mouse(tab, name, day, button)
    expect saved_text(tab) == by_typing and by_typing != before
    expect tab.count(css(".span-form")) == 0
  }
}

test "until by mouse repeats the row's periods, even with a gap between them" {
  tab = open_without([])
  expect tab.count(css(".other-days")) == 0
  for period in [1, 3] { tab.click("Ben is out in period {period}") }
  by_mouse(tab, "Ben", "2027-03-03", "Until")
  expect staff_absent(tab) == "Ben (periods 1, 3, until Wednesday 3 March)"
}

test "a row says what its day would do, or why it's refused" {
  tab = open_without(["Ann"])
  tab.click("Until or back for Ann")
  expect tab.texts(css(".span-form small"))
    == ["until Monday 1 March, 1 school day (already out)", "back, which clears Monday 1 March"]
  for (day, reason) in [
    ("2027-02-26", "Friday 26 February 2027 is before the open day."),
    ("2027-08-31", "Tuesday 31 August 2027 is over 26 weeks after the open day."),
  ] {
    tab.type("Day", day)
    expect tab.is_visible(reason) and tab.count(css(".span-form button")) == 0
  }
}

test "typing in a row's date assigns nobody, and the form closes on Esc or another day" {
  tab = open_without([])
  enter(tab, "Ann until Tue")
  tab.click("Until or back for Ann")
  for key in ["1", "2", "f"] { tab.press(key) }
  expect tab.is_focused("Day") and progress(tab) == "0 of 2 lessons covered, 2 to go."
  is_by_escape = each(true, false)
  if is_by_escape { tab.press("escape") } else { tab.click("Next day") }
  expect tab.count(css(".span-form")) == 0 and tab.count(css(".other-days")) == 1
}

test "someone who is stood down is told the day only if a last day was typed" {
  tab = open_filled_sample()
  (typed, message) = each(
    ("11A 5-6", "Eileen Burke is no longer needed in period 5."),
    ("11A 5-6 until Mon", "Eileen Burke is no longer needed on Monday 1 March in period 5."),
  )
  wait(1m)
  enter(tab, typed)
  expect said(tab) == [message]
  expect progress(tab) == "7 of 7 lessons covered. Ready to print." and pages.term_total(tab) == 88
}

test "a box and Back count the same lessons as reopened, and not one that never had cover" {
  tab = open_filled_sample()
  wait(1m)
  is_by_box = each(true, false)
  if is_by_box {
    tick(tab, "8B")
    expect said(tab) == ["2 lessons need cover again."]
  } else {
    enter(tab, "8B back")
    expect said(tab) == ["2 lessons need cover again, on Monday 1 March."]
  }

  expect tab.texts(css(".lesson:not(.covered) b")).sorted()
    == ["10A Maths", "7A Maths", "8B Science"]
  expect progress(tab) == "6 of 9 lessons covered, 3 to go." and pages.term_total(tab) == 87
}
