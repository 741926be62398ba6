// A timetable edit asks before it takes off any of today's cover.
import test_tabs { BrowserTab, css }
import ./pages {
  import_timetable, open_filled_sample, open_slot, open_without, pick, progress, saved_text,
  select_tab, store_text, tallies, tallies_of, term_total, three_teachers,
}

with test_tabs

fn question(tab: BrowserTab) -> Text { tab.texts(css("#today-title")).join("") }

fn term_and_victor(tab: BrowserTab) -> List<Int> { tallies_of(tab, ["Victor Lund"]) }

fn progress_today(tab: BrowserTab) -> Text {
  select_tab(tab, "Cover")
  if tab.is_enabled("Today") { tab.click("Today") }
  progress(tab)
}

// Victor has three lessons today, and two tomorrow.
fn remove_victor() -> BrowserTab {
  tab = open_filled_sample()
  tab.click("Next day")
  pages.tick(tab, "Callum Fraser")
  tab.press("f")
  expect term_and_victor(tab) == [91, 19]

  for label in ["Timetable", "Victor Lund"] { select_tab(tab, label) }
  for label in ["Remove", "Remove Victor Lund"] { tab.click(label) }
  expect question(tab) == "This takes off today's cover for 3 lessons"
  tab
}

test "someone who leaves once today is over keeps today's cover in their tally" {
  tab = remove_victor()
  expect tab.has_text(css("dialog"), "can't then be edited")
  tab.click("Today is over")
  expect term_and_victor(tab) == [89, 17]
  expect pages.covers(tab) == ["Needs cover", "Needs cover"]
  expect progress_today(tab) == "8 lessons were covered."
  expect tab.is_visible("This day has been filed")

  tab.click("Undo")
  expect progress_today(tab) == "8 of 8 lessons covered. Ready to print."
  expect term_and_victor(tab) == [91, 19]
}

test "Reopen takes a leaver's cover off today too, until it's undone" {
  tab = remove_victor()
  tab.click("Reopen")
  expect progress_today(tab) == "5 of 8 lessons covered, 3 to go."
  expect term_and_victor(tab) == [86, 14]
  tab.click("Undo")
  expect term_and_victor(tab) == [91, 19]
}

test "Cancel, or Esc, leaves them on the staff" {
  tab = remove_victor()
  is_by_button = each(true, false)
  if is_by_button { tab.click("Cancel") } else { tab.press("escape") }
  expect question(tab) == "" and tab.texts(css("#about")) == ["Substitute · Science"]
  expect term_and_victor(tab) == [91, 19]
}

test "an import asks too, but an edit that takes none of today's cover doesn't" {
  tab = pages.open_three_teachers()
  pages.tick(tab, "Ann Lee")
  pick(tab, "Mr Hill")
  select_tab(tab, "School")
  tab.type("Periods in a day", "4")
  open_slot(tab, "Mr Hillman", "Monday period 4: Free")
  for label in ["Planning", "Save"] { tab.click(label) }
  expect question(tab) == "" and tab.is_visible("Monday period 4: Planning")

  test_tabs.wait(1m)
  import_timetable(tab, three_teachers.replace("7A,Maths", "8A,Maths"))
  expect question(tab) == "This takes off today's cover for 1 lesson"
  expect not tab.has_text(css("body"), "The timetable is in.")

  (answer, tally) = each(("Today is over", 1), ("Reopen", 0))
  tab.click(answer)
  expect tab.has_text(css("body"), "The timetable is in.")
  expect tallies(tab)["Mr Hill"] == tally
  expect tab.texts(css(".lesson b, .lesson .cover"))
    == if tally == 0 { ["8A Maths", "Needs cover"] } else { [] }
}

test "an edit that takes off only a later day's cover asks nothing" {
  tab = open_without([])
  tab.click("Next day")
  pages.tick(tab, "Ann")
  pick(tab, "Cat")
  open_slot(tab, "Cat", "Tuesday period 1: Free")
  for label in ["Planning", "Save"] { tab.click(label) }
  expect question(tab) == "" and term_total(tab) == 0
}

fn ask_about_cats_lesson() -> BrowserTab {
  tab = open_without(["Ann"])
  pick(tab, "Cat")
  open_slot(tab, "Cat", "Monday period 1: Free")
  for label in ["Planning", "Save"] { tab.click(label) }
  expect question(tab) != ""
  tab
}

test "neither a stray Enter nor a reload answers the question" {
  tab = ask_about_cats_lesson()
  before = saved_text(tab)
  is_stray_enter = each(true, false)
  if is_stray_enter { tab.press("enter") } else { tab.reload() }
  expect question(tab) == "" and saved_text(tab) == before and term_total(tab) == 1
}

test "an answer is refused if another tab has changed the sheet since, or the day has turned" {
  tab = ask_about_cats_lesson()
  is_other_tab = each(true, false)
  if is_other_tab { test_tabs.open_tab("/").press("f") } else { test_tabs.wait(22h) }
  before = saved_text(tab)
  tab.click(each("Reopen", "Today is over"))
  expect saved_text(tab) == before
  expect tab.is_visible("The sheet has changed, so the timetable wasn't edited.")
}

test "an edit asks about cover from another tab that this one hasn't heard of" {
  tab = open_without(["Ann"])
  pick(tab, "Cat")
  with_cover = saved_text(tab)
  tab.click("Undo")
  open_slot(tab, "Cat", "Monday period 1: Free")
  tab.click("Planning")
  store_text(tab, with_cover, is_heard: false)
  tab.click("Save")
  expect question(tab) == "This takes off today's cover for 1 lesson"
}
