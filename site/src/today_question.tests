// A timetable edit asks before it takes off any of today's cover.
import test_tabs { BrowserTab, css }
import ./pages { open_filled_sample, progress, select_tab, tallies, term_total }

with test_tabs

fn question(tab: BrowserTab) -> Text { tab.texts(css("#today-title")).join("") }

fn victor_and_term(tab: BrowserTab) -> (Int, Int) { (tallies(tab)["Victor Lund"], term_total(tab)) }

fn progress_today(tab: BrowserTab) -> Text {
  select_tab(tab, "Cover")
  if tab.is_enabled("Today") { tab.click("Today") }
  progress(tab)
}

// Victor has three lessons today, and two tomorrow.
fn remove_victor() -> BrowserTab {
  tab = open_filled_sample()
  tab.click("Next day")
  pages.tick(tab, "Callum Fraser")
  tab.press("f")
  expect victor_and_term(tab) == (19, 91)

  for label in ["Timetable", "Victor Lund"] { select_tab(tab, label) }
  for label in ["Remove", "Remove Victor Lund"] { tab.click(label) }
  expect question(tab) == "This takes off today's cover for 3 lessons"
  tab
}

test "someone who leaves once today is over keeps today's cover in their tally" {
  tab = remove_victor()
  expect tab.has_text(css("dialog"), "can't then be edited")
  tab.click("Today is over")
  expect victor_and_term(tab) == (17, 89)
  select_tab(tab, "Cover")
  expect pages.covers(tab) == ["Needs cover", "Needs cover"]
  expect progress_today(tab) == "8 lessons were covered."
  expect tab.is_visible("This day has been filed")

  tab.click("Undo")
  expect progress_today(tab) == "8 of 8 lessons covered. Ready to print."
  expect victor_and_term(tab) == (19, 91)
}

test "Reopen takes a leaver's cover off today too, until it's undone" {
  tab = remove_victor()
  tab.click("Reopen")
  expect progress_today(tab) == "5 of 8 lessons covered, 3 to go."
  expect victor_and_term(tab) == (14, 86)
  tab.click("Undo")
  expect victor_and_term(tab) == (19, 91)
}

test "Cancel, or Esc, leaves them on the staff" {
  tab = remove_victor()
  if each(true, false) { tab.click("Cancel") } else { tab.press("escape") }
  expect question(tab) == "" and tab.texts(css("#about")) == ["Substitute · Science"]
  expect victor_and_term(tab) == (19, 91)
}
