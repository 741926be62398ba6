// Holidays, from adding one in Term dates to what the other screens then do.
import test_tabs { BrowserTab, css, open_tab, wait }
import ../pages {
  go_to, keep_victor_on, open_day, open_filled_sample, open_without, restore, said, saved_text,
  select_tab, staff_absent, suggestions_for, tallies_of, ticked,
}
import ../rules/small_school { march }

with test_tabs

const half_term = "Monday, March 8, 2027 to Friday, March 12, 2027"

fn open_term_dates(tab: BrowserTab) {
  select_tab(tab, "Term tallies")
  tab.click("Set term dates")
}

fn close_term_dates(tab: BrowserTab) {
  tab.click("Close")
  select_tab(tab, "Cover")
}

fn submit(tab: BrowserTab, first: Str, last: Str) {
  tab.type("First day of a holiday", first)
  tab.type("Last day of the holiday", last)
  tab.click("Add this holiday")
}

// Both days are in March.
fn add_holiday(tab: BrowserTab, first: Int, last: Int) {
  open_term_dates(tab)
  submit(tab, "{march(first)}", "{march(last)}")
  close_term_dates(tab)
}

fn remove_holiday(tab: BrowserTab, title: Str) {
  open_term_dates(tab)
  tab.click("Remove the holiday of {title}")
  close_term_dates(tab)
}

fn listed(tab: BrowserTab) -> List<Text> {
  open_term_dates(tab)
  rows = tab.texts(css(".holidays li"))
  close_term_dates(tab)
  rows
}

fn school_day_after(tab: BrowserTab, day: Int) -> Text {
  go_to(tab, march(day))
  tab.press("]")
  open_day(tab)
}

// The term's total, and then Victor's tally.
fn counts(tab: BrowserTab) -> List<Int> { tallies_of(tab, ["Victor Lund"]) }

// Each row's day of the month.
fn days_ahead(tab: BrowserTab) -> List<Int> {
  select_tab(tab, "Days ahead")
  titles = tab.texts(css(".days-ahead .row-link"))
  select_tab(tab, "Cover")
  titles.map(title => title.words().list()[2].replace(",", "").to_int() else panic("it's a day"))
}

fn open_with_half_term() -> BrowserTab {
  tab = open_filled_sample()
  add_holiday(tab, 8, 12)
  tab
}

test "a holiday is skipped, starts no term, and is one Undo" {
  set_time_limit(2m)
  tab = open_with_half_term()
  expect school_day_after(tab, 5) == "Monday, March 15, 2027"
  tab.press("[")
  expect open_day(tab) == "Friday, March 5, 2027"
  go_to(tab, march(10))
  expect open_day(tab) == "Monday, March 15, 2027" and counts(tab) == [89, 17]

  tab.click("Undo")
  expect listed(tab) == [] and school_day_after(tab, 5) == "Monday, March 8, 2027"
}

test "Until, Keep on, Days ahead and Back all go across half term" {
  set_time_limit(2m)
  tab = open_with_half_term()
  expect suggestions_for(tab, "Callum Fraser until 16 Mar")
    == ["Callum Fraser until Tuesday 16 March, 7 school days"]
  keep_victor_on(tab, until: "16 Mar")
  expect said(tab) == [
    "Victor Lund was given 14 lessons for Callum Fraser, on Tuesday 2 March and Thursday 4 March to Tuesday 16 March. 3 are left open, on Wednesday 3 March.",
  ]
  expect ticked(tab)[1..3] == ["Callum Fraser", "Until Tuesday 16 March"]
  expect staff_absent(tab) == "Amara Okafor, Callum Fraser (until Tuesday 16 March), Helen Marsh"
  expect counts(tab) == [103, 31]
  expect days_ahead(tab) == [1, 2, 3, 4, 5, 15, 16]

  expect suggestions_for(tab, "Callum back 10 Mar")
    == ["Callum Fraser back, which clears Monday 15 March and Tuesday 16 March"]
  tab.press("enter")
  expect counts(tab) == [97, 25] and ticked(tab)[1..3] == ["Callum Fraser", "Until Friday 5 March"]
}

test "removing a holiday leaves its days empty, and those after it as they were" {
  set_time_limit(2m)
  tab = open_with_half_term()
  keep_victor_on(tab, until: "16 Mar")
  remove_holiday(tab, half_term)
  expect ticked(tab)[1..3] == ["Callum Fraser", "Until Friday 5 March"] and counts(tab) == [103, 31]
  expect days_ahead(tab) == [1, 2, 3, 4, 5, 15, 16]
  expect school_day_after(tab, 5) == "Monday, March 8, 2027" and ticked(tab) == []
  for day in [15, 16] {
    go_to(tab, march(day))
    expect ticked(tab)[0] == "Callum Fraser" and Set.of(pages.covers(tab)).keys() == ["Victor Lund"]
  }

  tab.click("Undo")
  expect listed(tab) == [half_term] and counts(tab) == [103, 31]
}

test "cover that was already given for a holiday is set aside, until the holiday is removed" {
  set_time_limit(2m)
  tab = open_filled_sample()
  keep_victor_on(tab, until: "16 Mar")
  expect counts(tab) == [115, 43]
  saved = saved_text(tab)

  add_holiday(tab, 8, 12)
  expect listed(tab)[0].contains("The cover for 12 lessons is set aside, and isn't in the tallies.")
  expect counts(tab) == [103, 31] and days_ahead(tab) == [1, 2, 3, 4, 5, 15, 16]
  expect tab.texts(css(".offer", showing: "Victor Lund"))[0].contains("31 covers")
  select_tab(tab, "Term tallies")
  expect tab.has_text(css(".screen-head p"), "103 lessons covered")

  remove_holiday(tab, half_term)
  expect saved_text(tab) == saved and counts(tab) == [115, 43]
}

test "of two holidays that overlap, each promises only what removing it brings back" {
  set_time_limit(2m)
  tab = open_filled_sample()
  keep_victor_on(tab, until: "16 Mar")
  for last in [12, 15] { add_holiday(tab, 8, last) }
  expect counts(tab) == [99, 27]
  rows = listed(tab)
  expect rows[0] == half_term and rows[1].contains("The cover for 4 lessons is set aside")

  remove_holiday(tab, "Monday, March 8, 2027 to Monday, March 15, 2027")
  expect counts(tab) == [103, 31]
  expect listed(tab)[0].contains("The cover for 12 lessons is set aside")
}

test "a last day in a holiday ends the spell before it, and there's a reminder after it" {
  set_time_limit(2m)
  tab = open_with_half_term()
  expect suggestions_for(tab, "Helen Marsh until 10 Mar")
    == ["Helen Marsh until Friday 5 March, 5 school days"]
  tab.press("enter")
  go_to(tab, march(15))
  expect ticked(tab) == []
  expect tab.texts(css("li:has(.reminder) label, .reminder")) == ["Helen Marsh", "Out on Friday"]
}

test "a holiday may be a single day" {
  set_time_limit(2m)
  tab = open_filled_sample()
  add_holiday(tab, 3, 3)
  expect listed(tab) == ["Wednesday, March 3, 2027"]
  expect suggestions_for(tab, "Callum Fraser until Thu")
    == ["Callum Fraser until Thursday 4 March, 3 school days"]
  keep_victor_on(tab)
  expect said(tab) == [
    "Victor Lund was given 5 lessons for Callum Fraser, on Tuesday 2 March and Thursday 4 March. None are left open.",
  ]
  expect counts(tab) == [94, 22]
}

test "a holiday that runs backwards or over 26 weeks is refused, with the reason" {
  tab = open_filled_sample()
  saved = saved_text(tab)
  open_term_dates(tab)
  for (first, last, reason) in [
    ("2027-03-12", "2027-03-08", "A holiday can't end before it begins."),
    ("2027-03-08", "2027-09-07", "A holiday can't end over 26 weeks after it begins."),
  ] {
    submit(tab, first, last)
    expect tab.texts(css("dialog .alert")) == [reason] and saved_text(tab) == saved
  }

  submit(tab, "2027-03-08", "2027-09-06")
  expect tab.texts(css("dialog .alert, .holidays li"))
    == ["Monday, March 8, 2027 to Monday, September 6, 2027"]
}

test "holidays may overlap, and a day is skipped while any of them has it" {
  set_time_limit(2m)
  tab = open_with_half_term()
  add_holiday(tab, 11, 15)
  expect school_day_after(tab, 5) == "Tuesday, March 16, 2027"
  remove_holiday(tab, half_term)
  expect school_day_after(tab, 5) == "Monday, March 8, 2027"
  expect school_day_after(tab, 10) == "Tuesday, March 16, 2027"
}

test "holidays are listed in date order, once each" {
  tab = open_without([])
  for (first, last) in [(22, 22), (8, 12), (8, 8), (8, 12)] { add_holiday(tab, first, last) }
  expect listed(tab) == ["Monday, March 8, 2027", half_term, "Monday, March 22, 2027"]
}

test "a holiday that has the open day shows the next school day, until it's undone" {
  tab = open_without([])
  add_holiday(tab, 1, 2)
  expect open_day(tab) == "Wednesday, March 3, 2027"
  tab.click("Undo")
  expect open_day(tab) == "Monday, March 1, 2027"
  tab.click("Redo")
  expect open_day(tab) == "Wednesday, March 3, 2027"
}

test "holidays are saved and backed up, and an older backup has none" {
  set_time_limit(2m)
  first_visit = open_filled_sample()
  older = (saved_text(first_visit) else "").replace(`"holidays":[],`, "")
  expect not older.contains("holidays")
  add_holiday(first_visit, 8, 12)
  for label in ["School", "Back up"] { first_visit.click(label) }
  backup = first_visit.downloads()[0].body
  first_visit.close()

  wait(24h * 9)
  tab = open_tab("/")
  expect open_day(tab) == "Monday, March 15, 2027"
  for label in ["School", "Start afresh", "Replace them"] { tab.click(label) }
  expect listed(tab) == [] and open_day(tab) == "Wednesday, March 10, 2027"
  select_tab(tab, "School")
  restore(tab, backup)
  expect listed(tab) == [half_term] and open_day(tab) == "Monday, March 15, 2027"
  select_tab(tab, "School")
  restore(tab, older)
  expect listed(tab) == [] and counts(tab) == [89, 17]
}

test "a long list of holidays fits a phone, and a refusal is in view" {
  set_time_limit(2m)
  tab = open_without(["Ann"])
  tab.press("1")
  tab.resize(390, 700)
  open_term_dates(tab)
  submit(tab, "2027-03-01", "2027-03-01")
  for day in 10..20 { submit(tab, "2027-09-{day}", "2027-12-{day}") }
  submit(tab, "2027-03-12", "2027-03-08")
  (frame, alert) = (tab.bounding_box(css("dialog")), tab.bounding_box(css("dialog .alert")))
  expect frame.y <= alert.y and alert.y + alert.height <= frame.y + frame.height <= 700.0
  expect not tab.overflows_horizontally(css("dialog"))
    and not tab.overflows_horizontally(css(".set-aside"))
}
