// Helpers for the page tests. Their clock starts on Monday, 1 March 2027.
import json
import test_tabs { BrowserTab, css, open_tab }
import time { Date }
import ./rules/book { Book }
import ./rules/small_school { small_school }

// It isn't taken from saving.stet, since records that were saved under it have to go on opening.
const storage_key = "cover-book"

pub fn saved_text(tab: BrowserTab) -> Text? { tab.stored(:local, storage_key) }

pub fn saved_book(tab: BrowserTab) -> Book { json.decode<Book>(saved_text(tab) else "") }

// These two save as another tab would.
pub fn store_text(tab: BrowserTab, records: Text?, is_heard: Bool = true) {
  tab.store(:local, storage_key, records, is_heard: is_heard)
}

pub fn store_book(tab: BrowserTab, kept: Book, is_heard: Bool = true) {
  store_text(tab, json.encode(kept), is_heard: is_heard)
}

pub fn open_saved(records: Text) -> BrowserTab {
  tab = open_tab("/")
  store_text(tab, records)
  tab.reload()
  tab
}

pub fn open_book(kept: Book) -> BrowserTab { open_saved(json.encode(kept)) }

// Gives a file to Restore, which is on the School screen and the stopped page.
pub fn choose_backup(tab: BrowserTab, contents: [u8]) {
  name = "{contents.size}.json"
  tab.add_file(name, "application/json", contents)
  tab.type(css("input[type=file]"), name)
}

pub fn restore(tab: BrowserTab, backup: [u8]) {
  choose_backup(tab, backup)
  tab.click("Replace them")
}

pub fn open_filled_sample() -> BrowserTab {
  tab = open_tab("/")
  tab.press("f")
  tab
}

// Opens the small school, and ticks these people and classes as out.
pub fn open_without(names: [Str]) -> BrowserTab {
  tab = open_book(Book(small_school()))
  for name in names { tick(tab, name) }
  tab
}

pub fn tick(tab: BrowserTab, name: Str) { tab.click(test_tabs.role(:checkbox, name)) }

pub fn covers(tab: BrowserTab) -> List<Text> { tab.texts(css(".lesson .cover")) }

pub fn progress(tab: BrowserTab) -> Text { tab.texts(css("#progress")).join("") }

// Clicks an offer, and pauses so that the next pick isn't taken for a double click.
pub fn pick(tab: BrowserTab, name: Str) {
  tab.click(css(".offer .name", text: name))
  test_tabs.wait(1s)
}

// The rows of a table that has this many columns, with a bar between their cells.
pub fn table_rows(tab: BrowserTab, within: Str, columns: Int) -> List<Text> {
  cells = tab.texts(css("{within} tbody td:not([colspan])"))
  List.filled_by(cells.size / columns, row => cells[row * columns..(row + 1) * columns].join(" | "))
}

pub fn select_tab(tab: BrowserTab, label: Str) { tab.click(test_tabs.role(:tab, label)) }

pub fn go_to(tab: BrowserTab, day: Date) {
  select_tab(tab, "Cover")
  tab.click("Go to a date")
  tab.type(css("input[type=date]"), "{day}")
  tab.click("Open this day")
}

// The heading's date, without the badge that says how far it is from today.
pub fn open_day(tab: BrowserTab) -> Text { tab.texts(css("h1"))[0].words().list()[..4].join(" ") }

// These two read the top of the notice, and go back to the Cover screen.
pub fn staff_absent(tab: BrowserTab) -> Text { notice_lists(tab)[0] }

pub fn classes_away(tab: BrowserTab) -> Text { notice_lists(tab)[1] }

fn notice_lists(tab: BrowserTab) -> List<Text> {
  select_tab(tab, "Notice & slips")
  lists = tab.texts(css(".notice dd"))
  select_tab(tab, "Cover")
  lists
}

// Each person's count on the Term tallies screen. These three go back to the Cover screen.
pub fn tallies(tab: BrowserTab) -> Map<Text, Int> {
  select_tab(tab, "Term tallies")
  rows = tab.texts(css(".shares tbody td:not([colspan])")).chunks(3).list()
  select_tab(tab, "Cover")
  counts = Map.of(rows, row => (row[0], row[2].to_int() else panic("a tally is a number")))
  expect counts.size == rows.size
  counts
}

pub fn term_total(tab: BrowserTab) -> Int { tallies(tab).values().sum() }

// The term's total, and then these people's tallies.
pub fn tallies_of(tab: BrowserTab, names: [Str]) -> List<Int> {
  counts = tallies(tab)
  [counts.values().sum()] + names.map(name => counts[name])
}

// Gives the import dialog a file, and returns what it says about it.
pub fn drop_file(tab: BrowserTab, contents: [u8]) -> Text {
  name = "{contents.size}.csv"
  tab.add_file(name, "text/csv", contents)
  tab.drop_files(css(".drop-zone"), [name])
  tab.texts(css("dialog .alert")).join("")
}

pub fn import_timetable(tab: BrowserTab, contents: Str) {
  select_tab(tab, "Timetable")
  tab.click("Import")
  _ = drop_file(tab, contents)
  tab.click("Use this timetable")
}

pub const three_teachers = """
  Teacher,Day,Period,Class,Subject,Room
  Ann Lee,Mon,1,7A,Maths,M1
  Mr Hill,Mon,2,7A,Art,A1
  Mr Hillman,Mon,3,7A,Art,A1
  """

pub fn open_three_teachers() -> BrowserTab {
  tab = open_tab("/")
  for label in ["School", "Start afresh", "Replace them"] { tab.click(label) }
  import_timetable(tab, three_teachers)
  select_tab(tab, "Cover")
  tab
}

pub fn open_slot(tab: BrowserTab, name: Str, slot: Str) {
  for label in ["Timetable", name] { select_tab(tab, label) }
  tab.click(slot)
}

pub fn enter(tab: BrowserTab, text: Str) {
  tab.type("Tick by name", text)
  tab.press("enter")
}

pub fn suggestions_for(tab: BrowserTab, text: Str) -> List<Text> {
  tab.type("Tick by name", text)
  tab.texts(css(".register [role=option]"))
}

// The messages that are showing, oldest first, without their buttons.
pub fn said(tab: BrowserTab) -> List<Text> {
  tab.texts(css(".toast")).map(text => text.cut_last('.').0 + ".").reversed()
}

// How the open day stands, and then each of the next few. It goes back to the first.
pub fn progress_over(tab: BrowserTab, day_count: Int) -> List<Text> {
  var lines: List<Text> = [progress(tab)]
  for _ in 1..day_count {
    tab.click("Next day")
    lines.push(progress(tab))
  }

  for _ in 1..day_count { tab.click("Previous day") }
  lines
}

// Each ticked name, followed by any last day.
pub fn ticked(tab: BrowserTab) -> List<Text> { tab.texts(css(".out label, .until")) }

// Selects a lesson, and leaves the search that a click goes on to.
pub fn choose_lesson(tab: BrowserTab, title: Str) {
  tab.click(css(".lesson b", text: title))
  tab.press("escape")
}

// Callum is out until this day, and Victor has been kept on for him.
pub fn keep_victor_on(tab: BrowserTab, until: Str = "Thu") {
  enter(tab, "Callum Fraser until {until}")
  choose_lesson(tab, "11B Science")
  test_tabs.wait(1m)
  tab.press("k")
}
