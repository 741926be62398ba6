// A run of spaces inside a name counts as one space, whatever kind they are.
import test_tabs { BrowserTab, css, open_tab }
import ./pages {
  covers, drop_file, enter, import_timetable, progress, select_tab, tallies, term_total, tick,
  ticked,
}

with test_tabs

const top = "Teacher,Day,Period,Class,Subject,Room\n"

fn file_with(first_ann: Str, second_ann: Str) -> Text {
  "{top}{first_ann},Mon,1,7A,Maths,M1\n{second_ann},Mon,2,7B,Maths,M1\nBen Cole,Mon,1,8A,Art,A1"
}

// Imports the file in place of the sample, and returns the first sentence of its preview.
fn start_with(tab: BrowserTab, file: Str) -> Text {
  tab.click("Sample: use your own")
  preview = drop_file(tab, file)
  tab.click("Use this timetable")
  preview.cut('.').0
}

test "a teacher who is in the file under two spacings isn't sent to cover while she teaches" {
  tab = open_tab("/")
  expect start_with(tab, file_with("Ann Lee", each("Ann  Lee", "Ann\u{a0}Lee")))
    == "That makes 2 people and 3 classes"
  tick(tab, "Ben Cole")
  tab.press("f")
  expect covers(tab) == ["Nobody free"]
  tick(tab, "Ann Lee")
  expect tab.texts(css(".lesson b")) == ["7A Maths", "8A Art", "7B Maths"]
}

test "someone can't be added again with another space in their name" {
  tab = open_tab("/")
  for label in ["Timetable", "Add a person"] { tab.click(label) }
  tab.type("Name", each("Victor Lund", "Victor  Lund"))
  expect tab.is_disabled("Save")
  expect tab.is_visible("Someone else has that name. Add an initial to tell them apart.")
}

test "a class that's in the file under two spacings goes on its trip whole" {
  tab = open_tab("/")
  expect start_with(tab, "{top}Ann Lee,Mon,1,Year 3,Maths,M1\nAnn Lee,Mon,2,Year  3,Maths,M1")
    == "That makes 1 person and 1 class"
  for name in ["Ann Lee", "Year 3"] { tick(tab, name) }
  expect progress(tab) == "No lessons need cover."
}

// These were saved while spaces still told names apart.
const two_anns: Str = embed "older_records/two_anns.json"
const one_spaced_ann: Str = embed "older_records/one_spaced_ann.json"

fn open_saved(records: Str) -> BrowserTab {
  tab = open_tab("/")
  tab.store(:local, "cover-book", records)
  tab.reload()
  tab
}

test "older records that have both spacings open with their cover and tallies" {
  tab = open_saved(two_anns)
  expect covers(tab) == ["Ann Lee"]
  select_tab(tab, "Term tallies")
  expect tab.is_visible("1 lesson covered, by 1 person.")
}

test "a name that older records have with two spaces is found by one, and keeps its tally" {
  tab = open_saved(one_spaced_ann)
  enter(tab, "Ann Lee")
  expect ticked(tab) == ["Ann Lee", "Ben Cole"]
  tab.click("Undo")

  import_timetable(tab, "{top}Ann Lee,Mon,2,7B,Maths,M1\nBen Cole,Mon,1,8A,Art,A1")
  expect tab.texts(css("#staff [role=tab]")) == ["Ann Lee", "Ben Cole"]
  expect tallies(tab)["Ann Lee"] == 1 and term_total(tab) == 1
}
