// A run of spaces inside a name counts as one space, whatever kind they are.
import test_tabs { BrowserTab, css, open_tab }
import ./pages {
  covers, drop_file, enter, import_timetable, open_saved, progress, saved_book, select_tab, tallies,
  term_total, tick, ticked,
}
import ./rules/book { Book }
import ./rules/one_lesson { one_lesson_book }
import ./rules/school { Lesson }

with test_tabs

const top = "Teacher,Day,Period,Class,Subject,Room\n"

fn file_with(first_ann: Str, second_ann: Str) -> Text {
  "{top}{first_ann},Mon,1,7A,Maths,M1\n{second_ann},Mon,2,7B,Maths,M1\nBen Cole,Mon,1,8A,Art,A1"
}

// Imports the file in place of the sample, and returns the first sentence of its preview.
fn start_with(tab: BrowserTab, file: Str) -> Text {
  tab.click("Sample: use your own")
  preview = drop_file(tab, file)
  tab.click("Use this timetable")
  preview.cut('.').0
}

test "a teacher who is in the file under two spacings isn't sent to cover while she teaches" {
  tab = open_tab("/")
  expect start_with(tab, file_with("Ann Lee", each("Ann  Lee", "Ann\u{a0}Lee")))
    == "That makes 2 people and 3 classes"
  tick(tab, "Ben Cole")
  tab.press("f")
  expect covers(tab) == ["Nobody free"]
  tick(tab, "Ann Lee")
  expect tab.texts(css(".lesson b")) == ["7A Maths", "8A Art", "7B Maths"]
}

test "someone can't be added again with another space in their name" {
  tab = open_tab("/")
  for label in ["Timetable", "Add a person"] { tab.click(label) }
  tab.type("Name", each("Victor Lund", "Victor  Lund"))
  expect tab.is_disabled("Save")
  expect tab.is_visible("Someone else has that name. Add an initial to tell them apart.")
}

test "a class that's in the file under two spacings goes on its trip whole" {
  tab = open_tab("/")
  expect start_with(tab, "{top}Ann Lee,Mon,1,Year 3,Maths,M1\nAnn Lee,Mon,2,Year  3,Maths,M1")
    == "That makes 1 person and 1 class"
  for name in ["Ann Lee", "Year 3"] { tick(tab, name) }
  expect progress(tab) == "No lessons need cover."
}

// These were saved while spaces still told names apart.
const two_anns: Str = embed "older_records/two_anns.json"
const one_spaced_ann: Str = embed "older_records/one_spaced_ann.json"

test "older records that have both spacings open with their cover and tallies" {
  tab = open_saved(two_anns)
  expect covers(tab) == ["Ann Lee"]
  select_tab(tab, "Term tallies")
  expect tab.is_visible("1 lesson covered, by 1 person.")
}

test "a name that older records have with two spaces is found by one, and keeps its tally" {
  tab = open_saved(one_spaced_ann)
  enter(tab, "Ann Lee")
  expect ticked(tab) == ["Ann Lee", "Ben Cole"]
  tab.click("Undo")

  import_timetable(tab, "{top}Ann Lee,Mon,2,7B,Maths,M1\nBen Cole,Mon,1,8A,Art,A1")
  expect tab.texts(css("#staff [role=tab]")) == ["Ann Lee", "Ben Cole"]
  expect tallies(tab)["Ann Lee"] == 1 and term_total(tab) == 1
}

test "either of the two Ann Lees in older records can still be edited" {
  tab = open_saved(two_anns)
  select_tab(tab, "Timetable")
  tab.click(css("#staff [role=tab]:nth-child({each(1, 2)})"))
  tab.click("Edit details")
  tab.type("Role", "Substitute")
  tab.click("Save")
  expect tab.texts(css("#about")) == ["Substitute · Maths"]
}

// The first is the gap in each stored name, and the second is the one that's typed.
const gaps: List<(Text, Text)> = [
  (" ", "  "),
  (" ", "\u{2003}"),
  (" ", " \u{a0}\u{200b}"),
  ("  ", " "),
  ("\u{a0}\u{2009}", " "),
]

// Ann Lee is absent from the one lesson. Jordan Lee is offered first for it, and then Dan Lee.
fn book_with(gap: Str) -> Book {
  lesson = Lesson { classes: ["Year{gap}3"], subject: "Food{gap}Tech", room: "Old{gap}Hall" }
  one_lesson_book(["Jordan{gap}Lee", "Dan{gap}Lee"], teacher: "Ann{gap}Lee", lesson: lesson)
}

test "every search finds a name, however it's spaced there and in the records" {
  set_time_limit(5m)
  (stored, gap) = each(gaps)
  tab = pages.open_book(book_with(stored))
  expect pages.suggestions_for(tab, "Year{gap}3{gap}2") == ["Year 3, period 2"]
  tab.type("Tick by name", "")

  for is_in_palette in [false, true] {
    for name in ["Ann", "Dan"] {
      if is_in_palette { tab.press("ctrl+k") }
      tab.type(if is_in_palette { css("dialog input") } else { "Choose cover" }, "{name}{gap}Lee")
      tab.press("enter")
    }

    expect covers(tab) == ["Dan Lee"]
    if not is_in_palette { tab.click("Reopen") }
  }

  select_tab(tab, "Term tallies")
  for (panel, search) in [(1, "Jordan{gap}Lee"), (2, "Food{gap}Tech")] {
    tab.type(css(".panel:nth-child({panel}) input[type=search]"), search)
    test_tabs.wait(1s)
  }

  expect pages.table_rows(tab, ".shares", 3) == ["Jordan Lee | Teacher | 0"]
  expect pages.table_rows(tab, ".covered-lessons", 5).size == 1
}

test "no form makes a new name out of a known one, however it's spaced there and in the records" {
  set_time_limit(5m)
  (stored, gap) = each(gaps)
  before = book_with(stored)
  tab = pages.open_book(before)
  select_tab(tab, "Timetable")
  tab.click(css("#staff [role=tab]", text: "Dan Lee"))
  for label in ["Monday period 2: Free", "Lesson"] { tab.click(label) }
  for (field, name) in [("Class", "Year 3"), ("Subject", "Food Tech"), ("Room", "Old Hall")] {
    tab.type(field, name.replace(" ", gap))
    expect tab.texts(css("dialog [role=option]")) == [name]
  }

  tab.press("enter")
  tab.click("Edit details")
  tab.type("Name", "Ann{gap}Lee")
  expect tab.is_disabled("Save")
  tab.type("Name", "Dan{gap}Leeson")
  for subject in ["Food{gap}Tech,", "Road{gap}Safety,", "Road Safety,"] {
    tab.type("Subjects they can teach, besides their own lessons", subject)
  }

  tab.click("Save")
  after = saved_book(tab).timetable
  dan = after.staff.values()[2]
  expect dan.name == "Dan Leeson" and dan.lessons() == before.timetable.lessons()
  expect dan.subjects() == ["Food{stored}Tech", "Road Safety"]
}

test "a subject or a room that's only spaces isn't a name" {
  tab = pages.open_without([])
  pages.open_slot(tab, "Ann", "Monday period 1: 7A Maths")
  tab.type(each("Class", "Subject", "Room"), "\u{a0}\u{200b}")
  expect tab.is_disabled("Save")
}
