// The rules are proved for whichever day and term they're given. These check that the page gives
// them the right ones, by opening a day that isn't today.
import test_tabs { BrowserTab, css }
import ./pages { covers, go_to, open_book, select_tab, table_rows }
import ./rules/book { Book }
import ./rules/day { Session }
import ./rules/small_school { ann, cat, dev, maths_7a, maths_8a, monday, small_school }

with test_tabs

const last_week = Date { year: 2027, month: 2, day: 22 }
const next_week = Date { year: 2027, month: 3, day: 8 }

// Today is the second of three Mondays, on each of which Cat and Dev cover for Ann.
fn open_three_mondays(term_starts: [Date]) -> BrowserTab {
  var made = Book(small_school())
  made.term_starts = Set.of(term_starts)
  for day in [last_week, monday, next_week] {
    made.apply(day, :mark_absent(ann, :all_day))
    made.apply(day, :assign(Session { period: 1, lesson: maths_7a }, cat))
    made.apply(day, :assign(Session { period: 2, lesson: maths_8a }, dev))
  }

  open_book(made)
}

fn covers_on(tab: BrowserTab, day: Date) -> List<Text> {
  go_to(tab, day)
  covers(tab)
}

test "a timetable edit reopens cover from today on, whichever day is open" {
  tab = open_three_mondays([])
  go_to(tab, each(last_week, next_week))
  for label in ["Timetable", "Cat"] { select_tab(tab, label) }
  for label in ["Monday period 1: Free", "Planning", "Save", "Reopen"] { tab.click(label) }

  expect tab.is_visible("The cover for 2 lessons no longer fits, and has been taken off.")
  for day in [monday, next_week] { expect covers_on(tab, day) == ["Needs cover", "Dev"] }
  go_to(tab, last_week)
  expect pages.progress(tab) == "2 lessons were covered."
}

test "erasing earlier terms keeps today's term and later ones, whichever day is open" {
  tab = open_three_mondays([last_week, monday, next_week])
  go_to(tab, each(last_week, next_week))
  select_tab(tab, "School")
  for label in ["Erase earlier terms", "Erase them"] { tab.click(label) }

  expect covers_on(tab, last_week) == []
  for day in [monday, next_week] { expect covers_on(tab, day) == ["Cat", "Dev"] }
}

test "reopening and filling change just the open day, and keep the choice that's left" {
  tab = open_three_mondays([])
  tab.press("r")
  go_to(tab, next_week)
  tab.click("Reopen")
  tab.click("Fill the rest")

  expect tab.is_visible("Filled 1 lesson.") and covers(tab) == ["Sue", "Dev"]
  expect covers_on(tab, monday) == ["Needs cover", "Dev"]
}

test "an offer and the Term tallies screen show the same count, from the open day's term" {
  tab = open_three_mondays([next_week])
  (day, count, beside_offer) = each((monday, 2, "2 covers"), (next_week, 1, "1 cover"))
  go_to(tab, day)
  expect tab.texts(css(".offer .name, .offer .term-count"))
    == ["Sue", "0 covers", "Cat", beside_offer]

  select_tab(tab, "Term tallies")
  expect table_rows(tab, ".shares", 3)[..2]
    == ["Cat | Teacher | {count}", "Dev | Teacher | {count}"]
  expect tab.is_visible("{2 * count} lessons covered, by 2 people.")
}
