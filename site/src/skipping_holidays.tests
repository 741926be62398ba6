// How the page passes over the holidays in its records.
import test_tabs { BrowserTab, css, wait }
import ./pages {
  enter, go_to, open_book, open_day, said, saved_book, store_book, suggestions_for, tick, ticked,
}
import ./rules/book { Book }
import ./rules/day { Session }
import ./rules/holidays { Holiday }
import ./rules/small_school { ann, cat, half_term, march, maths_7a, monday, small_school }

with test_tabs

fn book_with(holidays: [Holiday]) -> Book {
  var kept = Book(small_school())
  kept.holidays = Set.of(holidays)
  kept
}

test "the arrows and the date picker skip a holiday" {
  tab = open_book(book_with([half_term]))
  go_to(tab, march(10))
  expect open_day(tab) == "Monday, March 15, 2027"
  tab.click("Previous day")
  expect open_day(tab) == "Friday, March 5, 2027"
  tab.click("Next day")
  expect open_day(tab) == "Monday, March 15, 2027"
}

test "in a holiday, today is the next school day, even for a page that was left open" {
  tab = open_book(book_with([Holiday(march(2), march(3))]))
  wait(22h)
  is_reloaded = each(true, false)
  if is_reloaded { tab.reload() }
  expect open_day(tab) == "Thursday, March 4, 2027" and tab.is_disabled("Today")
  for label in ["Next day", "Today"] { tab.click(label) }
  expect open_day(tab) == "Thursday, March 4, 2027"
}

test "Until and Back by mouse pass over a holiday" {
  tab = open_book(book_with([half_term]))
  enter(tab, "Ann until 16 Mar")
  tab.click("Until or back for Ann")
  tab.type("Day", "2027-03-10")
  expect tab.texts(css(".span-form small")) == [
    "Until Friday 5 March, 5 school days (already out)",
    "Back, which clears Monday 15 March and Tuesday 16 March",
  ]
  tab.click("Back")
  expect ticked(tab) == ["Ann", "Until Friday 5 March"]
}

test "the reminder is about the last school day, however long ago" {
  tab = open_book(book_with([Holiday(march(3), march(31))]))
  tab.press("]")
  tick(tab, "Ann")
  tab.press("]")
  expect open_day(tab) == "Thursday, April 1, 2027"
  expect tab.texts(css(".reminder")) == ["Out on Tuesday"]
}

test "Until skips a holiday that another tab has added, though this one hasn't heard of it" {
  tab = open_book(book_with([]))
  expect suggestions_for(tab, "Ann until 16 Mar") == ["Ann until Tuesday 16 March, 12 school days"]
  store_book(tab, book_with([half_term]), is_heard: false)
  tab.press("enter")
  expect saved_book(tab).days.keys() == [1, 2, 3, 4, 5, 15, 16].map(day => march(day))
}

test "if another tab makes the open day a holiday, a tick meant for it doesn't go on the next" {
  var kept = book_with([])
  kept.apply(monday, :mark_absent(ann, :all_day))
  kept.apply(monday, :assign(Session { period: 1, lesson: maths_7a }, cat))
  tab = open_book(kept)
  kept.holidays.add(Holiday(monday, monday))
  store_book(tab, kept, is_heard: false)
  tick(tab, "Ben")
  expect open_day(tab) == "Tuesday, March 2, 2027" and ticked(tab) == [] and said(tab) == []
  expect not tab.is_checked(test_tabs.role(:checkbox, "Ben"))
}
