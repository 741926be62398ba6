// How the notice and the slips are laid out.
import test_tabs { BrowserTab, css, open_tab }
import ../pages { open_book, select_tab }
import ../rules/book { Book }
import ../rules/day { Session }
import ../rules/sample { sample_school }
import ../rules/school { Lesson, Person, School, Slot }
import ../rules/small_school { monday, small_school }

with test_tabs

// One person is absent from a lesson, and another covers it.
fn open_cover(absent: Str, lesson: Lesson, cover: Str) -> BrowserTab {
  var timetable = School { name: "{absent} School", bells: small_school().bells }
  (teacher, substitute) =
    (timetable.hire(Person { name: absent }), timetable.hire(Person { name: cover }))
  timetable.staff[teacher].set_duty(Slot { weekday: 1, period: 2 }, :teaching(lesson))

  var kept = Book(timetable)
  session = Session { period: 2, lesson }
  kept.apply(monday, :mark_absent(teacher, :all_day))
  kept.apply(monday, :assign(session, substitute))
  kept.apply(monday, :set_work(session, "Finish the sheet that {absent} gave out."))

  tab = open_book(kept)
  select_tab(tab, "Notice & slips")
  expect pages.table_rows(tab, ".notice", 5)
    == ["Period 2 · 10:00 | {lesson.title()} | {lesson.room} | {absent} | {cover}"]
  expect tab.texts(css(".slip h2")) == [cover]
  tab
}

fn is_anything_cut_off(tab: BrowserTab) -> Bool {
  tab.overflows_horizontally(css("html, .paper, .paper *"))
}

fn expect_whole_at_every_size(tab: BrowserTab) {
  for width in [320, 390, 700, 1024, 1440, 1920] {
    tab.resize(width, 900)
    expect (width, is_anything_cut_off(tab)) == (width, false)
  }

  // These are A5, A4 and A4 on its side, inside their margins.
  tab.set_printing(true)
  for width in [484, 718, 1047] {
    tab.resize(width, 900)
    expect (width, is_anything_cut_off(tab)) == (width, false)
  }
}

test "long names show in full on the notice and the slip" {
  lesson = Lesson { classes: ["10A", "10B"], subject: "Mathematics", room: "Gymnasium" }
  tab = open_cover("Alexandra Featherstonehaugh", lesson, "Christopher Wojciechowski")
  expect_whole_at_every_size(tab)
}

test "where there's room, each of the sample's lessons takes one line" {
  tab = open_tab("/")
  for key in ["f", "g", "n"] { tab.press(key) }
  tab.set_printing(each(false, true))
  for width in [718, 1024, 1440, 1920] {
    tab.resize(width, 900)
    line_height = tab.bounding_boxes(css(".notice dd"))[0].height
    expect tab.bounding_boxes(css(".notice td")).all(cell => cell.height < 2.0 * line_height + 2.0)
    expect not is_anything_cut_off(tab)
  }
}

test "a word of any length shows in full, wherever it comes" {
  set_time_limit(2m)
  (place, length) = (each(0..=5), each(18, 120))

  // The last choice of place puts a long word in all five.
  words =
    List.filled_by(5, at => "{at}{"w".repeat(if place is 5 or place == at { length } else { 1 })}")
  lesson = Lesson { classes: [words[0]], subject: words[1], room: words[2] }
  expect_whole_at_every_size(open_cover(words[3], lesson, words[4]))
}

test "a long notice has every lesson, on screen and on paper" {
  var kept = Book(sample_school())
  for id in kept.timetable.current_staff() { kept.apply(monday, :mark_absent(id, :all_day)) }
  tab = open_book(kept)
  select_tab(tab, "Notice & slips")
  tab.set_printing(each(true, false))
  expect tab.count(css(".notice td b")) == 60
}
