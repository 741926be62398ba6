import test_tabs { BrowserTab, css, open_tab }
import ../pages { covers, drop_file, open_without, pick, saved_book, select_tab, store_book }
import ../rules/fill { fill_open_lessons }
import ../rules/school { Duty, Slot }
import ../rules/small_school { ann, monday, small_school, sue }

with test_tabs

const two_teachers = """
  Teacher,Day,Period,Class,Subject,Room
  Ann,Mon,1,7A,Maths,M1
  Ann,Mon,2,8A,Maths,M1
  Cat,Mon,1,,Planning,
  """

test "a first import leaves nothing of the sample" {
  tab = open_tab("/")
  tab.click("Sample: use your own")
  expect drop_file(tab, two_teachers)
    == "That makes 2 people and 2 classes. The sample school and its cover will be erased."
  tab.click("Use this timetable")
  expect tab.texts(css(".register li label")) == ["Ann", "Cat", "7A", "8A"]
  expect tab.count(css(".out")) == 0 and not tab.is_visible("Sample: use your own")
}

test "a later import names the leavers, and keeps only the cover that still fits" {
  tab = open_without(["Ann"])
  for name in ["Cat", "Sue"] { pick(tab, name) }
  select_tab(tab, "Timetable")
  tab.click("Import")
  expect drop_file(tab, two_teachers).ends_with("will be removed: Ben, Dev.")
  for label in ["Use this timetable", "Reopen"] { tab.click(label) }
  select_tab(tab, "Cover")
  expect covers(tab) == ["Needs cover", "Sue"]
}

test "a bad file can't be used, even after a good one" {
  tab = open_without([])
  select_tab(tab, "Timetable")
  tab.click("Export")
  tab.click("Import")
  expect drop_file(tab, tab.downloads()[0].body)
    == "That makes 5 people and 3 classes. Tallies are kept."
  expect drop_file(tab, "{two_teachers}\nCat,Sat,1,,Off,")
    == "Row 5: “Sat” isn't a day from Monday to Friday."
  expect drop_file(tab, [0xe9]).starts_with("It isn't UTF-8 text.")
  expect tab.is_disabled("Use this timetable")
}

test "however the day gets longer, a substitute is offered in the new period just on days she's in" {
  set_time_limit(5m)
  (off, planning, free) = (Duty.off, Duty.planning, Duty.free)
  duties =
    each([off, off, off], [planning, planning, planning], [planning, off, off], [off, free, off])
  var timetable = small_school()
  for index, duty in duties {
    timetable.staff[sue].set_duty(Slot { weekday: 1, period: index + 1 }, duty)
  }

  tab = pages.open_book(Book(timetable))
  is_lengthened_by_hand = each(true, false)
  if is_lengthened_by_hand {
    select_tab(tab, "School")
    tab.type("Periods in a day", "5")
  }

  select_tab(tab, "Timetable")
  tab.click("Import")
  _ = drop_file(tab, "{two_teachers}\nAnn,Mon,5,7A,Maths,M1")
  tab.click("Use this timetable")
  select_tab(tab, "Cover")
  pages.tick(tab, "Ann")
  tab.click(css(".period:last-child .lesson"))
  expect tab.texts(css(".offer .name")) == if duties.has(:free) { ["Sue", "Cat"] } else { ["Cat"] }
}

const everyone_else = "Ben,,,,,\nCat,,,,,\nDev,,,,,"

test "an import that would take off today's cover doesn't say that tallies are kept" {
  tab = open_without(["Ann"])
  tab.press("f")
  select_tab(tab, "Timetable")
  tab.click("Import")
  text = "Teacher,Day,Period,Class,Subject,Room\nAnn,Mon,3,7A,Maths,M1\n{everyone_else}"
  expect drop_file(tab, text)
    == "That makes 5 people and 1 class. The cover for 2 lessons from today on will be taken off."
}

test "what an import says about cover beforehand is what it then does" {
  set_time_limit(5m)
  var kept = Book(small_school())
  for days_ahead in [-7, 0, 7] {
    date = monday.plus_days(days_ahead) else panic("it's within the calendar")
    kept.apply(date, :mark_absent(ann, :all_day))
    fill_open_lessons(edit kept, date)
  }

  tab = pages.open_book(kept)
  select_tab(tab, "Timetable")
  lessons = "Teacher,Day,Period,Class,Subject,Room\nAnn,Mon,1,7A,Maths,M1\nAnn,Mon,2,8A,Maths,"
  for room in ["M1", "M9"] {
    for others in ["", everyone_else, "Sue,Mon,1,,Off,\nSue,Mon,2,,Off,\n{everyone_else}"] {
      tab.click("Import")
      said = drop_file(tab, "{lessons}{room}\n{others}")
      tab.click("Use this timetable")
      if room == "M9" or others.starts_with("Sue") { tab.click("Reopen") }

      lost = kept.cover_count() - saved_book(tab).cover_count()
      expect said.contains("The cover for {lost} lessons") == (lost > 0)
      expect said.contains("Tallies are kept.") == (lost == 0 and others != "")
      store_book(tab, kept)
    }
  }
}

test "an import moves the work of a lesson whose room changes, and counts the work that it loses" {
  tab = open_without(["Ann"])
  for key in ["f", "g", "n"] { tab.press(key) }
  tab.type("Work set for 7A Maths in period 1", "Page 40")
  tab.type("Work set for 8A Maths in period 2", "Page 80")
  pages.import_timetable(
    tab,
    two_teachers.replace("7A,Maths,M1", "7A,Maths,M9").replace("8A", "9A"),
  )
  tab.click("Reopen")
  expect tab.is_visible("1 lesson has lost its work.")

  for key in ["g", "c", "f", "g", "n"] { tab.press(key) }
  expect tab.value("Work set for 7A Maths in period 1") == "Page 40"
  expect tab.value("Work set for 9A Maths in period 2") == ""
}

test "a file with two weeks is refused, and the sample stays" {
  tab = open_tab("/")
  tab.click("Sample: use your own")
  week_a = "Week,Teacher,Day,Period,Class,Subject,Room\nA,Ann Lee,Mon,1,7A,Maths,M1\n"
  expect drop_file(tab, "{week_a}B,Ann Lee,Mon,1,8A,Maths,M1\n")
    == "The timetable holds one week, but the Week column has both “A” and “B”."
  expect tab.is_disabled("Use this timetable") and tab.is_visible("Alder Vale School")

  expect drop_file(tab, week_a).starts_with("That makes 1 person and 1 class.")
  tab.click("Use this timetable")
  expect tab.texts(css(".register li label")) == ["Ann Lee", "7A"]
}

test "a file may have tabs, its columns in any order, and a person with no lessons" {
  with_commas = """
    Room,Teacher,Day,Period,Class,Subject,week
    M1,Ann Lee,Mo,1,7A,Maths,A
    ,Ben Cole,,,,,
    ,Cy Dean,Monday,1,,PPA,a
    """
  tab = open_tab("/")
  tab.click("Sample: use your own")
  expect drop_file(tab, with_commas.replace(",", "\t"))
    .starts_with("That makes 3 people and 1 class.")
  tab.click("Use this timetable")

  pages.tick(tab, "Ann Lee")
  expect tab.texts(css(".lesson b")) == ["7A Maths"]
  expect tab.texts(css(".offer .name, .offer .source")) == ["Ben Cole", "Free period"]
  select_tab(tab, "School")
  expect tab.value("Periods in a day") == "1"
}
