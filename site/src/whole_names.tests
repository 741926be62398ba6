// Wherever Enter picks by name, a name that's typed in full picks its owner. "Who is out?" has a
// test of the same kind in morning/register.tests.
import test_tabs { BrowserTab, css }
import ./pages { covers, open_book, select_tab }
import ./rules/book { Book }
import ./rules/school { Lesson, Person, School, Slot }
import ./rules/small_school { maths_7a, monday }

with test_tabs

// Each is at the start, in the middle or at the end of another. There are more of them than the
// keys 1 to 9 can reach.
const nested_names: List<Text> = [
  "Jordan Leeson", "Jordan Lee", "Dan Leeson", "Dan Lee", "Ashlee", "Lee", "Mr Hillman", "Mr Hill",
  "Joanna", "Anna", "Ann",
]

// These substitutes are offered, in this order, for the one lesson that needs cover.
fn open_offering(names: [Text]) -> BrowserTab {
  var timetable = School { name: "Any School" }
  teacher = timetable.hire(Person { name: "Zed" })
  timetable.staff[teacher].set_duty(Slot { weekday: 1, period: 1 }, :teaching(maths_7a))
  for name in names { _ = timetable.hire(Person { name, role: :substitute }) }

  var kept = Book(timetable)
  kept.apply(monday, :mark_absent(teacher, :all_day))
  open_book(kept)
}

test "a whole name in the cover search gives the lesson to its owner" {
  set_time_limit(2m)
  names = nested_names + ["Renée", "Renee"]
  tab = open_offering(each(names, names.reversed()))
  for name in names {
    for typed in [name, " {name.lower_ascii()} "] {
      tab.type("Choose cover", typed)
      tab.press("enter")
      expect covers(tab) == [name]
      tab.click("Reopen")
    }
  }
}

test "a whole name in the palette gives the lesson to its owner" {
  set_time_limit(2m)
  (names, opening) = (each(nested_names, nested_names.reversed()), each("", "Assign "))
  tab = open_offering(names)
  for name in names {
    tab.press("ctrl+k")
    tab.type(css("dialog input"), "{opening}{name}")
    tab.press("enter")
    expect covers(tab) == [name]
    tab.click("Reopen")
  }
}

test "a whole subject is the one that's added to a person" {
  subjects: List<Text> = [
    "Applied Maths", "Art", "Art History", "Earth Science", "History", "Maths",
  ]
  var teacher = Person { name: "Zed" }
  for index, subject in subjects {
    teacher.set_duty(Slot { weekday: 1, period: index + 1 }, :teaching(Lesson {
      ..maths_7a,
      subject,
    }))
  }

  var timetable = School { name: "Any School" }
  _ = timetable.hire(teacher)
  tab = open_book(Book(timetable))
  select_tab(tab, "Timetable")
  for index, subject in subjects {
    tab.click("Add a person")
    tab.type("Name", "Sub {index}")
    tab.type("Subjects they can teach, besides their own lessons", subject)
    tab.press("enter")
    tab.click("Save")
    expect tab.texts(css("#about")) == ["Substitute · {subject}"]
  }
}
