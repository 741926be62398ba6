// Wherever Enter picks by name, a name that's typed in full picks its owner. "Who is out?" has a
// test of the same kind in morning/register.tests.
import test_tabs { BrowserTab, css }
import ./pages { covers, open_book, select_tab }
import ./rules/book { Book }
import ./rules/one_lesson { first_slot, one_lesson_book }
import ./rules/school { Duty, Lesson, Person, School, Slot }
import ./rules/small_school { art_8a, maths_7a, monday }

with test_tabs

// Each is at the start, in the middle or at the end of another. There are more of them than the
// keys 1 to 9 can reach.
const nested_names: List<Text> = [
  "Jordan Leeson", "Jordan Lee", "Dan Leeson", "Dan Lee", "Ashlee", "Lee", "Mr Hillman", "Mr Hill",
  "Joanna", "Anna", "Ann",
]

fn open_offering(names: [Text]) -> BrowserTab {
  open_book(one_lesson_book(names, role: :substitute))
}

test "a whole name in the cover search gives the lesson to its owner" {
  set_time_limit(2m)
  names = nested_names + ["Renée", "Renee"]
  tab = open_offering(each(names, names.reversed()))
  for name in names {
    for typed in [name, " {name.lower_ascii()} "] {
      tab.type("Choose cover", typed)
      tab.press("enter")
      expect covers(tab) == [name]
      tab.click("Reopen")
    }
  }
}

test "a whole name in the palette gives the lesson to its owner" {
  set_time_limit(2m)
  (names, opening) = (each(nested_names, nested_names.reversed()), each("", "Assign "))
  tab = open_offering(names)
  for name in names {
    tab.press("ctrl+k")
    tab.type(css("dialog input"), "{opening}{name}")
    tab.press("enter")
    expect covers(tab) == [name]
    tab.click("Reopen")
  }
}

// These people aren't free, for each reason in turn.
fn open_with_some_busy(busy: [Text]) -> BrowserTab {
  var kept = one_lesson_book(nested_names, role: :substitute), timetable = copy kept.timetable
  for index, name in busy {
    id = timetable.find(name) else panic("they have all been hired")
    duty = [Duty.planning, :off, :teaching(art_8a), :free][index % 4]
    timetable.staff[id].set_duty(first_slot, duty)
    if duty is :free { kept.apply(monday, :mark_absent(id, :during(1))) }
  }

  kept.revise(timetable, monday, none)
  open_book(kept)
}

test "a whole name never gives the lesson to someone else, whoever isn't free" {
  set_time_limit(5m)
  (parity, is_in_palette) = (each(0, 1), each(true, false))
  busy = nested_names.filter(name => nested_names.find(name).map(at => at % 2) == parity)
  tab = open_with_some_busy(busy)
  for name in nested_names {
    if is_in_palette { tab.press("ctrl+k") }
    tab.type(if is_in_palette { css("dialog input") } else { "Choose cover" }, name.lower_ascii())
    tab.press("enter")
    if busy.has(name) {
      expect covers(tab) == ["Needs cover"]
      expect is_in_palette or tab.is_visible("{name} isn't free in period 1.")
      tab.press("escape")
    } else {
      expect covers(tab) == [name]
      tab.click("Reopen")
    }
  }
}

test "a name isn't refused for a leaver, or for one of two people who share it" {
  var kept = one_lesson_book(["Ann", "Ann", "Lee", "Dan Lee"], role: :substitute)
  var timetable = copy kept.timetable
  for name in ["Ann", "Lee"] {
    id = timetable.find(name) else panic("they have been hired")
    if name == "Ann" {
      kept.apply(monday, :mark_absent(id, :all_day))
    } else {
      timetable.staff[id].has_left = true
    }
  }

  kept.revise(timetable, monday, none)
  tab = open_book(kept)
  (typed, chosen) = each(("Ann", "Ann"), ("Lee", "Dan Lee"))
  tab.type("Choose cover", typed)
  tab.press("enter")
  expect covers(tab) == [chosen]
}

test "a whole subject is the one that's added to a person" {
  subjects: List<Text> = [
    "Applied Maths", "Art", "Art History", "Earth Science", "History", "Maths",
  ]
  var teacher = Person { name: "Zed" }
  for index, subject in subjects {
    teacher.set_duty(Slot { weekday: 1, period: index + 1 }, :teaching(Lesson {
      ..maths_7a,
      subject,
    }))
  }

  var timetable = School { name: "Any School" }
  _ = timetable.hire(teacher)
  tab = open_book(Book(timetable))
  select_tab(tab, "Timetable")
  for index, subject in subjects {
    tab.click("Add a person")
    tab.type("Name", "Sub {index}")
    tab.type("Subjects they can teach, besides their own lessons", subject)
    tab.press("enter")
    tab.click("Save")
    expect tab.texts(css("#about")) == ["Substitute · {subject}"]
  }
}
