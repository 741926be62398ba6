import test_tabs { BrowserTab, css, role, wait }
import ../pages {
  classes_away, enter, open_filled_sample, open_without, progress, saved_book, saved_text,
  staff_absent, store_text, suggestions_for, tallies_of, term_total, tick,
}
import ../rules/book { Book }
import ../rules/day { Day }
import ../rules/school { Lesson, Person, School, Slot }
import ../rules/small_school { monday, small_school }

with test_tabs

test "ticking teachers lists their lessons, and unticking takes them away" {
  tab = open_without([])
  expect progress(tab) == "No lessons need cover."
  for name in ["Ben", "Cat"] { tick(tab, name) }
  expect tab.texts(css(".lesson")) == [
    "8A Art A1 · Ben Needs cover",
    "7A Maths M2 · Cat Needs cover",
    "7A + 8A Games Gym · Ben and Cat Needs cover",
  ]
  expect tab.texts(css(".period h3")) == ["Period 1 · 9:00", "Period 2 · 10:00", "Period 3 · 11:00"]
  expect progress(tab) == "0 of 3 lessons covered, 3 to go."

  tick(tab, "Cat")
  expect tab.texts(css(".lesson b")) == ["8A Art"]
}

test "a class that's away needs no cover, and its teachers are shown as freed" {
  tab = open_without(["Ann", "8A"])
  expect tab.texts(css(".lesson b")) == ["7A Maths"]
  expect tab.texts(css(".period .freed")) == ["Freed: Ben"]
  tick(tab, "7A")
  expect tab.texts(css(".period .freed")) == ["Freed: Ben", "Freed: Cat", "Freed: Ben, Cat"]
  expect tab.texts(css(".register h3")) == ["Staff absent: 1", "Classes away: 2"]
}

test "an absence can be cut down to some periods, and ends with the last of them" {
  tab = open_without(["Ann"])
  tab.click("Ann is out in period 1")
  expect tab.texts(css(".lesson b")) == ["8A Maths"]
  tab.click("Ann is out in period 1")
  expect tab.texts(css(".lesson b")) == ["7A Maths", "8A Maths"]
  for period in 1..=3 { tab.click("Ann is out in period {period}") }
  expect not tab.is_checked(role(:checkbox, "Ann"))
}

test "the next day points out who was absent, without ticking them" {
  tab = open_without(["Ann", "Ben"])
  tab.click("Ben is out in period 3")
  tab.click("Next day")
  expect tab.texts(css(".register li:has(.badge) label")) == ["Ann"]
  expect tab.is_visible("Out on Monday") and tab.count(css(".out")) == 0
}

test "Escape leaves the search even when there's no lesson to go to" {
  tab = open_without([])
  tab.press("a")
  expect tab.is_focused("Tick by name")
  tab.press("escape")
  expect not tab.is_focused("Tick by name")
}

test "a class that leaves after lunch keeps its morning's cover" {
  tab = open_filled_sample()
  is_typed = each(true, false)
  if is_typed {
    tab.press("a")
    enter(tab, "11A 5-6")
  } else {
    for period in 5..=6 { tab.click("11A is out in period {period}") }
  }

  expect tab.texts(css(".lesson", showing: "11A")) == ["11A Maths M1 · Amara Okafor Grace Mensah"]
  expect progress(tab) == "7 of 7 lessons covered. Ready to print."
  expect tallies_of(tab, ["Grace Mensah", "Eileen Burke"]) == [88, 1, 7]
  expect classes_away(tab) == "8A, 8B, 11A (periods 5, 6)"
}

test "the suggestion shows the periods, and one Undo takes them all back" {
  tab = open_filled_sample()
  expect suggestions_for(tab, "11 5") == ["11A, period 5", "11B, period 5"]
  expect suggestions_for(tab, "11A 5-6") == ["11A, periods 5-6"]
  tab.press("enter")
  expect tab.is_checked(role(:checkbox, "11A"))

  tab.press("ctrl+z")
  expect not tab.is_checked(role(:checkbox, "11A"))
  expect progress(tab) == "8 of 8 lessons covered. Ready to print."
  expect term_total(tab) == 89
}

test "typed periods add to those that are marked" {
  tab = open_filled_sample()
  for text in ["11A 5-6", "11A 1"] { enter(tab, text) }
  expect classes_away(tab) == "8A, 8B, 11A (periods 1, 5, 6)"
  expect tab.texts(css(".lesson", showing: "11A")) == ["11A Maths M1 · Amara Okafor Grace Mensah"]
  expect progress(tab) == "7 of 7 lessons covered. Ready to print."
}

test "an afternoon's absence reopens the morning's cover too, which can be given back" {
  set_time_limit(2m)
  tab = open_filled_sample()
  expect tallies_of(tab, ["Victor Lund"]) == [89, 17]
  enter(tab, "Victor 5-6")
  expect progress(tab) == "5 of 8 lessons covered, 3 to go."
  expect tallies_of(tab, ["Victor Lund"]) == [86, 14]
  for (lesson, is_in) in [("7B Science", false), ("10B Science", false), ("11B Science", true)] {
    tab.click(css(".lesson b", text: lesson))
    expect tab.texts(css(".offer .name")).has("Victor Lund") == is_in
  }

  pages.pick(tab, "Victor Lund")
  expect tallies_of(tab, ["Victor Lund"]) == [87, 15]

  // Only a period that isn't marked yet is a new absence.
  enter(tab, "Victor 5-6")
  expect tallies_of(tab, ["Victor Lund"]) == [87, 15]
  enter(tab, "Victor 4-5")
  expect tallies_of(tab, ["Victor Lund"]) == [86, 14]
}

test "a name alone adds the rest of the day, and one Undo takes that back" {
  set_time_limit(2m)
  tab = open_filled_sample()
  enter(tab, "Daniel 5-6")
  for key in ["escape", "f"] { tab.press(key) }
  enter(tab, "Daniel")
  expect progress(tab) == "9 of 11 lessons covered, 2 to go."
  expect tab.texts(css(".lesson", showing: "· Daniel Reyes")) == [
    "7B English E2 · Daniel Reyes Needs cover",
    "10B English E2 · Daniel Reyes Needs cover",
    "9B English E2 · Daniel Reyes Eileen Burke",
  ]
  expect staff_absent(tab) == "Amara Okafor, Callum Fraser, Daniel Reyes, Helen Marsh"

  tab.click("Undo")
  expect progress(tab) == "9 of 9 lessons covered. Ready to print."
  expect staff_absent(tab)
    == "Amara Okafor, Callum Fraser, Daniel Reyes (periods 5, 6), Helen Marsh"
}

test "a name alone reopens a lesson that was given back, and a repeated period doesn't" {
  set_time_limit(2m)
  tab = open_filled_sample()
  enter(tab, "Victor 5-6")
  tab.click(css(".lesson b", text: "11B Science"))
  pages.pick(tab, "Victor Lund")
  expect suggestions_for(tab, "Victor 5") == ["Victor Lund, period 5 (already out)"]
  tab.press("enter")
  expect tallies_of(tab, ["Victor Lund"]) == [87, 15]

  expect suggestions_for(tab, "Victor") == ["Victor Lund, all day"]
  tab.press("enter")
  expect tab.is_visible("1 lesson needs cover again.")
  expect progress(tab) == "5 of 8 lessons covered, 3 to go."
  expect tallies_of(tab, ["Victor Lund"]) == [86, 14]
  for lesson in tab.texts(css(".lesson b")) {
    tab.click(css(".lesson b", text: lesson))
    offered = tab.texts(css(".offer .name"))
    expect not offered.is_empty() and not offered.has("Victor Lund")
  }
}

test "a class's name alone adds the rest of the day, and says who is no longer needed" {
  set_time_limit(2m)
  tab = open_filled_sample()
  for text in ["11A 5-6", "11A"] { enter(tab, text) }
  expect tab.is_visible("Grace Mensah is no longer needed in period 2.")
  expect progress(tab) == "6 of 6 lessons covered. Ready to print."
  expect term_total(tab) == 87
  expect classes_away(tab) == "8A, 8B, 11A"
}

test "the name of someone who is out all day changes nothing" {
  tab = open_filled_sample()
  saved = saved_text(tab)
  expect suggestions_for(tab, "Amara") == ["Amara Okafor (already out)"]
  tab.press("enter")
  expect tab.is_checked(role(:checkbox, "Amara Okafor"))
  expect progress(tab) == "8 of 8 lessons covered. Ready to print."
  expect saved_text(tab) == saved
}

test "a period that the school hasn't got, or a backwards range, marks nothing and says why" {
  tab = open_filled_sample()
  for (text, reason) in [
    ("11A 7", "There's no period 7. The day runs from period 1 to 6."),
    ("11A 0", "There's no period 0. The day runs from period 1 to 6."),
    ("11A 6-5", "6-5 runs backwards. Put the earlier period first."),
  ] {
    enter(tab, text)
    expect tab.is_visible(reason) and not tab.is_checked(role(:checkbox, "11A"))
    expect progress(tab) == "8 of 8 lessons covered. Ready to print."
  }
}

test "a class whose name ends in a number is read as a name" {
  var timetable = School { name: "Primary" }, person = Person { name: "Ann" }
  for index, class in ["Year 3", "Year 4"] {
    lesson = Lesson { classes: [class], subject: "Maths", room: "M1" }
    person.set_duty(Slot { weekday: 1, period: index + 1 }, :teaching(lesson))
  }

  _ = timetable.hire(person)
  tab = pages.open_book(Book(timetable))
  for text in ["Year 3", "Year 4 3"] { enter(tab, text) }
  expect classes_away(tab) == "Year 3, Year 4 (period 3)"
}

fn open_school(people: [Text], class_names: [Text]) -> BrowserTab {
  var timetable = School { name: "Primary" }
  lesson = Lesson { classes: class_names, subject: "Maths", room: "M1" }
  for name in people {
    id = timetable.hire(Person { name })
    timetable.staff[id].set_duty(Slot { weekday: 1, period: 1 }, :teaching(lesson))
  }

  pages.open_book(Book(timetable))
}

test "a class's name ticks that class, and not a teacher whose name begins the same way" {
  tab = open_school(["Sam Oakley"], ["Oak"])
  enter(tab, "Oak")
  expect tab.texts(css(".out label")) == ["Oak"]
}

test "a whole name ticks its owner, whichever other names have it in them" {
  set_time_limit(2m)
  staff: List<Text> = ["Lee", "Ann Lee", "Ann Leeson", "Alice Ann Lee", "Renee", "Renée", "Al Ash"]
  class_names: List<Text> = ["A", "Ash", "1", "1A", "11A", "Year 1", "Year 1 2", "Year 10"]
  tab = open_school(staff, class_names)
  for name in staff + class_names {
    for typed in [name, name.lower_ascii()] {
      enter(tab, typed)
      expect tab.texts(css(".out label")) == [name]
      expect tab.count(css(".out [aria-pressed=true]")) == 6
      tab.press("ctrl+z")
    }
  }
}

fn saved_sheet(tab: BrowserTab) -> Day { saved_book(tab).day(monday) }

fn saved_periods(sheet: Day, name: Str) -> List<Int> {
  person = small_school().find(name)
  [1, 2, 3].filter(period => match person {
    some(id) => sheet.absent.has(id, period)
    none => sheet.trips.has("{name}", period)
  })
}

test "either way of marking any range adds just those periods, and keeps the other cover" {
  set_time_limit(2m)
  (name, is_typed) = (each("7A", "8A", "10A", "Cat", "Sue"), each(true, false))
  tab = open_without(["Ann", "Ben"])
  is_out_in_period_3 = each(false, true)
  if is_out_in_period_3 { enter(tab, "{name} 3") }
  tab.press("f")
  (saved, before) = (saved_text(tab), saved_sheet(tab))
  was_out = saved_periods(before, name)

  for (first, last) in [(1, 1), (1, 2), (1, 3), (2, 2), (2, 3), (3, 3)] {
    store_text(tab, saved)
    added = [1, 2, 3].filter(period => first <= period <= last and not was_out.has(period))
    if is_typed {
      enter(tab, if first == last { "{name} {first}" } else { "{name} {first}-{last}" })
    } else {
      for period in added { tab.click("{name} is out in period {period}") }
    }

    after = saved_sheet(tab)
    expect saved_periods(after, name) == (was_out + added).sorted()
    if small_school().find(name) is some(id) {
      expect after.covers == before.covers.filter((_, holder) => holder != id or added.is_empty())
    } else {
      expect after.covers.filter((session, _) => not added.has(session.period))
        == before.covers.filter((session, _) => not added.has(session.period))
    }
  }
}

test "whatever is marked, a name alone leaves the whole day marked, as its suggestion says" {
  set_time_limit(2m)
  name = each("Ann", "Sue", "8A")
  tab = open_without([])
  saved = saved_text(tab)
  for bits in 0..8 {
    store_text(tab, saved)
    marked = [1, 2, 3].filter(period => (bits >> (period - 1)) & 1 == 1)
    for period in marked { tab.click("{name} is out in period {period}") }

    suggestion = if marked.size == 3 { "{name} (already out)" } else { "{name}, all day" }
    expect suggestions_for(tab, name) == [suggestion]
    tab.press("enter")
    expect saved_periods(saved_sheet(tab), name) == [1, 2, 3]
  }
}

test "the page says whose cover a trip has taken off, until that's undone" {
  tab = open_filled_sample()
  enter(tab, "11A 5-6")
  expect tab.is_visible("Eileen Burke is no longer needed in period 5.")
  tab.click("Undo")
  wait(1s)
  expect not tab.is_visible("Eileen Burke is no longer needed in period 5.")
}

test "no tick or untick takes off cover in silence, or stands down someone who is still needed" {
  set_time_limit(2m)
  name = each("Ann", "Ben", "Cat", "Sue", "7A", "8A", "10A")
  tab = open_without(["Ann", "Ben", "Cat", "10A"])
  tab.press("f")
  (saved, before) = (saved_text(tab), saved_sheet(tab))

  period_buttons = [1, 2, 3].map(period => "{name} is out in period {period}")
  for control in period_buttons + [role(:checkbox, name)] {
    store_text(tab, saved)
    wait(1m)
    tab.click(control)

    (said, after) = (tab.texts(css(".toast")).join(" "), saved_sheet(tab))
    for session, holder in before.covers {
      opening = "{small_school().name_of(holder)} is no longer needed in period"
      is_told = said.split('.')
        .any(sentence => sentence.contains(opening) and sentence.contains("{session.period}"))
      expect is_told == not after.needs_cover(small_school(), session)
      expect is_told or after.covers.has(session) or said.contains("cover again")
    }
  }
}
