// Where the names and periods are drawn in "Who is out?", and what a click there does.
import test_tabs { BoundingBox, BrowserTab, css }
import ../pages {
  open_book, open_filled_sample, progress, select_tab, staff_absent, store_book, tick,
}
import ../rules/book { Book }
import ../rules/school { Lesson, Period, Person, School, Slot }
import ../rules/school_days { previous_school_day }
import ../rules/small_school { monday, tuesday }

with test_tabs

fn set_period_count(tab: BrowserTab, count: Int) {
  select_tab(tab, "School")
  tab.type("Periods in a day", "{count}")
  select_tab(tab, "Cover")
}

fn row_of(name: Str) -> Text { css(".register li", showing: name) }

fn drawn_name(name: Str) -> Text { css(".register label span", text: name) }

// Presses whatever is on top at this point, which is measured from the name's top left corner.
fn click_on_name(tab: BrowserTab, name: Str, x: F64, y: F64) {
  (row, drawn) = (tab.bounding_box(row_of(name)), tab.bounding_box(drawn_name(name)))
  tab.point_at(row_of(name), drawn.x - row.x + x, drawn.y - row.y + y)
  tab.pointer_down()
  tab.pointer_up()
}

fn count_periods_out(tab: BrowserTab, name: Str) -> Int {
  tab.count(css("[aria-label^='{name} is out'][aria-pressed=true]"))
}

test "in a long day, a click on a name marks all of it" {
  set_time_limit(2m)
  tab = open_filled_sample()
  tab.resize(1440, 900)
  period_count = each(10, 11)
  set_period_count(tab, period_count)

  // These are the middle of the word "Daniel", and its last letter.
  click_on_name(tab, "Daniel Reyes", each(20.0, 39.0), 10.0)
  expect count_periods_out(tab, "Daniel Reyes") == period_count
  expect progress(tab) == "8 of 11 lessons covered, 3 to go."
}

test "in a long day, the mouse can mark single periods of someone who is in" {
  set_time_limit(2m)
  tab = open_filled_sample()
  tab.resize(1440, 900)
  set_period_count(tab, 10)
  for period in [2, 10] {
    button = "Daniel Reyes is out in period {period}"
    expect not tab.bounding_box(button).overlaps(tab.bounding_box(drawn_name("Daniel Reyes")))
    tab.click(button)
  }

  expect staff_absent(tab)
    == "Amara Okafor, Callum Fraser, Daniel Reyes (periods 2, 10), Helen Marsh"
  expect progress(tab) == "8 of 9 lessons covered, 1 to go."
}

test "with six periods, each of the sample's names shares one line with its periods" {
  set_time_limit(2m)
  tab = open_filled_sample()
  for width in [390, 1024, 1366, 1920] {
    tab.resize(width, 650)
    names = tab.bounding_boxes(css(".register label span"))
    buttons = tab.bounding_boxes(css(".register .periods button"))
    expect names.size == 32 and buttons.size == 32 * 6
    for index, button in buttons {
      name = names[index / 6]
      expect button.y <= name.y and name.y + name.height <= button.y + button.height
    }

    expect tab.bounding_box(row_of("Helen Marsh")).height < 29.0
  }
}

fn encloses(outer: BoundingBox, inner: BoundingBox) -> Bool {
  outer.x <= inner.x
    and outer.y <= inner.y
    and inner.x + inner.width <= outer.x + outer.width
    and inner.y + inner.height <= outer.y + outer.height
}

fn are_apart(boxes: [BoundingBox]) -> Bool {
  boxes.all(box => boxes.count(other => other.overlaps(box)) == 1)
}

// Each row has a space of its own in its list, and within that so do its box, name and periods.
fn expect_whole_rows(tab: BrowserTab, period_count: Int, width: Int) {
  tab.resize(width, 900)
  (setting, per_row) = ("{period_count} periods, {width} wide", 2 + period_count)
  for list in ["ul.people", "ul.classes"] {
    rows = tab.bounding_boxes(css("{list} li"))
    parts = tab.bounding_boxes(css("{list} :is(input, label span, .periods button)"))
    expect parts.size == rows.size * per_row and are_apart(rows)

    // Only a ticked row has these.
    extras = if tab.count(css("{list} .out")) == 0 {
      []
    } else {
      tab.bounding_boxes(css("{list} :is(.other-days, .until)"))
    }

    expect extras.all(extra => rows.any(row => encloses(row, extra)))
    for index, row in rows {
      own = parts[index * per_row..(index + 1) * per_row]
        + extras.filter(extra => extra.overlaps(row))
      is_whole = are_apart(own) and own.all(part => encloses(row, part)) and own[0].width >= 16.0
      if not is_whole {
        panic("row {index} of {list} is covered or cut off at {setting}")
      }
    }
  }

  expect not tab.overflows_horizontally(css("html, .register ul, .register ul *"))
}

test "nothing lies over the sample's names, or two longer ones, ticked or not" {
  set_time_limit(5m)
  tab = open_filled_sample()
  is_ticked = each(false, true)
  for name in ["Christopher Wood", "Alexandra Featherstonehaugh"] {
    select_tab(tab, "Timetable")
    tab.click("Add a person")
    tab.type("Name", name)
    tab.type("Role", "Teacher")
    tab.click("Save")
    select_tab(tab, "Cover")
    if is_ticked { tick(tab, name) }
  }

  for period_count in 6..=16 {
    set_period_count(tab, period_count)
    for width in [390, 1024, 1366, 1920] { expect_whole_rows(tab, period_count, width) }
  }
}

// The last has many words, and the others have one that grows until it's far wider than a row.
fn awkward_names() -> List<Text> {
  [1, 6, 9, 12, 13, 14, 15, 16, 20, 30, 120].map(length => "N{"n".repeat(length)}")
    + ["Maria del Carmen de los Santos y Fernandez-Villaverde"]
}

// Each name goes to a teacher and, with a number, to a class. The teachers were out the day before,
// so those who are in have a reminder too. Those who are ticked have a last day.
fn awkward_book(period_count: Period, is_ticked: Bool) -> Book {
  var timetable = School { name: "Awkward", period_count }
  for name in awkward_names() {
    lesson = Lesson { classes: ["7{name}"], subject: "Art", room: "A1" }
    id = timetable.hire(Person { name })
    timetable.staff[id].set_duty(Slot { weekday: 2, period: 1 }, :teaching(lesson))
  }

  var kept = Book(timetable)
  for id, person in timetable.staff {
    kept.apply(previous_school_day(monday, Set()), :mark_absent(id, :all_day))
    if is_ticked {
      for date in [monday, tuesday] {
        kept.apply(date, :mark_absent(id, :all_day))
        kept.apply(date, :send_away("7{person.name}", :all_day))
      }
    }
  }

  kept
}

test "a name of any length shows whole, with any number of periods, in any window" {
  set_time_limit(5m)
  is_ticked = each(false, true)
  tab = open_book(awkward_book(1, is_ticked))
  for period_count in 1..=16 {
    kept = awkward_book(period_count, is_ticked)
    store_book(tab, kept)

    // Rows are at their narrowest at 600, and the screen changes its layout after 1088.
    for width in [390, 600, 768, 1088, 1089, 1920] { expect_whole_rows(tab, period_count, width) }
  }
}

test "a click at any corner of a name ticks the whole day, and another unticks it" {
  set_time_limit(5m)
  period_count: Period = each(1, 6, 8, 12, 16)
  name = "Alexandra Featherstonehaugh"
  var timetable = School { name: "Awkward", period_count }
  _ = timetable.hire(Person { name })
  tab = open_book(Book(timetable))
  for width in [390, 1440] {
    tab.resize(width, 900)
    for (across, down) in [(0.02, 0.1), (0.98, 0.1), (0.02, 0.9), (0.98, 0.9)] {
      for expected in [Int(period_count), 0] {
        drawn = tab.bounding_box(drawn_name(name))
        click_on_name(tab, name, drawn.width * across, drawn.height * down)
        expect count_periods_out(tab, name) == expected
      }
    }
  }
}

// A ticked name is bold. If that moved the periods, a second click could land on something else.
test "a tick leaves the periods beside a name, or below it, as they were" {
  set_time_limit(2m)
  period_count: Period = each(6, 7)
  edges = [false, true].map(is_ticked => {
    tab = open_book(awkward_book(period_count, is_ticked))
    tab.resize(1440, 900)
    tab.bounding_boxes(css(".register .periods")).map(periods => periods.x)
  })

  expect edges[0] == edges[1]
}

test "the form for Until and Back opens within its row, and covers no name" {
  set_time_limit(2m)
  tab = open_book(awkward_book(each(1, 6, 16), true))
  name = awkward_names()[0]
  tab.click("Until or back for {name}")
  tab.type("Day", "2027-03-24")
  for width in [390, 600, 1089, 1920] {
    tab.resize(width, 900)
    (row, form) = (tab.bounding_box(css("li:has(.span-form)")), tab.bounding_box(css(".span-form")))
    controls = tab.bounding_boxes(css(".span-form > *"))
    expect encloses(row, form) and are_apart(controls) and controls.all(it => encloses(form, it))
    expect not tab.bounding_boxes(css("ul.people label")).any(label => label.overlaps(form))
  }
}
