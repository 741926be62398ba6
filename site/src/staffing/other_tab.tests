// A question or a form that's left open while another tab changes who is on the staff.
import json
import test_tabs { BrowserTab, css, open_tab }
import ../pages { open_book, restore, said, saved_book, saved_text, select_tab, store_book }
import ../rules/book { Book }
import ../rules/one_lesson { one_lesson_book }
import ../rules/school { Person, School }
import ../rules/small_school { monday }

with test_tabs

fn school_of(names: [Str]) -> School {
  var timetable = School { name: "Any School" }
  for name in names { _ = timetable.hire(Person { name }) }

  timetable
}

test "Remove takes nobody else off the staff, after a backup is restored in another tab" {
  tab = open_book(Book(school_of(["Cy Dean"])))
  for label in ["Timetable", "Remove"] { tab.click(label) }

  other = open_tab("/")
  select_tab(other, "School")
  restore(other, json.encode(Book(school_of(["Ann Lee", "Ben Cole"]))))

  tab.click("Remove Cy Dean")
  expect tab.texts(css("#staff [role=tab]")) == ["Ann Lee", "Ben Cole"]
  expect said(tab) == ["Another tab has changed the staff, so Cy Dean wasn't removed."]
}

test "Remove says why it did nothing, after another tab starts afresh" {
  tab = open_tab("/")
  for label in ["Timetable", "Remove"] { tab.click(label) }
  other = open_tab("/")
  for label in ["School", "Start afresh", "Replace them"] { other.click(label) }

  saved = saved_text(tab)
  tab.click("Remove Amara Okafor")
  expect said(tab) == ["Another tab has changed the staff, so Amara Okafor wasn't removed."]
  expect saved_text(tab) == saved
}

// The first two names are absent in period 6, and Zed's lesson in period 1 needs cover.
fn morning_of(names: [Text]) -> Book {
  var kept = one_lesson_book(names)
  for id in kept.timetable.staff.keys()[1..3] { kept.apply(monday, :mark_absent(id, :during(6))) }

  kept
}

type Unfinished = remove | details | lesson | until | name_search | cover_search | palette

// Gets ready to change something about Cy Dean, and returns the control that would do it.
fn leave_open(tab: BrowserTab, unfinished: Unfinished) -> Text {
  match unfinished {
    :remove => for label in ["Timetable", "Remove"] { tab.click(label) }
    :details => {
      for label in ["Timetable", "Edit details"] { tab.click(label) }
      tab.type("Role", "Substitute")
    }
    :lesson => for label in ["Timetable", "Monday period 2: Free", "Planning"] { tab.click(label) }
    :until => {
      tab.click("Until or back for Cy Dean")
      tab.type("Day", "2027-03-04")
    }
    :name_search => tab.type("Tick by name", "Cy Dean")
    :cover_search => tab.type("Choose cover", "Cy Dean")
    :palette => {
      tab.press("ctrl+k")
      tab.type(css("dialog input"), "Cy Dean")
    }
  }

  match unfinished {
    :remove => "Remove Cy Dean"
    :details | :lesson => "Save"
    :until => "Until"
    :name_search => css(".register [role=option]")
    :cover_search => css(".picker [role=option]")
    :palette => css("dialog [role=option]")
  }
}

// What the records say about each person who isn't called Cy Dean.
fn everyone_else(kept: Book) -> List<(Person, List<Int>, Int)> {
  days = kept.days.values()
  kept.timetable.staff
    .filter((_, person) => person.name != "Cy Dean")
    .map(
      (id, person) => (
        person,
        days.filter_map(sheet => sheet.absent.periods.get(id)?.size),
        days.sum(sheet => sheet.covers.values().count(holder => holder == id)),
      )
    )
}

test "nothing that's left open for one person reaches another, whatever the other tab saves" {
  set_time_limit(10m)
  unfinished = each(Unfinished.all)
  tab = open_book(morning_of(["Cy Dean", "Di Eng"]))
  control = leave_open(tab, unfinished)

  // He stays, swaps ids, gives his id to someone new, or goes with everyone else.
  (newest, keeps_his_id) = each(
    (morning_of(["Cy Dean", "Di Eng", "Ed Fox"]), true),
    (morning_of(["Di Eng", "Cy Dean"]), false),
    (morning_of(["Ann Lee", "Ben Cole"]), false),
    (Book(school_of([])), false),
  )
  store_book(tab, newest, is_heard: each(true, false))
  was_offered = tab.count(control) > 0
  if was_offered { tab.click(control) }

  after = saved_book(tab)
  expect everyone_else(after) == everyone_else(newest)
  if keeps_his_id { expect after != newest }
  if was_offered and after == newest {
    expect said(tab).any(text => text.starts_with("Another tab has changed the staff"))
  }
}
