// A question or a form that's left open while another tab changes who is on the staff.
import json
import test_tabs { BrowserTab, css, open_tab }
import ../pages { open_book, said, saved_text, select_tab }
import ../rules/book { Book }
import ../rules/school { Person, School }

with test_tabs

fn school_of(names: [Str]) -> School {
  var timetable = School { name: "Any School" }
  for name in names { _ = timetable.hire(Person { name }) }

  timetable
}

test "Remove takes nobody else off the staff, after a backup is restored in another tab" {
  tab = open_book(Book(school_of(["Cy Dean"])))
  for label in ["Timetable", "Remove"] { tab.click(label) }

  other = open_tab("/")
  select_tab(other, "School")
  backup = json.encode(Book(school_of(["Ann Lee", "Ben Cole"])))
  other.add_file("backup.json", "application/json", backup)
  other.type(css("input[type=file]"), "backup.json")
  other.click("Replace them")

  tab.click("Remove Cy Dean")
  expect tab.texts(css("#staff [role=tab]")) == ["Ann Lee", "Ben Cole"]
  expect said(tab) == ["Another tab has changed the staff, so Cy Dean wasn't removed."]
}

test "Remove says why it did nothing, after another tab starts afresh" {
  tab = open_tab("/")
  for label in ["Timetable", "Remove"] { tab.click(label) }
  other = open_tab("/")
  for label in ["School", "Start afresh", "Replace them"] { other.click(label) }

  saved = saved_text(tab)
  tab.click("Remove Amara Okafor")
  expect said(tab) == ["Another tab has changed the staff, so Amara Okafor wasn't removed."]
  expect saved_text(tab) == saved
}
