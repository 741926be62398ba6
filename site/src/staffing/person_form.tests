import test_tabs { css }
import ../pages { covers, open_without, pick, select_tab }
import ../rules/book { Book }
import ../rules/small_school { ann, small_school }

with test_tabs

test "a new substitute is offered at once, with their subject" {
  tab = open_without(["Ann"])
  select_tab(tab, "Timetable")
  tab.click("Add a person")
  expect tab.is_disabled("Save")
  tab.type("Name", " Zed ")
  tab.type("Subjects they can teach, besides their own lessons", "maths")
  tab.press("enter")
  tab.click("Save")
  expect tab.texts(css("#about")) == ["Substitute · Maths"]

  select_tab(tab, "Cover")
  expect tab.texts(css(".offer .name")) == ["Zed", "Sue", "Cat"]
  expect tab.texts(css(".offer .subject")) == ["Match", "Other", "Match"]
}

test "someone who is renamed keeps their cover, but can't take another's name" {
  tab = open_without(["Ann"])
  pick(tab, "Cat")
  for label in ["Timetable", "Cat"] { select_tab(tab, label) }
  tab.click("Edit details")
  tab.type("Name", "ben")
  expect tab.is_disabled("Save")
  tab.type("Name", "Kate")
  tab.click("Save")
  select_tab(tab, "Cover")
  expect covers(tab) == ["Kate", "Needs cover"]
}

test "someone who leaves is off the lists, but their past cover still counts" {
  tab = open_without(["Ann"])
  pick(tab, "Cat")
  test_tabs.wait(22h)
  for label in ["Timetable", "Cat"] { select_tab(tab, label) }
  tab.click("Remove")
  tab.click("Remove Cat")
  expect not tab.is_visible("Cat")
  select_tab(tab, "Term tallies")
  expect pages.table_rows(tab, ".shares", 3)[0] == "Cat | Has left | 1"
}

test "a teacher who comes back as a substitute doesn't hide the lessons that were once hers" {
  var timetable = small_school()
  _ = timetable.hire(Person { ..timetable.staff[ann], name: "Eve" })
  tab = pages.open_book(Book(timetable))
  select_tab(tab, "Timetable")
  for label in ["Remove", "Remove Ann", "Add a person"] { tab.click(label) }
  tab.type("Name", "Ann")
  tab.click("Save")

  select_tab(tab, "Cover")
  pages.tick(tab, "Eve")
  expect tab.texts(css(".lesson b")) == ["7A Maths", "8A Maths"]
  expect tab.texts(css(".offer .name")).has("Ann")
}
