import test_tabs { BrowserTab, css, open_tab }
import ../pages { choose_backup, covers, open_without, pick, restore, select_tab, store_text, tick }

with test_tabs

test "the school's name and bells show on the sheet" {
  tab = open_without(["Ann"])
  select_tab(tab, "School")
  tab.type("School name", "Hill School")
  tab.type("Period 1 starts", "08:05")
  tab.type("Period 2 starts", "")
  tab.type("School name", " ")
  select_tab(tab, "Cover")
  expect tab.is_visible("Hill School")
  expect tab.texts(css(".period h3")) == ["Period 1 · 8:05", "Period 2"]
}

test "the day can't lose a period that has lessons, and an absence covers a period that's added" {
  tab = open_without(["Ann"])
  select_tab(tab, "School")
  tab.type("Periods in a day", "2")
  expect tab.is_visible("There are still lessons in period 3.")
    and tab.value("Periods in a day") == "3"
  tab.type("Periods in a day", "4")
  select_tab(tab, "Cover")
  expect tab.attribute("Ann is out in period 4", "aria-pressed") == "true"
}

test "a backup brings everything back, and any other file is refused" {
  tab = open_without(["Ann"])
  pick(tab, "Cat")
  select_tab(tab, "School")
  for label in ["Back up", "Start afresh", "Replace them"] { tab.click(label) }
  expect tab.is_visible("Our school")

  choose_backup(tab, "[]")
  expect tab.is_visible("That isn't a backup from this page.")
  restore(tab, tab.downloads()[0].body)
  select_tab(tab, "Cover")
  expect covers(tab) == ["Cat", "Needs cover"]
}

test "declining to start afresh keeps the school" {
  tab = open_without([])
  select_tab(tab, "School")
  for label in ["Start afresh", "Cancel"] { tab.click(label) }
  expect tab.value("School name") == "Small School"
}

test "the page says when what was saved can't be read, and when it can't save" {
  tab = open_without([])
  store_text(tab, "damaged")
  tab.reload()
  expect tab.has_text(css(".storage-warning"), "couldn't be read")
  for label in ["Start afresh", "Replace them"] { tab.click(label) }
  pages.import_timetable(tab, pages.three_teachers)
  select_tab(tab, "Cover")
  tab.set_storage_full(true)
  tick(tab, "7A")
  expect tab.has_text(css(".storage-warning"), "aren't being saved")
}

test "erasing earlier terms keeps this term's cover" {
  tab = open_without(["Ann"])
  pick(tab, "Cat")
  test_tabs.wait(22h)
  tick(tab, "Ann")
  pick(tab, "Sue")
  select_tab(tab, "Term tallies")
  for label in [
    "Set term dates",
    "Add this term",
    "Close",
    "School",
    "Erase earlier terms",
    "Erase them",
  ] {
    tab.click(label)
  }

  select_tab(tab, "Cover")
  expect covers(tab) == ["Sue"]
  tab.click("Previous day")
  expect covers(tab) == []
}

fn name_the_sample(tab: BrowserTab) {
  select_tab(tab, "School")
  tab.type("School name", "Oak Lane")
  tab.press("enter")
  expect tab.has_text(css("dialog"), "Erase the sample, and start Oak Lane?")
}

test "a school that's started by naming the sample has none of its people or cover" {
  tab = open_tab("/")
  name_the_sample(tab)
  tab.click("Cancel")
  expect tab.value("School name") == "Alder Vale School" and tab.is_visible("Sample: use your own")
  expect pages.term_total(tab) == 81

  name_the_sample(tab)
  tab.click("Erase it")
  expect tab.value("School name") == "Oak Lane" and not tab.is_visible("Sample: use your own")
  expect tab.value("Periods in a day") == "6" and tab.value("Period 1 starts") == "08:50"
  select_tab(tab, "Term tallies")
  expect tab.is_visible("There are no staff yet.")
    and tab.is_visible("No lessons have been covered.")

  pages.import_timetable(tab, pages.three_teachers)
  select_tab(tab, "Cover")
  tick(tab, "Ann Lee")
  expect tab.is_visible("Oak Lane")
  expect tab.texts(css(".offer .name, .offer .term-count"))
    == ["Mr Hill", "0 covers", "Mr Hillman", "0 covers"]
}

test "a pause in naming the sample asks nothing and saves nothing, and nor does leaving the page" {
  tab = open_tab("/")
  select_tab(tab, "School")
  tab.type("School name", "Oak Lane")
  test_tabs.wait(3s)
  expect tab.count(css("dialog")) == 0 and tab.value("School name") == "Oak Lane"
  expect pages.saved_text(tab) is none
  tab.reload()
  expect pages.saved_text(tab) is none and tab.is_visible("Alder Vale School")
}

type Exit = tab_key | click_outside | other_screen

test "leaving the sample's name asks once, wherever the cursor goes" {
  set_time_limit(2m)
  tab = open_tab("/")
  select_tab(tab, "School")
  tab.type("Periods in a day", "7")
  tab.type("Period 7 starts", "15:20")
  tab.type("School name", "Oak Lane")
  match each(Exit.all) {
    :tab_key => tab.press("tab")
    :click_outside => tab.click(css("h1"))
    :other_screen => select_tab(tab, "Cover")
  }

  tab.click("Erase it")
  expect tab.count(css("dialog")) == 0 and tab.is_visible("Oak Lane")
  select_tab(tab, "School")
  expect tab.value("Periods in a day") == "7" and tab.value("Period 7 starts") == "15:20"
  tab.click("Undo")
  expect tab.value("School name") == "Alder Vale School" and pages.term_total(tab) == 81
}

test "the sample isn't erased by a second Enter, a blank name or its own name" {
  tab = open_tab("/")
  select_tab(tab, "School")
  tab.type("School name", each("Oak Lane", " ", "Alder Vale School "))
  for _ in 0..2 { tab.press("enter") }
  expect tab.count(css("dialog")) == 0 and pages.saved_text(tab) is none
}

test "a yes to erasing the sample spares a school that another tab has imported since" {
  tab = open_tab("/")
  name_the_sample(tab)
  pages.import_timetable(open_tab("/"), pages.three_teachers)
  tab.click("Erase it")
  expect pages.tallies(tab).keys() == ["Ann Lee", "Mr Hill", "Mr Hillman"]
}
