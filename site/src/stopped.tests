import test_tabs { BrowserTab, css }
import ./pages {
  choose_backup, open_filled_sample, progress, restore, saved_text, select_tab, store_text,
}

with test_tabs

fn is_stopped(tab: BrowserTab) -> Bool {
  tab.count(css(".storage-warning"), showing: "couldn't be read") == 1
}

fn cut_short(tab: BrowserTab) -> Text {
  whole = saved_text(tab) else panic("something has been saved")
  whole.first_bytes(whole.size - 20)
}

test "records that can't be read stop the page, and are left alone until a backup is restored" {
  tab = open_filled_sample()
  select_tab(tab, "School")
  tab.click("Back up")
  damaged = cut_short(tab)
  store_text(tab, damaged)
  for _ in 0..2 {
    tab.reload()
    expect is_stopped(tab) and tab.count(css(".lesson")) == 0
    tab.press("f")
    expect saved_text(tab) == damaged
  }

  restore(tab, tab.downloads()[0].body)
  expect progress(tab) == "8 of 8 lessons covered. Ready to print." and not is_stopped(tab)
}

const all_keys = [
  "f", "1", "r", "a", "enter", "]", "ctrl+z", "ctrl+shift+z", "ctrl+k", "?", "g", "s",
]

test "however the records are damaged, the page offers just two ways on, and saves nothing" {
  set_time_limit(2m)
  tab = pages.open_without(["Ann"])
  pages.pick(tab, "Cat")

  // The last gives the lesson to Dev, who has planning time then.
  whole = saved_text(tab) else panic("something has been saved")
  damaged = each(cut_short(tab), "", "null", "\{}", whole.replace(`"M1"}},3]`, `"M1"}},4]`))
  store_text(tab, damaged)
  is_reloaded = each(true, false)
  if is_reloaded { tab.reload() }

  for key in all_keys { tab.press(key) }
  test_tabs.wait(1m)
  expect is_stopped(tab) and saved_text(tab) == damaged
  expect tab.texts(css("button, a, dialog")) == ["Restore", "Start afresh"]
  expect not tab.has_text(css("body"), "Alder Vale")
}

type Edit = tick | until | assign | fill | undo | timetable | typing | term | holiday

test "no edit saves over damage that this tab hasn't yet heard of" {
  set_time_limit(2m)
  tab = pages.open_without(["Ann"])
  chosen = each(Edit.tick, :until, :assign, :fill, :undo, :timetable, :typing, :term, :holiday)
  damaged = cut_short(tab)
  store_text(tab, damaged, is_heard: false)
  match chosen {
    :tick => pages.tick(tab, "Ben")
    :until => pages.enter(tab, "Ben until Fri")
    :assign => tab.press("1")
    :fill => tab.press("f")
    :undo => tab.click("Undo")
    :timetable => for label in ["Timetable", "Remove", "Remove Ann"] { tab.click(label) }
    :typing => {
      select_tab(tab, "School")
      tab.type("School name", "Hill School")
      test_tabs.wait(1m)
    }
    :term => for label in ["Term tallies", "Set term dates", "Add this term"] { tab.click(label) }
    :holiday => {
      for label in ["Term tallies", "Set term dates"] { tab.click(label) }
      for end in ["First day of a holiday", "Last day of the holiday"] {
        tab.type(end, "2027-03-03")
      }

      tab.click("Add this holiday")
    }
  }

  expect saved_text(tab) == damaged and is_stopped(tab)
}

fn open_stopped() -> BrowserTab {
  tab = test_tabs.open_blank_tab()
  store_text(tab, "damaged")
  tab.visit("/")
  tab
}

test "starting afresh gets every tab going again, and Undo can't bring in the sample" {
  (tab, other) = (pages.open_without(["Ann"]), test_tabs.open_tab("/"))
  store_text(tab, "damaged")
  other.reload()
  expect is_stopped(tab) and is_stopped(other)
  chooser = each(tab, other)
  for label in ["Start afresh", "Replace them"] { chooser.click(label) }
  for each_tab in [tab, other] {
    expect not is_stopped(each_tab) and each_tab.is_visible("Our school")
    expect each_tab.is_disabled("Undo")
  }
}

test "a file that isn't a backup, or a change of mind, leaves the page stopped" {
  tab = open_stopped()
  choose_backup(tab, "[]")
  expect tab.is_visible("That isn't a backup from this page.")
  for label in ["Start afresh", "Cancel"] { tab.click(label) }
  expect is_stopped(tab) and saved_text(tab) == "damaged"
}

test "starting afresh says so if it can't be saved, and can be tried again" {
  tab = open_stopped()
  for is_full in [true, false] {
    tab.set_storage_full(is_full)
    for label in ["Start afresh", "Replace them"] { tab.click(label) }
    expect is_stopped(tab) == is_full
    expect tab.count(css(".alert"), showing: "saved") == if is_full { 2 } else { 0 }
  }
}

test "damaged records that fill most of the browser's storage can still be replaced" {
  set_time_limit(2m)
  tab = open_stopped()

  // Measuring moves the test to Chromium, whose storage has its real limit.
  expect not tab.overflows_horizontally(css("html"))
  store_text(tab, "damaged ".repeat(500_000))
  for label in ["Start afresh", "Replace them"] { tab.click(label) }
  expect tab.count(css(".storage-warning")) == 0
  tab.reload()
  expect tab.is_visible("Our school")
}
