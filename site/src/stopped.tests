import test_tabs { BrowserTab, css }
import ./pages { open_filled_sample, progress, saved_text, select_tab }

with test_tabs

fn is_stopped(tab: BrowserTab) -> Bool {
  tab.count(css(".storage-warning"), showing: "couldn't be read") == 1
}

fn cut_short(tab: BrowserTab) -> Text {
  whole = saved_text(tab) else panic("something has been saved")
  whole.first_bytes(whole.size - 20)
}

test "records that can't be read stop the page, and are left alone until a backup is restored" {
  tab = open_filled_sample()
  select_tab(tab, "School")
  tab.click("Back up")
  damaged = cut_short(tab)
  tab.store(:local, "cover-book", damaged)
  for _ in 0..2 {
    tab.reload()
    expect is_stopped(tab) and tab.count(css(".lesson")) == 0
    tab.press("f")
    expect saved_text(tab) == damaged
  }

  tab.add_file("backup.json", "application/json", tab.downloads()[0].body)
  tab.type(css("input[type=file]"), "backup.json")
  tab.click("Replace them")
  expect progress(tab) == "8 of 8 lessons covered. Ready to print." and not is_stopped(tab)
}
