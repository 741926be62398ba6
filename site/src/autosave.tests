// Whatever is typed outside a dialog is kept, though the cursor never leaves its field.
import test_tabs { BrowserTab, open_tab, wait }
import ./pages { open_without, pick, select_tab }

with test_tabs

table Field | label: Str                          | typed: Str {
  work      | "Work set for 7A Maths in period 1" | "Page 42"
  name      | "School name"                       | "Hill School"
  floor     | "Floor"                             | "2"
}

type Ending = reload | close | crash | overnight

fn go_to(tab: BrowserTab, field: Field) {
  select_tab(tab, if field == :work { "Notice & slips" } else { "School" })
  if field == :floor and not tab.is_visible("Floor") { tab.click("M1") }
}

fn open_at(field: Field) -> BrowserTab {
  tab = open_without(["Ann"])
  pick(tab, "Sue")
  go_to(tab, field)
  tab
}

// Returns a tab that's open at the day on which the typing was done.
fn come_back_after(tab: BrowserTab, ending: Ending) -> BrowserTab {
  match ending {
    :reload => tab.reload()
    :close => {
      tab.close()
      return open_tab("/")
    }
    // The first tab gets no warning, so the second sees only what has been saved already.
    :crash => {
      wait(5s)
      return open_tab("/")
    }
    :overnight => {
      wait(22h)
      for label in ["Cover", "Previous day"] { tab.click(label) }
    }
  }

  tab
}

test "what's typed in any field is kept, however the visit ends" {
  set_time_limit(5m)
  field = each(Field.all)
  first = open_at(field)
  first.type(field.label, field.typed)
  tab = come_back_after(first, each(Ending.all))
  go_to(tab, field)
  expect tab.value(field.label) == field.typed
}

test "a save doesn't disturb the typing, and a burst of typing is one step for Undo" {
  tab = open_at(:work)
  label = Field.work.label
  tab.type(label, "Page ")
  wait(1m)
  expect tab.value(label) == "Page " and tab.is_focused(label)

  for key in ["4", "2"] { tab.press(key) }
  expect tab.value(label) == "Page 42"
  tab.click("Undo")
  wait(1m)
  expect tab.value(label) == "Page"
}

test "work that is left in its box overnight does not land on the next day's slip" {
  tab = open_at(:work)
  select_tab(tab, "Cover")
  tab.click("Next day")
  pages.tick(tab, "Ann")
  pick(tab, "Sue")
  for label in ["Today", "Notice & slips"] { tab.click(label) }
  tab.type(Field.work.label, "Page 42")
  wait(22h)
  expect tab.texts(test_tabs.css("h1")) == ["Tuesday, March 2, 2027"]
  expect tab.value(Field.work.label) == ""
}
