import json
import test_tabs { css, open_tab, wait }
import ./pages { open_without, progress, saved_text }
import ./rules/book { Book }

with test_tabs

test "a first visit opens on the sample school's morning" {
  tab = open_tab("/")
  expect tab.texts(css("h1")) == ["Monday, March 1, 2027"]
  expect tab.texts(css(".out label"))
    == ["Amara Okafor", "Callum Fraser", "Helen Marsh", "8A", "8B"]
}

test "each day has its own sheet, which outlasts a reload" {
  tab = open_without(["Ann"])
  tab.reload()
  tab.click("Next day")
  expect progress(tab) == "No lessons need cover."
  tab.click("Today")
  expect progress(tab) == "0 of 2 lessons covered, 2 to go."
}

test "a date at the weekend opens the Monday after it" {
  tab = open_without([])
  tab.click("Go to a date")
  tab.type("Date", "2027-03-13")
  tab.click("Open this day")
  expect tab.has_text(css("h1"), "Monday, March 15, 2027")
}

test "a page that's left open overnight turns to the new day" {
  tab = open_without(["Ann"])
  wait(22h)
  expect tab.texts(css("h1")) == ["Tuesday, March 2, 2027"]
  expect progress(tab) == "No lessons need cover."
}

test "a tick just after midnight goes on the new day" {
  // The reload puts the page's timer out of step, so that it hasn't yet noticed midnight.
  tab = open_without([])
  wait(20s)
  tab.reload()
  wait(15h - 15s)
  expect tab.texts(css("h1")) == ["Monday, March 1, 2027"]
  pages.tick(tab, "Ann")
  expect tab.texts(css("h1")) == ["Tuesday, March 2, 2027"]
  expect progress(tab) == "0 of 1 lesson covered, 1 to go."
}

test "every screen fits a phone, and so does the notice's last column" {
  tab = open_tab("/")
  tab.resize(390, 800)
  tab.press("f")
  for screen in ["Cover", "Days ahead", "Term tallies", "Timetable", "School", "Notice & slips"] {
    pages.select_tab(tab, screen)
    expect not tab.overflows_horizontally(css("html"))
  }

  names = tab.bounding_boxes(css(".notice td b"))
  expect not names.is_empty() and names.all(name => name.x + name.width < 390.0)
}

test "the background reaches the foot of the window on every screen" {
  set_time_limit(2m)
  tab = open_tab("/")
  (width, height) = each((1440, 900), (2560, 1440), (820, 1180))
  tab.resize(width, height)
  for screen in Screen.all {
    pages.select_tab(tab, screen.title)
    body = tab.bounding_box(css("body"))
    expect body.y + body.height >= F64(height)
  }
}

test "random use of any screen leaves a book that can be read" {
  set_time_limit(5m)
  tab = open_without(["Ann", "8A"])
  pages.select_tab(tab, each(Screen.all).title)
  tab.run_random_steps(60)
  expect json.try_decode<Book>(saved_text(tab) else "") is not none
}

test "every screen's tab shows whole on a phone" {
  tab = open_tab("/")
  tab.resize(390, 800)
  expect tab.bounding_boxes(css("#screens [role=tab]")).all(it => it.x + it.width <= 390.0)
}
