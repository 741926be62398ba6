import test_tabs { BrowserTab, css, open_tab }
import ../pages { covers, open_without, pick, progress, saved_text, store_text, tick }
import ../rules/book { Book }
import ../rules/small_school { cat, small_school, sue }

with test_tabs

fn offer_column(tab: BrowserTab, class: Str) -> List<Text> { tab.texts(css(".offer .{class}")) }

test "each offer shows its source, subject match, walk and tally" {
  tab = open_without(["Ann"])
  expect tab.is_visible("7A Maths in M1") and tab.is_visible("For Ann")
  expect offer_column(tab, "name") == ["Sue", "Cat"]
  expect offer_column(tab, "source") == ["Substitute", "Free period"]
  expect offer_column(tab, "subject") == ["Other", "Match"]
  expect offer_column(tab, "walk") == ["30 m", "10 m"]

  pick(tab, "Sue")
  expect covers(tab) == ["Sue", "Needs cover"]
  expect offer_column(tab, "name") == ["Sue", "Dev"]
  expect offer_column(tab, "source") == ["Substitute · 1 today", "Free period"]
  expect offer_column(tab, "walk") == ["0 m", "30 m"]

  tab.click("Next day")
  tick(tab, "Ann")
  expect offer_column(tab, "source")[0] == "Substitute"
  expect offer_column(tab, "term-count") == ["1 cover", "0 covers", "0 covers", "0 covers"]
}

test "ticking a covering teacher as absent reopens all of their lessons, and says so" {
  tab = open_without(["Ann"])
  for _ in 0..2 { pick(tab, "Sue") }
  expect progress(tab) == "2 of 2 lessons covered. Ready to print."
  tick(tab, "Sue")
  expect covers(tab) == ["Needs cover", "Needs cover"]
  expect tab.is_visible("2 lessons need cover again.")
  expect offer_column(tab, "name") == ["Cat"]
}

test "a covered lesson can be given to someone else, or reopened" {
  tab = open_without(["Ann"])
  pick(tab, "Sue")
  tab.click(css(".lesson b", text: "7A Maths"))
  expect offer_column(tab, "source") == ["Covering this · 1 today", "Free period"]
  pick(tab, "Cat")
  expect covers(tab) == ["Cat", "Needs cover"]

  tab.click(css(".lesson b", text: "7A Maths"))
  expect offer_column(tab, "term-count") == ["0 covers", "1 cover"]
  tab.click("Reopen")
  expect covers(tab) == ["Needs cover", "Needs cover"]
}

test "typing finds only those who are offered" {
  tab = open_without(["Ann"])
  tab.type("Choose cover", "dev")
  tab.press("enter")
  expect tab.is_visible("Nobody of that name is free then.")
  tab.type("Choose cover", "ca")
  tab.press("enter")
  expect covers(tab) == ["Cat", "Needs cover"] and tab.value("Choose cover") == ""
}

test "a name that's typed in full gets the lesson, though it's inside a better offer's name" {
  var timetable = small_school()
  timetable.staff[sue].name = "Jordan Lee"
  timetable.staff[cat].name = "Dan Lee"
  tab = pages.open_book(Book(timetable))
  tick(tab, "Ann")
  tab.type("Choose cover", "Dan Lee")
  tab.press("enter")
  expect covers(tab) == ["Dan Lee", "Needs cover"]
}

test "a double click, or an Enter that's held down, assigns one lesson" {
  tab = open_without(["Ann"])
  is_double_click = each(true, false)
  if is_double_click {
    tab.double_click(css(".offer .name", text: "Sue"))
  } else {
    tab.focus("Choose cover")
    tab.key_down("enter")
    tab.key_repeat("enter")
  }

  expect covers(tab) == ["Sue", "Needs cover"]
}

test "filling the rest says what nobody is free for" {
  tab = open_without(["Ann", "Ben", "Cat"])
  tab.click("Fill the rest")
  expect covers(tab) == ["Nobody free", "Sue", "Sue", "Dev", "Nobody free"]
  expect tab.is_visible("Filled 3 lessons. Nobody is free for the 2 left.")
  expect tab.has_text(css(".picker"), "Nobody is free in period 1.")
}

test "two tabs share one sheet" {
  first = open_without(["Ann"])
  second = open_tab("/")
  pick(first, "Sue")
  expect covers(second) == ["Sue", "Needs cover"]
  tick(second, "Sue")
  expect covers(first) == ["Needs cover", "Needs cover"]
}

test "a pick is refused if another tab has just marked that person absent" {
  tab = open_without(["Ann", "Sue"])
  with_sue_absent = saved_text(tab)
  tick(tab, "Sue")
  store_text(tab, with_sue_absent, is_heard: false)
  pick(tab, "Sue")
  expect covers(tab) == ["Needs cover", "Needs cover"]
  expect tab.is_visible("The sheet has changed, so Sue wasn't assigned.")
}

test "the map draws the walk of whoever is highlighted" {
  tab = open_without(["Ben"])
  expect tab.texts(css("figcaption")) == ["Sue: Staff room to A1"]
  expect tab.attribute(css(".walk-map polyline"), "points") == "20,10 20,80 30,80"
  tab.press_in("Choose cover", "down")
  expect tab.texts(css("figcaption")) == ["Cat: M2 to A1"]
  expect tab.attribute(css(".walk-map polyline"), "points") == "80,10 80,80 30,80"
}

test "a room that isn't on the plan has no distance and no map" {
  tab = open_without(["Ben", "Cat"])
  tab.click(css(".lesson b", text: "7A + 8A Games"))
  expect offer_column(tab, "walk") == ["? m"] and tab.count(css(".walk-map")) == 0
}

// The names of the offers that can be seen whole, without any scrolling.
fn offers_in_view(tab: BrowserTab, window_height: Int) -> List<Text> {
  frames = tab.bounding_boxes(css(".picker, .offers"))
  foot = frames.map(frame => frame.y + frame.height).min() else panic("there are two frames")
  whole = tab.bounding_boxes(css(".offers [role=option]"))
    .count(row => row.y + row.height <= min(foot, F64(window_height)))
  offer_column(tab, "name")[..whole]
}

test "a laptop's window shows the first six offers whole" {
  tab = open_tab("/")
  tab.resize(1366, 650)
  expect offers_in_view(tab, 650) is ["Eileen Burke", _, _, _, _, "Tom Whitlock", ..]
}

test "the site plan never leaves room for fewer than six offers, and a tall window has both" {
  set_time_limit(2m)
  tab = open_tab("/")
  width = each(1100, 1366, 1920)
  for height in 600..=900 by 25 {
    tab.resize(width, height)
    expect offers_in_view(tab, height).size >= 6
  }

  expect tab.is_visible(css(".walk-map svg"))
}

test "the whole name of someone who isn't free gives the lesson to nobody" {
  tab = pages.open_three_teachers()
  for name in ["Ann Lee", "Mr Hill"] { tick(tab, name) }
  tab.click(css(".lesson b", text: "7A Maths"))
  tab.type("Choose cover", "mr hill")
  tab.press("enter")
  expect covers(tab) == ["Needs cover", "Needs cover"]
  expect tab.is_visible("Mr Hill isn't free in period 1.")

  is_typed = each(true, false)
  if is_typed {
    tab.type("Choose cover", "Mr Hillm")
    tab.press("enter")
  } else {
    pick(tab, "Mr Hillman")
  }

  expect covers(tab) == ["Mr Hillman", "Needs cover"]
}
