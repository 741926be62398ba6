import test_tabs { css, role }
import ../pages { open_without, progress, tick }

with test_tabs

test "ticking teachers lists their lessons, and unticking takes them away" {
  tab = open_without([])
  expect progress(tab) == "No lessons need cover."
  for name in ["Ben", "Cat"] { tick(tab, name) }
  expect tab.texts(css(".lesson")) == [
    "8A Art A1 · Ben Needs cover",
    "7A Maths M2 · Cat Needs cover",
    "7A + 8A Games Gym · Ben and Cat Needs cover",
  ]
  expect tab.texts(css(".period h3")) == ["Period 1 · 9:00", "Period 2 · 10:00", "Period 3 · 11:00"]
  expect progress(tab) == "0 of 3 lessons covered, 3 to go."

  tick(tab, "Cat")
  expect tab.texts(css(".lesson b")) == ["8A Art"]
}

test "a class that's away needs no cover, and its teachers are shown as freed" {
  tab = open_without(["Ann", "8A"])
  expect tab.texts(css(".lesson b")) == ["7A Maths"]
  expect tab.texts(css(".period .freed")) == ["Freed: Ben"]
  tick(tab, "7A")
  expect tab.texts(css(".period .freed")) == ["Freed: Ben", "Freed: Cat", "Freed: Ben, Cat"]
  expect tab.texts(css(".register h3")) == ["Staff absent: 1", "Classes away: 2"]
}

test "an absence can be cut down to some periods, and ends with the last of them" {
  tab = open_without(["Ann"])
  tab.click("Ann is out in period 1")
  expect tab.texts(css(".lesson b")) == ["8A Maths"]
  tab.click("Ann is out in period 1")
  expect tab.texts(css(".lesson b")) == ["7A Maths", "8A Maths"]
  for period in 1..=3 { tab.click("Ann is out in period {period}") }
  expect not tab.is_checked(role(:checkbox, "Ann"))
}

test "the next day points out who was absent, without ticking them" {
  tab = open_without(["Ann", "Ben"])
  tab.click("Ben is out in period 3")
  tab.click("Next day")
  expect tab.texts(css(".register li:has(.badge) label")) == ["Ann"]
  expect tab.is_visible("Out on Monday") and tab.count(css(".out")) == 0
}

test "Escape leaves the search even when there's no lesson to go to" {
  tab = open_without([])
  tab.press("a")
  expect tab.is_focused("Tick by name")
  tab.press("escape")
  expect not tab.is_focused("Tick by name")
}
