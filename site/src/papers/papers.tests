import test_tabs { BrowserTab, css }
import ../pages { open_without, pick, tick }
import ../rules/book { Book }
import ../rules/sample { sample_book }
import ../rules/small_school { monday }

with test_tabs

// Sue has both of Ann's lessons, and Ben's is left open.
fn open_papers() -> BrowserTab {
  tab = open_without(["Ann", "10A"])
  for _ in 0..2 { pick(tab, "Sue") }
  tick(tab, "Ben")
  tab.click("Ben is out in period 3")
  tab.click("Notice & slips")
  tab
}

test "the notice has everyone who is out and every lesson, including one with no cover" {
  tab = open_papers()
  expect tab.texts(css(".notice dd")) == ["Ann, Ben (periods 1, 2)", "10A"]
  expect pages.table_rows(tab, ".notice", 5) == [
    "Period 1 · 9:00 | 7A Maths | M1 | Ann | Sue",
    "Period 1 · 9:00 | 8A Art | A1 | Ben | NOT COVERED",
    "Period 2 · 10:00 | 8A Maths | M1 | Ann | Sue",
  ]
  expect tab.is_visible("1 lesson has no cover yet, and the notice says so.")
}

test "each covering teacher gets one slip, with just their own lessons" {
  tab = open_papers()
  for key in ["g", "c", "1", "g", "n"] { tab.press(key) }
  expect tab.texts(css(".slip h2, .slip h3, .slip section p")) == [
    "Cat", "Period 1 · 9:00", "8A Art in A1, for Ben",
    "Sue", "Period 1 · 9:00", "7A Maths in M1, for Ann", "Period 2 · 10:00",
    "8A Maths in M1, for Ann",
  ]
}

test "the keys that assign cover do nothing on another screen" {
  tab = open_papers()
  for key in ["1", "f"] { tab.press(key) }
  expect tab.is_visible("NOT COVERED")
}

test "the work that's set follows its lesson to another teacher" {
  tab = open_papers()
  tab.type("Work set for 7A Maths in period 1", "Page 42")
  tab.click(test_tabs.role(:tab, "Cover"))
  tick(tab, "Sue")
  pick(tab, "Cat")
  tab.click("Notice & slips")
  expect tab.texts(css(".slip h2")) == ["Cat"]
  expect tab.value("Work set for 7A Maths in period 1") == "Page 42"
}

test "the work that's set outlasts a reload, though the cursor is still in its box" {
  tab = open_papers()
  tab.type("Work set for 7A Maths in period 1", "Page 42")
  test_tabs.wait(1m)
  tab.reload()
  tab.click("Notice & slips")
  expect tab.value("Work set for 7A Maths in period 1") == "Page 42"
}

test "the notice can be copied as text" {
  tab = open_papers()
  tab.click("Copy as text")
  expect tab.copied() == """
    Cover for Monday, March 1, 2027
    Staff absent: Ann, Ben (periods 1, 2)
    Classes away: 10A

    Period 1 · 9:00, 7A Maths in M1, for Ann: Sue
    Period 1 · 9:00, 8A Art in A1, for Ben: NOT COVERED
    Period 2 · 10:00, 8A Maths in M1, for Ann: Sue
    """
}

test "a printout has the chosen papers, and none of the controls" {
  tab = open_papers()
  tab.click("Slips")
  expect tab.is_visible("Print") and tab.is_visible("Undo")
  tab.set_printing(true)
  expect tab.is_visible(css(".slip")) and not tab.is_visible(css(".notice"))
  expect not tab.is_visible("Print") and not tab.is_visible("Undo")
}

test "on a very bad day the notice still has every lesson once, with the name on its slip" {
  set_time_limit(2m)
  var kept = Book(sample_book(monday).timetable)
  for id in kept.timetable.staff.keys()[..14] { kept.apply(monday, :mark_absent(id, :all_day)) }
  tab = pages.open_book(kept)
  tab.press("f")
  listed = tab.texts(css(".lesson b"))
  tab.click("Notice & slips")

  cells = tab.texts(css(".notice tbody td"))
  rows = cells.chunks(5).list()
  expect listed.size > 25 and rows.map(row => row[1]) == listed
  names = Set.of(rows.map(row => row[4]))
  expect names == Set.of(tab.texts(css(".slip h2")) + ["NOT COVERED"])
  for name in tab.texts(css(".slip h2")) {
    slip = `.slip[aria-label="Slip for ` + name + `"]`
    own = rows.filter(row => row[4] == name)
    expect tab.texts(css("{slip} h3")) == own.map(row => row[0])
    expect tab.texts(css("{slip} section p"))
      == own.map(row => "{row[1]} in {row[2]}, for {row[3]}")
  }
}
