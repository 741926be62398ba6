import test_tabs { css }
import ../pages { open_without, select_tab }

with test_tabs

test "moving a room, and putting it upstairs, changes the walks to it" {
  tab = open_without(["Ann"])
  select_tab(tab, "School")
  tab.click("M1")
  tab.type("Floor", "1")
  tab.click("Row 3, column 6")
  select_tab(tab, "Cover")

  // That's 7 squares from the staff room and 3 from M2, and then one flight.
  expect tab.texts(css(".offer .walk")) == ["90 m", "50 m"]
  expect tab.texts(css("figcaption")) == ["Sue: Staff room to M1, upstairs"]
}

test "a room that has no place is put down by keyboard, and can be taken off again" {
  tab = open_without([])
  select_tab(tab, "School")
  expect tab.texts(css(".unplaced button")) == ["Gym"]
  tab.focus("Staff room")
  for key in ["down", "enter"] { tab.press(key) }
  expect tab.is_focused("Gym") and tab.count(css(".unplaced")) == 0

  tab.press("enter")
  tab.click("Take off the plan")
  expect tab.texts(css(".unplaced button")) == ["Gym"]
}

test "a floor that isn't from 0 to 9 leaves the room where it was" {
  tab = open_without([])
  select_tab(tab, "School")
  tab.click("M1")
  for typed in ["3", each("10", "-1", "1.5", "")] {
    tab.type("Floor", typed)
    tab.focus("School name")
    expect tab.value("Floor") == "3"
  }
}
