// Absences and trips that last several days, as they're shown and entered in "Who is out?".
import test_tabs { BrowserTab, css }
import ../pages { classes_away, open_without, staff_absent, tick }

with test_tabs

// Each ticked name, followed by any last day.
fn ticked(tab: BrowserTab) -> List<Text> { tab.texts(css(".out label, .until")) }

test "days that are ticked one by one make a spell, on the row and on the notice" {
  tab = open_without(["Ann", "Ben"])
  tab.click("8A is out in period 2")
  tab.press("]")
  tick(tab, "Ann")
  for label in ["8A is out in period 2", "Ben is out in period 1"] { tab.click(label) }
  expect ticked(tab) == ["Ann", "Ben", "8A"]

  tab.press("[")
  expect ticked(tab) == ["Ann", "Until Tuesday 2 March", "Ben", "8A", "Until Tuesday 2 March"]
  expect staff_absent(tab) == "Ann (until Tuesday 2 March), Ben"
  expect classes_away(tab) == "8A (period 2, until Tuesday 2 March)"
}
