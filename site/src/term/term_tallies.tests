import test_tabs { BrowserTab, css }
import ../pages { open_without, pick, table_rows, tick }

with test_tabs

// On Monday the first lesson goes to Sue and then to Cat, and the second to Sue. Cat has Tuesday's.
fn open_tallies() -> BrowserTab {
  tab = open_without(["Ann"])
  for _ in 0..2 { pick(tab, "Sue") }
  tab.click(css(".lesson b", text: "7A Maths"))
  pick(tab, "Cat")
  tab.click("Next day")
  tick(tab, "Ann")
  pick(tab, "Cat")
  tab.click("Term tallies")
  tab
}

test "a reassigned lesson is counted and listed once" {
  tab = open_tallies()
  expect tab.is_visible("3 lessons covered, by 2 people.")
  expect table_rows(tab, ".shares", 3) == [
    "Cat | Teacher | 2",
    "Sue | Substitute | 1",
    "Ann | Teacher | 0",
    "Ben | Teacher | 0",
    "Dev | Teacher | 0",
  ]
  expect table_rows(tab, ".covered-lessons", 5) == [
    "Mar 2, 2027 | 1 | 7A Maths | M1 | Cat",
    "Mar 1, 2027 | 1 | 7A Maths | M1 | Cat",
    "Mar 1, 2027 | 2 | 8A Maths | M1 | Sue",
  ]

  bars = tab.bounding_boxes(css(".share"))
  expect bars.size == 2 and (bars[0].width - 2.0 * bars[1].width).abs() < 1.0
}

test "a new term starts from zero, and removing its date joins the two again" {
  tab = open_tallies()
  tab.click("Set term dates")
  tab.type("First day of a term", "2027-03-02")
  tab.click("Add this term")
  tab.click("Close")
  expect tab.is_visible("Term from Mar 2, 2027")
    and tab.is_visible("1 lesson covered, by 1 person.")
  tab.click("Previous term")
  expect tab.is_visible("Term up to Mar 1, 2027")
    and tab.is_visible("2 lessons covered, by 2 people.")

  tab.click("Set term dates")
  tab.click("Remove Mar 2, 2027")
  tab.click("Close")
  expect tab.is_visible("3 lessons covered, by 2 people.")
}

test "a term with no cover says so" {
  tab = open_without([])
  tab.click("Term tallies")
  expect tab.is_visible("No lessons have been covered.")
}

test "an offer counts the term of the day that's open" {
  tab = open_tallies()
  tab.click("Set term dates")
  tab.type("First day of a term", "2027-03-02")
  for label in ["Add this term", "Close", "Cover"] { tab.click(label) }
  expect tab.texts(css(".offer .name, .offer .term-count"))[..4]
    == ["Sue", "0 covers", "Cat", "1 cover"]
}
