// README.md's worked example, step by step. Keep the two alike.
import test_tabs { css, open_blank_tab, wait }
import ./pages { drop_file, open_day, progress, table_rows, tallies }

with test_tabs

const timetable = """
  Teacher,Day,Period,Class,Subject,Room
  Ann Lee,Mon,1,7A,Maths,M1
  Ann Lee,Mon,2,7B,Maths,M1
  Ben Cole,Mon,1,8A,Art,A1
  Ben Cole,Mon,2,,Planning,
  Cy Dean,Mon,1,9A + 9B,PE,Gym
  Cy Dean,Fri,2,,Not in,
  """

test "the worked example gives the same morning, whichever day of the week it's tried on" {
  set_time_limit(3m)
  tab = open_blank_tab()
  wait(24h * each(0..7))
  tab.visit("/")

  tab.click("Sample: use your own")
  expect drop_file(tab, timetable).starts_with("That makes 3 people and 5 classes.")
  tab.click("Use this timetable")
  for _ in 0..4 {
    if not open_day(tab).starts_with("Monday") { tab.press("]") }
  }

  for key in ["a", "A", "n", "n", "enter", "8", "A", "enter", "escape"] { tab.press(key) }
  expect tab.texts(css(".lesson b")) == ["7A Maths", "7B Maths"]
  for (name, source) in [("Ben Cole", "Class away"), ("Cy Dean", "Free period")] {
    expect tab.texts(css(".offer .name, .offer .source")) == [name, source]
    tab.press("1")
  }

  expect progress(tab) == "2 of 2 lessons covered. Ready to print."
  for key in ["g", "n"] { tab.press(key) }
  expect table_rows(tab, ".notice", 5) == [
    "Period 1 | 7A Maths | M1 | Ann Lee | Ben Cole",
    "Period 2 | 7B Maths | M1 | Ann Lee | Cy Dean",
  ]
  expect tab.texts(css(".slip h2")) == ["Ben Cole", "Cy Dean"]
  expect tallies(tab).into_list() == [("Ben Cole", 1), ("Cy Dean", 1), ("Ann Lee", 0)]
}
