// Where the names and periods are drawn in "Who is out?", and what a click there does.
import test_tabs { BrowserTab, css }
import ../pages { open_filled_sample, progress, select_tab, staff_absent }

with test_tabs

fn set_period_count(tab: BrowserTab, count: Int) {
  select_tab(tab, "School")
  tab.type("Periods in a day", "{count}")
  select_tab(tab, "Cover")
}

fn row_of(name: Str) -> Text { css(".register li", showing: name) }

fn drawn_name(name: Str) -> Text { css(".register label span", text: name) }

// Presses whatever is on top at this point, which is measured from the name's top left corner.
fn click_on_name(tab: BrowserTab, name: Str, x: F64, y: F64) {
  (row, drawn) = (tab.bounding_box(row_of(name)), tab.bounding_box(drawn_name(name)))
  tab.point_at(row_of(name), drawn.x - row.x + x, drawn.y - row.y + y)
  tab.pointer_down()
  tab.pointer_up()
}

fn count_periods_out(tab: BrowserTab, name: Str) -> Int {
  tab.count(css("[aria-label^='{name} is out'][aria-pressed=true]"))
}

test "in a long day, a click on a name marks all of it" {
  set_time_limit(2m)
  tab = open_filled_sample()
  tab.resize(1440, 900)
  period_count = each(10, 11)
  set_period_count(tab, period_count)

  // These are the middle of the word "Daniel", and its last letter.
  click_on_name(tab, "Daniel Reyes", each(20.0, 39.0), 10.0)
  expect count_periods_out(tab, "Daniel Reyes") == period_count
  expect progress(tab) == "8 of 11 lessons covered, 3 to go."
}

test "in a long day, the mouse can mark single periods of someone who is in" {
  set_time_limit(2m)
  tab = open_filled_sample()
  tab.resize(1440, 900)
  set_period_count(tab, 10)
  for period in [2, 10] {
    button = "Daniel Reyes is out in period {period}"
    expect not tab.bounding_box(button).overlaps(tab.bounding_box(drawn_name("Daniel Reyes")))
    tab.click(button)
  }

  expect staff_absent(tab)
    == "Amara Okafor, Callum Fraser, Daniel Reyes (periods 2, 10), Helen Marsh"
  expect progress(tab) == "8 of 9 lessons covered, 1 to go."
}

test "with six periods, each of the sample's names shares one line with its periods" {
  set_time_limit(2m)
  tab = open_filled_sample()
  for width in [390, 1024, 1366, 1920] {
    tab.resize(width, 650)
    names = tab.bounding_boxes(css(".register label span"))
    buttons = tab.bounding_boxes(css(".register .periods button"))
    expect names.size == 32 and buttons.size == 32 * 6
    for index, button in buttons {
      name = names[index / 6]
      expect button.y <= name.y and name.y + name.height <= button.y + button.height
    }

    expect tab.bounding_box(row_of("Helen Marsh")).height < 29.0
  }
}
