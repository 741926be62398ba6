// Keep on, and what Until and Back then do to the cover that it gave.
import test_tabs { BrowserTab, css, wait }
import ../pages {
  choose_lesson, covers, enter, keep_victor_on, open_filled_sample, open_without, pick, progress,
  progress_over, said, saved_text, select_tab, store_text, suggestions_for, tallies_of, tick,
  ticked,
}

with test_tabs

fn victors_tally(tab: BrowserTab) -> Int { tallies_of(tab, ["Victor Lund"])[1] }

// The message about that has gone.
fn open_with_victor_kept_on() -> BrowserTab {
  tab = open_filled_sample()
  keep_victor_on(tab)
  wait(1m)
  tab
}

test "K gives the lessons that they could take, says what's left, and is one Undo" {
  set_time_limit(2m)
  tab = open_filled_sample()
  keep_victor_on(tab)
  expect said(tab) == [
    "Victor Lund was given 5 lessons for Callum Fraser, on Tuesday 2 March and Thursday 4 March. 3 are left open, on Wednesday 3 March.",
  ]
  expect tab.texts(css("#selected-lesson b")) == ["11B Science"]
  expect tallies_of(tab, ["Victor Lund"]) == [94, 22]

  tab.click("Undo")
  expect tallies_of(tab, ["Victor Lund"]) == [89, 17] and ticked(tab).has("Until Thursday 4 March")
}

test "each lesson that's given counts in its own day's term" {
  set_time_limit(2m)
  tab = open_filled_sample()
  for label in ["Term tallies", "Set term dates"] { tab.click(label) }
  tab.type("First day of a term", "2027-03-04")
  for label in ["Add this term", "Close"] { tab.click(label) }
  select_tab(tab, "Cover")
  keep_victor_on(tab)
  expect victors_tally(tab) == 19
  for _ in 0..3 { tab.click("Next day") }
  expect victors_tally(tab) == 3
}

test "the kept person's own absence reopens their lessons, but only on days that it changes" {
  set_time_limit(2m)
  tab = open_with_victor_kept_on()
  tab.press("]")
  enter(tab, "Victor Lund 1 until Thu")
  expect said(tab) == ["5 lessons need cover again, on Tuesday 2 March and Thursday 4 March."]
  expect victors_tally(tab) == 17

  choose_lesson(tab, "9B Science")
  pick(tab, "Victor Lund")
  wait(1m)
  enter(tab, "Victor Lund 1 until Fri")
  expect said(tab) == [] and covers(tab) == ["Victor Lund", "Needs cover"]
  expect ticked(tab).has("Until Friday 5 March") and victors_tally(tab) == 18
  tab.click("Today")
  expect progress(tab) == "8 of 8 lessons covered. Ready to print."
}

test "back stands the kept person down, and a box still changes just its own day" {
  set_time_limit(2m)
  tab = open_with_victor_kept_on()
  expect suggestions_for(tab, "Callum back Thu")
    == ["Callum Fraser back, which clears Thursday 4 March"]
  tab.press("enter")
  expect said(tab) == ["Victor Lund is no longer needed on Thursday 4 March in periods 1, 4, 5."]
  expect victors_tally(tab) == 19 and ticked(tab).has("Until Wednesday 3 March")

  saved = saved_text(tab)
  enter(tab, "Callum back Fri")
  expect said(tab).has("Callum Fraser isn't out on Friday 5 March.") and saved_text(tab) == saved

  tab.click("Next day")
  tick(tab, "Callum Fraser")
  tab.click("Next day")
  expect ticked(tab) == ["Callum Fraser"]
  tab.click("Today")
  expect ticked(tab) == ["Amara Okafor", "Callum Fraser", "Helen Marsh", "8A", "8B"]
}

test "a trip over several days stands them down, and lessons that open later aren't given" {
  set_time_limit(2m)
  tab = open_with_victor_kept_on()
  enter(tab, "8B until Thu")
  expect said(tab) == [
    "Victor Lund is no longer needed on Tuesday 2 March in period 6, or on Thursday 4 March in period 4.",
  ]
  expect victors_tally(tab) == 20

  enter(tab, "8B back Tue")
  expect ticked(tab).has("8B")
    and progress_over(tab, 4)[1..] == [
      "1 of 2 lessons covered, 1 to go.",
      "0 of 3 lessons covered, 3 to go.",
      "2 of 3 lessons covered, 1 to go.",
    ]
}

test "the button replaces nobody, and gives nothing while they teach or plan" {
  set_time_limit(2m)
  tab = open_filled_sample()
  enter(tab, "Amara Okafor until Wed")
  tab.click("Next day")
  choose_lesson(tab, "8A Maths")
  pick(tab, "Eileen Burke")
  tab.click("Today")
  tab.click(css(".lesson b", text: "11A Maths"))
  wait(1m)
  tab.click("Keep on")
  expect said(tab) == [
    "Grace Mensah was given 1 lesson for Amara Okafor, on Wednesday 3 March. 4 are left open, on Tuesday 2 March and Wednesday 3 March.",
  ]
  expect tallies_of(tab, ["Grace Mensah"])[1] == 2
  for lesson in [
    "8A Maths M1 · Amara Okafor Eileen Burke",
    "9A Maths M1 · Amara Okafor Grace Mensah",
  ] {
    tab.click("Next day")
    expect tab.texts(css(".lesson.covered")) == [lesson]
  }
}

test "K says so when there's nobody to keep on, or nothing to give" {
  tab = open_without(["Ann"])
  tab.press("k")
  expect said(tab) == ["This lesson has nobody to keep on."] and not tab.is_visible("Keep on")

  for key in ["1", "up", "k", "k"] { tab.press(key) }
  expect covers(tab) == ["Sue", "Sue"]
    and said(tab)[1..] == [
      "Sue was given 1 lesson for Ann, on Monday 1 March. None are left open.",
      "Sue was given 0 lessons for Ann. None are left open.",
    ]
}

test "K goes by the newest records, though another tab's change hasn't been heard of" {
  tab = open_without([])
  enter(tab, "Ann until Tue")
  for key in ["escape", "1", "up"] { tab.press(key) }
  before = saved_text(tab)
  enter(tab, "Sue 1 until Tue")
  newest = saved_text(tab)
  store_text(tab, before)
  choose_lesson(tab, "7A Maths")

  store_text(tab, newest, is_heard: false)
  tab.press("k")
  expect saved_text(tab) == newest and said(tab).has("This lesson has nobody to keep on.")
}

test "the message about 26 weeks stays within the window" {
  set_time_limit(2m)
  tab = open_filled_sample()
  (width, height) = each((1366, 650), (390, 700))
  tab.resize(width, height)
  enter(tab, "Callum until 30 Aug")
  choose_lesson(tab, "11B Science")
  tab.press("k")
  wait(1m)
  enter(tab, "Callum back")
  wait(1s)
  expect said(tab)[0].ends_with("on Monday 30 August in periods 2, 3, 5, 6.")
  toast = tab.bounding_box(css(".toast"))
  expect toast.y >= 0.0 and toast.y + toast.height <= F64(height)
}

test "the palette finds Keep on, though it's typed with two spaces" {
  set_time_limit(2m)
  tab = open_filled_sample()
  enter(tab, "Callum until Thu")
  choose_lesson(tab, "11B Science")
  wait(1m)
  tab.press("ctrl+k")
  tab.type(css("dialog input"), "keep  on")
  expect tab.texts(css("dialog [role=option]")) == ["Keep on this lesson's cover K"]
  tab.press("enter")
  expect said(tab)[0].starts_with("Victor Lund was given 5 lessons")
  expect tallies_of(tab, ["Victor Lund"]) == [94, 22]
}
