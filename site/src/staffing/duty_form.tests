// What becomes of the work that's set when its lesson is edited.
import test_tabs { BrowserTab, css }
import ../pages { open_filled_sample, open_slot, select_tab }

with test_tabs

const work_box = "Work set for 7A Maths in period 4"

fn bens_lessons(tab: BrowserTab) -> List<Text> {
  select_tab(tab, "Notice & slips")
  tab.texts(css(`.slip[aria-label="Slip for Ben Castell"] section p`))
}

fn edit_lesson_with_work(field: Str, typed: Str) -> BrowserTab {
  tab = open_filled_sample()
  expect bens_lessons(tab) == ["7A Maths in M1, for Amara Okafor"]
  tab.type(work_box, "Page 40")
  open_slot(tab, "Amara Okafor", "Monday period 4: 7A Maths")
  tab.type(field, typed)
  tab.press("enter")
  tab.click("Reopen")
  tab
}

test "the work that's set follows its lesson to another room" {
  tab = edit_lesson_with_work("Room", "M2")
  expect not tab.has_text(css("body"), "lost")
  select_tab(tab, "Cover")
  expect pages.progress(tab) == "7 of 8 lessons covered, 1 to go."
  tab.press("f")
  expect bens_lessons(tab) == ["7A Maths in M2, for Amara Okafor"]
  expect tab.value(work_box) == "Page 40"
}

test "any other edit says that the work is lost, and one Undo brings it back with the cover" {
  (field, typed) = each(("Subject", "Statistics"), ("Class", "7C"))
  tab = edit_lesson_with_work(field, typed)
  expect tab.has_text(css("body"), "1 lesson has lost its work.")
  tab.click("Undo")
  expect bens_lessons(tab) == ["7A Maths in M1, for Amara Okafor"]
  expect tab.value(work_box) == "Page 40"
}
