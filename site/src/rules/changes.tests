import ./small_school { ann, art_8a, ben, cat, dev, maths_7a, maths_8a, monday, small_school, sue }

const small = small_school()
const first_maths = Session { period: 1, lesson: maths_7a }
const first_art = Session { period: 1, lesson: art_8a }
const second_maths = Session { period: 2, lesson: maths_8a }

fn after(steps: [Change]) -> Day {
  var sheet = Day { date: monday }
  for step in steps { expect apply(edit sheet, small, step) }
  sheet
}

test "marking someone absent reopens all of their cover, and nobody else's" {
  sheet = after([
    :mark_absent(ann, :all_day),
    :mark_absent(ben, :all_day),
    :assign(first_maths, sue),
    :assign(second_maths, sue),
    :assign(first_art, cat),
    :mark_absent(sue, each(When.all_day, When.during(2), When.during(3))),
  ])
  expect sheet.covers.into_list() == [(first_art, cat)]
}

test "cover by a freed teacher reopens when their class turns out to be in" {
  var sheet =
    after([:mark_absent(ann, :all_day), :send_away("8A", :all_day), :assign(first_maths, ben)])
  expect apply(edit sheet, small, :bring_back("8A", :during(2)))
  expect sheet.covers.get(first_maths) == ben
  expect apply(edit sheet, small, :bring_back("8A", :during(1)))
  expect sheet.covers.is_empty()
}

test "cover goes when the teacher comes in after all, or the class goes away" {
  sheet = after([
    :mark_absent(ann, :all_day),
    :assign(first_maths, sue),
    each(Change.mark_present(ann, :all_day), Change.send_away("7A", :during(1))),
  ])
  expect sheet.covers.is_empty()
}

test "nobody can be assigned who is absent, teaching, planning, covering or unknown" {
  var sheet = after([:mark_absent(ann, :all_day)])
  for id in [ann, ben, dev, StaffId(99)] {
    expect not apply(edit sheet, small, :assign(first_maths, id))
  }

  expect not apply(edit sheet, small, :assign(first_art, sue))
  expect apply(edit sheet, small, :mark_absent(ben, :all_day))
  expect apply(edit sheet, small, :assign(first_art, sue))
  expect not apply(edit sheet, small, :assign(first_maths, sue))
}

test "an untick clears just its own periods, for just that person or class" {
  (when, left) = each(
    (When.during(2), [true, false, true]),
    (When.between(2, 3), [true, false, false]),
    (When.all_day, [false, false, false]),
  )
  sheet = after([
    :mark_absent(ann, :all_day),
    :mark_absent(ben, :all_day),
    :send_away("7A", :all_day),
    :send_away("8A", :all_day),
    :mark_present(ann, when),
    :bring_back("7A", when),
  ])
  expect small.periods().map(period => sheet.absent.has(ann, period)) == left
  expect small.periods().map(period => sheet.trips.has("7A", period)) == left
  expect small.periods()
    .all(period => sheet.absent.has(ben, period) and sheet.trips.has("8A", period))
}

test "reopening a lesson keeps the other cover, and the work that's set" {
  sheet = after([
    :mark_absent(ann, :all_day),
    :mark_absent(ben, :all_day),
    :assign(first_maths, sue),
    :assign(second_maths, sue),
    :assign(first_art, cat),
    :set_work(first_maths, "Page 42"),
    :reopen(first_maths),
  ])
  expect [first_maths, second_maths, first_art].map(session => sheet.covers.get(session))
    == [none, some(sue), some(cat)]
  expect sheet.work_set.get(first_maths) == "Page 42"
}
