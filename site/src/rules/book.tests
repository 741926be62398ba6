import ./day { Session }
import ./school { Slot }
import ./small_school { ann, cat, maths_7a, monday, small_school, sue, tuesday }

const first_maths = Session { period: 1, lesson: maths_7a }

fn covered_on_both_days() -> Book {
  var kept = Book(small_school())
  for date in [monday, tuesday] {
    kept.apply(date, :mark_absent(ann, :all_day))
    kept.apply(date, :assign(first_maths, cat))
  }

  kept
}

test "a new planning period reopens today's cover, and files yesterday as it was" {
  var kept = covered_on_both_days(), timetable = small_school()
  for weekday in 1..=2 {
    timetable.staff[cat].set_duty(Slot { weekday, period: 1 }, :planning)
  }

  kept.revise(timetable, tuesday)

  expect kept.day(tuesday).covers.is_empty() and not kept.day(tuesday).is_filed
  expect kept.day(monday).covers.get(first_maths) == cat and kept.day(monday).is_filed
  expect not kept.apply(monday, :reopen(first_maths))
}

test "a change that has nothing to do with yesterday leaves it open to correction" {
  var kept = covered_on_both_days()
  kept.revise(School { ..small_school(), name: "New name" }, tuesday)
  expect kept.apply(monday, :assign(first_maths, sue))
}

test "forgetting earlier days keeps the first day that's asked for" {
  var kept = covered_on_both_days()
  kept.forget_days_before(tuesday)
  expect kept.days.keys() == [tuesday]
}

test "a book reads back as it was saved, unless it has been edited to break a rule" {
  saved = json.encode(covered_on_both_days())
  expect json.try_decode<Book>(saved) == covered_on_both_days()

  // Dev, who is number 4, has planning time then.
  tampered = saved.replace(`"M1"}},3]`, `"M1"}},4]`)
  expect tampered != saved and json.try_decode<Book>(tampered) is none
}
